// SCENES and UNREACHED.
import ../states { ask, state_after, state_after_faulty, state_with }
import ../stories/forest
import ../stories/stronghold

test "a scene is reached by a report or by inference, even on an undone branch" {
  state = state_after(forest.sample, [
    ("ania 1", ["1 scene karczma; 6 choice most walcz; 7 scene loch; 8 reload most 5 0"]),
    ("ania 2", ["7 scene wieża"]),
    ("bartek 1", ["2 choice karczma las; 6 scene brama"]),
  ])
  expect ask(state, "SCENES puszcza") == [
    "karczma reported=2 inferred=0",
    "las reported=0 inferred=1",
    "rzeka reported=0 inferred=0",
    "most reported=1 inferred=1",
    "loch reported=1 inferred=0",
    "brama reported=1 inferred=1",
    "wieża reported=1 inferred=0",
    "skarbiec reported=0 inferred=0",
  ]
  expect ask(state, "UNREACHED puszcza") == ["rzeka", "skarbiec"]
  expect ask(state_with(forest.sample), "UNREACHED puszcza").size == 8
}

test "the only way to a save is reached, even if a reload was lost on the way" {
  state = state_after(forest.sample, [("ania 1", ["1 scene karczma; 20 reload wieża 15 4"])])
  expect ask(state, "UNREACHED puszcza") == ["las", "rzeka", "loch", "skarbiec"]
}

test "a scene isn't reached by a tester whose build reported a way around it" {
  expect stronghold.ask_after("piotr", stronghold.piotr, "UNREACHED gród") == "loch; las"
}

test "nothing is reached after a branch's last report, even the scene that it chose" {
  state = state_after_faulty(stronghold.second_copy, [("cezary 1", stronghold.cezary)])
  expect ask(state, "UNREACHED zamek2") == ["most", "loch", "las", "skarbiec"]
}
