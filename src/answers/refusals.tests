// Questions that get ERR.
import ../state { State }
import ../states { ask, state_after, state_with }
import ../stories/example
import ../stories/forest
import ../stories/manor

test "a question about something that doesn't exist is refused" {
  state = state_after(forest.sample, [("ania 1", ["1 scene karczma"])])
  expect ask(state, "TREE młyn ania 1") fails :unknown_story
  expect ask(state, "ROUTE puszcza ania 2") fails :unknown_playthrough
  expect ask(state, "ROUTE puszcza ania") fails :bad_arguments
  expect ask(state, each("STORIES puszcza", "CHOICES", "SCENES puszcza ania")) fails :bad_arguments
  expect ask(state, "ROUTE puszcza ania ?") fails :bad_name
  expect ask(state, "PATH puszcza ania ?") fails :bad_name
}

test "TAKEBACKS refuses what the story lacks" {
  state = state_with(manor.sample)
  expect ask(
    state,
    "TAKEBACKS dwór {each("las pukaj", "sala pukaj", "sień sala")}",
  ) fails :unknown_choice
  expect ask(state, "TAKEBACKS dwór {each("", "sala", "sala kłam ewa")}") fails :bad_arguments
  expect ask(state, "TAKEBACKS dwór {each("? kłam", "sala ?")}") fails :bad_name
  expect ask(State.new(), "TAKEBACKS dwór las pukaj") fails :unknown_story
}

test "TAKEBACKS and REGRETS refuse the same when the story has reports" {
  state = state_after(example.sample, example.playtest)
  expect ask(state, "TAKEBACKS zamek {each("las", "wieża")} walcz") fails :unknown_choice
  expect ask(state, "TAKEBACKS zamek karczma") fails :bad_arguments
  expect ask(state, "REGRETS nie") fails :unknown_story
}

test "PATH refuses what ROUTE does, with the same replies" {
  state = state_after(manor.sample, [("ewa 1", manor.ewa)])
  command = each("PATH", "ROUTE")
  expect ask(state, "{command} dwór ewa 2") fails :unknown_playthrough
  expect ask(state, "{command} nie ewa 1") fails :unknown_story
  expect ask(state, "{command} dwór ewa") fails :bad_arguments
}
