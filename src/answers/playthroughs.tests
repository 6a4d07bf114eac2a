// STORIES and PLAYTHROUGHS.
import ../states { ask, state_after, state_after_faulty }
import ../stories/forest
import ../stories/stronghold

test "stories and playthroughs are listed by name" {
  var state = state_after(forest.sample, [
    ("łucja 1", ["1 scene karczma"]),
    ("ania b", ["1 scene karczma; 9 reload most 5 0"]),
    ("ania a", ["3 scene las"]),
  ])
  _ = state.add_story("puszcza-2", forest.sample.story())
  expect ask(state, "STORIES") == ["puszcza scenes=8 reports=4", "puszcza-2 scenes=8 reports=0"]
  expect ask(state, "PLAYTHROUGHS puszcza") == [
    "ania a reports=1 lost=2 reloads=0 last=las",
    "ania b reports=2 lost=7 reloads=1 last=most",
    "łucja 1 reports=1 lost=0 reloads=0 last=karczma",
  ]
  expect ask(state, "PLAYTHROUGHS puszcza-2").is_empty()
  expect ask(state, "PLAYTHROUGHS pus") fails :unknown_story
}

test "a report that leaves the story counts as lost" {
  expect stronghold.ask_after("piotr", stronghold.piotr, "PLAYTHROUGHS gród")
    == "piotr 1 reports=4 lost=1 reloads=0 last=skarbiec"
}

test "a report that's refused after the last saved one doesn't count as lost" {
  state = state_after_faulty(stronghold.second_copy, [("cezary 1", stronghold.cezary)])
  expect ask(state, "PLAYTHROUGHS zamek2") == ["cezary 1 reports=4 lost=1 reloads=1 last=karczma"]
}
