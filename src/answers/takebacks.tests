// TAKEBACKS, and the verdicts that it shows.
import ../states { ask, state_after, state_after_faulty }
import ../stories/example
import ../stories/manor { first_try, knock_again }
import ../stories/stronghold

// The lines for the three choices of the first try.
fn verdicts_after(tester: Str, datagrams: List<Text>) -> Text {
  state = state_after(manor.sample, [("{tester} 1", datagrams)])
  ["brama pukaj", "sala kłam", "wieża skacz"]
    .flat_map(choice => ask(state, "TAKEBACKS dwór {choice}"))
    .join("; ")
}

test "a choice is open until the tester chooses again, and a change sweeps the rest away" {
  expect verdicts_after("ewa", [first_try, knock_again])
    == "ewa 1 3 repeated 10 pukaj; ewa 1 6 open; ewa 1 8 open"
  expect verdicts_after("ewa", manor.ewa)
    == "ewa 1 3 repeated 10 pukaj; ewa 1 6 changed 13 wyznaj; ewa 1 8 swept"
}

test "a choice is swept if it isn't on offer again, or the tester next chooses somewhere else" {
  expect verdicts_after("filip", manor.filip)
    == "filip 1 3 repeated 10 pukaj; filip 1 6 swept; filip 1 8 swept"
  expect verdicts_after("gosia", manor.gosia)
    == "gosia 1 3 repeated 10 pukaj; gosia 1 6 swept; gosia 1 8 swept"
}

test "a gap on the final route leaves verdicts unclear, until it's filled" {
  expect verdicts_after("hela", manor.hela)
    == "hela 1 3 repeated 10 pukaj; hela 1 6 changed 13 milcz; hela 1 8 swept"
  expect verdicts_after("iwo", manor.iwo) == "iwo 1 3 unclear; iwo 1 6 unclear; iwo 1 8 unclear"
  expect verdicts_after("iwo", manor.iwo + [knock_again])
    == "iwo 1 3 repeated 10 pukaj; iwo 1 6 changed 13 milcz; iwo 1 8 swept"
}

test "a tester who goes back to a branch that they had left changes the later choice" {
  state = state_after(manor.sample, [("janek 1", manor.janek)])
  expect ask(state, "TAKEBACKS dwór brama wejdź") == ["janek 1 7 changed 3 pukaj"]
  expect ask(state, "TAKEBACKS dwór brama pukaj").is_empty()
}

test "each undone report has a line, in order of playthroughs and then of numbers" {
  state = state_after(manor.sample, [("kasia 2", manor.kasia_2), ("kasia 1", manor.kasia_1)])
  expect ask(state, "TAKEBACKS dwór sala kłam")
    == ["kasia 1 6 changed 11 wyznaj", "kasia 1 9 changed 11 wyznaj", "kasia 2 6 changed 8 milcz"]
}

test "a lost reload leaves only its own branch unclear" {
  expect verdicts_after("lena", manor.lena) == "lena 1 3 changed 13 wejdź; lena 1 11 unclear"
}

test "a gap on the way matters only until a verdict has settled the rest" {
  lossy = "2 save brama; 3 choice brama pukaj; 8 choice wieża skacz; 9 reload brama 2 0"
  (ending, expected) = each(
    ("", "ola 1 3 open; ola 1 8 open"),
    ("; 10 choice brama wejdź pukaj", "ola 1 3 changed 10 wejdź; ola 1 8 swept"),
    ("; 10 choice brama pukaj", "ola 1 3 repeated 10 pukaj; ola 1 8 unclear"),
  )
  expect verdicts_after("ola", [lossy + ending]) == expected
}

test "with no counterpart, a gap anywhere before the route's end leaves a choice unclear" {
  expect verdicts_after("ola", [first_try, "{knock_again}; 11 scene sień; 14 scene sala"])
    == "ola 1 3 repeated 10 pukaj; ola 1 6 unclear; ola 1 8 unclear"
}

test "a jump with no gap plays no part" {
  expect verdicts_after("ola", [first_try, "{knock_again}; 11 choice sala milcz kłam"])
    == "ola 1 3 repeated 10 pukaj; ola 1 6 changed 11 milcz; ola 1 8 swept"
}

test "a lost reload on the final route leaves unclear what forks before it" {
  // Report 3 is unsure, so it has no verdict. The way to 14 passes it if 13 loads save 5.
  beginning = "1 scene brama; 2 save brama; 3 choice brama pukaj; 4 scene sień; 5 save sień"
  lost_reload = "9 reload sala 8 7; 10 choice sala milcz kłam; 11 scene ogród; 12 save ogród"
  branch = each("13 reload brama 2 0", "13 reload sień 5 0")
  expect verdicts_after("ola", [
    beginning,
    lost_reload,
    "{branch}; 14 choice sala kłam; 15 reload ogród 12 9",
  ]) == "ola 1 14 unclear"
}

test "a choice that's kept or unsure has no line" {
  state = state_after(example.sample, example.playtest)
  expect ask(state, "TAKEBACKS zamek karczma walcz") == ["łucja 1 3 changed 8 uciekaj"]
  expect ask(state, "TAKEBACKS zamek karczma uciekaj").is_empty()
}

test "a report that's refused after the last saved one leaves a choice open" {
  state = state_after_faulty(stronghold.second_copy, [("cezary 1", stronghold.cezary)])
  expect ask(state, "TAKEBACKS zamek2 karczma uciekaj") == ["cezary 1 3 open"]
}

test "a full gap may hide a choice once it's known to leave the story, until its report arrives" {
  daria: List<Text> = [
    "1 save brama; 2 choice brama pukaj wejdź; 3 scene sień; 4 scene sala; "
      + "5 choice sala kłam milcz; 6 reload brama 1 0; 7 choice brama pukaj wejdź; 9 scene sala; "
      + "10 choice sala milcz kłam",
    "6 reload brama 1 0; 8 scene tunel",
    "6 reload brama 1 0; 8 scene sień",
  ]
  (arrived, verdict) = each((1, "changed 10 milcz"), (2, "unclear"), (3, "changed 10 milcz"))
  state = state_after_faulty(manor.sample, [("daria 1", copy daria[..arrived])])
  expect ask(state, "TAKEBACKS dwór sala kłam") == ["daria 1 5 {verdict}"]
  expect ask(state, "TAKEBACKS dwór brama pukaj") == ["daria 1 2 repeated 7 pukaj"]
}
