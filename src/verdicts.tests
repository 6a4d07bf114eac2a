import ./samples { Play }
import ./state { State }
import ./states { ask, state_after, state_with }
import ./stories/manor { first_try, knock_again }

// The lines for the three choices of the first try.
fn verdicts_after(tester: Str, datagrams: List<Text>) -> Text {
  state = state_after(manor.sample, [("{tester} 1", datagrams)])
  ["brama pukaj", "sala kłam", "wieża skacz"]
    .flat_map(choice => ask(state, "TAKEBACKS dwór {choice}"))
    .join("; ")
}

test "a choice is open until the tester chooses again, and a change sweeps the rest away" {
  expect verdicts_after("ewa", [first_try, knock_again])
    == "ewa 1 3 repeated 10 pukaj; ewa 1 6 open; ewa 1 8 open"
  expect verdicts_after("ewa", manor.ewa)
    == "ewa 1 3 repeated 10 pukaj; ewa 1 6 changed 13 wyznaj; ewa 1 8 swept"
}

test "a choice is swept if it isn't on offer again, or the tester next chooses somewhere else" {
  expect verdicts_after("filip", manor.filip)
    == "filip 1 3 repeated 10 pukaj; filip 1 6 swept; filip 1 8 swept"
  expect verdicts_after("gosia", manor.gosia)
    == "gosia 1 3 repeated 10 pukaj; gosia 1 6 swept; gosia 1 8 swept"
}

test "a gap on the final route leaves verdicts unclear, until it's filled" {
  expect verdicts_after("hela", manor.hela)
    == "hela 1 3 repeated 10 pukaj; hela 1 6 changed 13 milcz; hela 1 8 swept"
  expect verdicts_after("iwo", manor.iwo) == "iwo 1 3 unclear; iwo 1 6 unclear; iwo 1 8 unclear"
  expect verdicts_after("iwo", manor.iwo + [knock_again])
    == "iwo 1 3 repeated 10 pukaj; iwo 1 6 changed 13 milcz; iwo 1 8 swept"
}

test "a tester who goes back to a branch that they had left changes the later choice" {
  state = state_after(manor.sample, [("janek 1", manor.janek)])
  expect ask(state, "TAKEBACKS dwór brama wejdź") == ["janek 1 7 changed 3 pukaj"]
  expect ask(state, "TAKEBACKS dwór brama pukaj").is_empty()
}

test "each undone report has a line, in order of playthroughs and then of numbers" {
  state = state_after(manor.sample, [("kasia 2", manor.kasia_2), ("kasia 1", manor.kasia_1)])
  expect ask(state, "TAKEBACKS dwór sala kłam")
    == ["kasia 1 6 changed 11 wyznaj", "kasia 1 9 changed 11 wyznaj", "kasia 2 6 changed 8 milcz"]
}

test "a lost reload leaves only its own branch unclear" {
  expect verdicts_after("lena", manor.lena) == "lena 1 3 changed 13 wejdź; lena 1 11 unclear"
}

test "a gap on the way matters only until a verdict has settled the rest" {
  lossy = "2 save brama; 3 choice brama pukaj; 8 choice wieża skacz; 9 reload brama 2 0"
  (ending, expected) = each(
    ("", "ola 1 3 open; ola 1 8 open"),
    ("; 10 choice brama wejdź pukaj", "ola 1 3 changed 10 wejdź; ola 1 8 swept"),
    ("; 10 choice brama pukaj", "ola 1 3 repeated 10 pukaj; ola 1 8 unclear"),
  )
  expect verdicts_after("ola", [lossy + ending]) == expected
}

test "with no counterpart, a gap anywhere before the route's end leaves a choice unclear" {
  expect verdicts_after("ola", [first_try, "{knock_again}; 11 scene sień; 14 scene sala"])
    == "ola 1 3 repeated 10 pukaj; ola 1 6 unclear; ola 1 8 unclear"
}

test "a jump with no gap plays no part" {
  expect verdicts_after("ola", [first_try, "{knock_again}; 11 choice sala milcz kłam"])
    == "ola 1 3 repeated 10 pukaj; ola 1 6 changed 11 milcz; ola 1 8 swept"
}

test "a lost reload on the final route leaves unclear what forks before it" {
  // Report 3 is unsure, so it has no verdict. The way to 14 passes it if 13 loads save 5.
  beginning = "1 scene brama; 2 save brama; 3 choice brama pukaj; 4 scene sień; 5 save sień"
  lost_reload = "9 reload sala 8 7; 10 choice sala milcz kłam; 11 scene ogród; 12 save ogród"
  branch = each("13 reload brama 2 0", "13 reload sień 5 0")
  expect verdicts_after("ola", [
    beginning,
    lost_reload,
    "{branch}; 14 choice sala kłam; 15 reload ogród 12 9",
  ]) == "ola 1 14 unclear"
}

test "TAKEBACKS refuses what the story lacks" {
  state = state_with(manor.sample)
  expect ask(
    state,
    "TAKEBACKS dwór {each("las pukaj", "sala pukaj", "sień sala")}",
  ) fails :unknown_choice
  expect ask(state, "TAKEBACKS dwór {each("", "sala", "sala kłam ewa")}") fails :bad_arguments
  expect ask(state, "TAKEBACKS dwór {each("? kłam", "sala ?")}") fails :bad_name
  expect ask(State.new(), "TAKEBACKS dwór las pukaj") fails :unknown_story
}

// ## REGRETS

fn regrets_after(plays: [Play]) -> List<Text> {
  ask(state_after(manor.sample, plays), "REGRETS dwór")
}

test "REGRETS leaves out a choice that was undone but not changed" {
  expect regrets_after([("ewa 1", [first_try, knock_again])]).is_empty()
}

test "REGRETS counts each verdict, and lists ties among the replacements in story order" {
  expect regrets_after([
    ("ewa 1", manor.ewa),
    ("filip 1", manor.filip),
    ("gosia 1", manor.gosia),
    ("hela 1", manor.hela),
    ("iwo 1", manor.iwo),
  ])
    == [
      "sala kłam taken=5 changed=2 repeated=0 swept=2 open=0 unclear=1 regret=40% "
        + "instead=wyznaj:1,milcz:1",
    ]
}

test "a tester may be in several counts, but is in each of them once" {
  undone = "1 save sala; 2 choice sala kłam; 3 reload sala 1 0"
  expect regrets_after([
    ("kasia 1", manor.kasia_1),
    ("kasia 2", manor.kasia_2),
    ("kasia 3", manor.kasia_2),
    ("kasia 4", [undone]),
    ("kasia 5", ["{undone}; 4 choice sala kłam"]),
    ("kasia 6", ["{undone}; 4 choice sala milcz"]),
    ("kasia 7", ["{undone}; 5 choice sala milcz kłam"]),
  ])
    == [
      "sala kłam taken=1 changed=1 repeated=1 swept=1 open=1 unclear=1 regret=100% "
        + "instead=wyznaj:1,milcz:1",
    ]
}

test "regret counts the unsure as having taken the choice, and rounds a half up" {
  lost_reload: List<Text> = ["1 save sala; 2 choice sala kłam; 9 reload sala 8 7"]
  unsure = List.filled_by(7, i => ("t{i} 1", lost_reload))
  expect regrets_after(unsure + [("kasia 2", manor.kasia_2)]) == [
    "sala kłam taken=8 changed=1 repeated=0 swept=0 open=0 unclear=0 regret=13% instead=milcz:1",
  ]
}
