// REGRETS.
import ../samples { Play }
import ../states { ask, state_after }
import ../stories/example
import ../stories/manor { first_try, knock_again }

fn regrets_after(plays: [Play]) -> List<Text> {
  ask(state_after(manor.sample, plays), "REGRETS dwór")
}

test "REGRETS leaves out a choice that was undone but not changed" {
  expect regrets_after([("ewa 1", [first_try, knock_again])]).is_empty()
}

test "REGRETS counts each verdict, and lists ties among the replacements in story order" {
  expect regrets_after([
    ("ewa 1", manor.ewa),
    ("filip 1", manor.filip),
    ("gosia 1", manor.gosia),
    ("hela 1", manor.hela),
    ("iwo 1", manor.iwo),
  ])
    == [
      "sala kłam taken=5 changed=2 repeated=0 swept=2 open=0 unclear=1 regret=40% "
        + "instead=wyznaj:1,milcz:1",
    ]
}

test "a tester may be in several counts, but is in each of them once" {
  undone = "1 save sala; 2 choice sala kłam; 3 reload sala 1 0"
  expect regrets_after([
    ("kasia 1", manor.kasia_1),
    ("kasia 2", manor.kasia_2),
    ("kasia 3", manor.kasia_2),
    ("kasia 4", [undone]),
    ("kasia 5", ["{undone}; 4 choice sala kłam"]),
    ("kasia 6", ["{undone}; 4 choice sala milcz"]),
    ("kasia 7", ["{undone}; 5 choice sala milcz kłam"]),
  ])
    == [
      "sala kłam taken=1 changed=1 repeated=1 swept=1 open=1 unclear=1 regret=100% "
        + "instead=wyznaj:1,milcz:1",
    ]
}

test "regret counts the unsure as having taken the choice, and rounds a half up" {
  lost_reload: List<Text> = ["1 save sala; 2 choice sala kłam; 9 reload sala 8 7"]
  unsure = List.filled_by(7, i => ("t{i} 1", lost_reload))
  expect regrets_after(unsure + [("kasia 2", manor.kasia_2)]) == [
    "sala kłam taken=8 changed=1 repeated=0 swept=0 open=0 unclear=0 regret=13% instead=milcz:1",
  ]
}

test "REGRETS ranks the choices that were changed" {
  expect regrets_after(manor.playtest) == [
    "sala kłam taken=7 changed=4 repeated=0 swept=2 open=0 unclear=1 regret=57% "
      + "instead=milcz:3,wyznaj:2",
    "brama pukaj taken=7 changed=1 repeated=5 swept=0 open=0 unclear=0 regret=14% instead=wejdź:1",
    "brama wejdź taken=3 changed=1 repeated=0 swept=0 open=0 unclear=0 regret=33% instead=pukaj:1",
  ]
}

test "a choice that's kept or unsure counts as taken, and has no verdict" {
  expect ask(state_after(example.sample, example.playtest), "REGRETS zamek") == [
    "karczma walcz taken=5 changed=1 repeated=0 swept=0 open=0 unclear=0 regret=20% "
      + "instead=uciekaj:1",
  ]
}
