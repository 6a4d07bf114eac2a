// CHOICES and UNDONE.
import ../samples { Sample }
import ../states { ask, state_after, state_after_faulty }
import ../stories/example
import ../stories/forest
import ../stories/stronghold

test "popularity is out of the testers who were offered the choice" {
  state = state_after(forest.sample, [
    ("ania 1", ["4 scene most zapłać walcz przekup; 5 choice most przekup"]),
    ("bartek 1", ["5 choice most zapłać walcz"]),
    ("celina 1", ["4 scene most zapłać walcz; 5 choice most zapłać"]),
    ("darek 1", ["1 scene karczma las; 9 scene wieża"]),  // The bridge is only inferred.
  ])
  expect ask(state, "CHOICES puszcza") == [
    "karczma las offered=1 taken=0 kept=0 undone=0 unsure=0 popularity=0%",
    "karczma rzeka offered=0 taken=0 kept=0 undone=0 unsure=0 popularity=-",
    "most zapłać offered=3 taken=2 kept=2 undone=0 unsure=0 popularity=67%",
    "most walcz offered=3 taken=0 kept=0 undone=0 unsure=0 popularity=0%",
    "most przekup offered=1 taken=1 kept=1 undone=0 unsure=0 popularity=100%",
  ]
}

test "a tester counts once, however often they play or reload" {
  state = state_after(forest.sample, [
    (
      "ania 1",
      ["1 save karczma; 2 choice karczma las; 3 reload karczma 1 0; 4 choice karczma las"],
    ),
    ("ania 2", ["1000000 choice karczma las"]),
    ("ania2 1", ["1 scene karczma las"]),
  ])
  expect ask(state, "CHOICES puszcza")[0]
    == "karczma las offered=2 taken=1 kept=1 undone=1 unsure=0 popularity=50%"
}

test "a choice that was made before any save is kept, even if a reload is lost later" {
  expect ask(example.state_with_tester("ania", example.ania), "CHOICES zamek")[0]
    == "karczma walcz offered=2 taken=2 kept=1 undone=1 unsure=0 popularity=50%"
}

test "UNDONE ranks the choices that were taken back, and leaves out the unsure" {
  state = state_after(forest.sample, [
    ("ania 1", ["2 save karczma; 3 choice karczma las; 6 choice most walcz; 7 reload karczma 2 0"]),
    ("bartek 1", ["6 choice most walcz; 8 reload most 5 0; 9 choice most zapłać"]),
    ("celina 1", ["2 choice karczma rzeka; 6 choice most walcz; 30 reload wieża 20 9"]),
  ])
  expect ask(state, "UNDONE puszcza") == [
    "most walcz offered=3 taken=3 kept=0 undone=2 unsure=1 popularity=0%",
    "karczma las offered=1 taken=1 kept=0 undone=1 unsure=0 popularity=0%",
  ]
}

// ## Builds that are careless, or ahead of the story

// The tester saves in `a` and takes `x`. Returns the choices' counts after some more datagrams.
fn choices_after(datagrams: List<Text>) -> List<Text> {
  crossroads = Sample { name: "rozstaje", text: "scene a\nchoice x a\nchoice y a" }
  begins: List<Text> = ["1 scene a x y; 2 save a; 3 choice a x y"]
  ask(state_after_faulty(crossroads, [("ania 1", begins + datagrams)]), "CHOICES rozstaje")
    .map(line => {
      [_, choice, _, _, kept, undone, ..] = line.words().list() else panic("it has every count")
      "{choice} {kept} {undone}"
    })
}

test "if a build repeats its reload, the reload's own datagram may be early, late or lost" {
  (reload, repeat) = ("4 reload a 2 0", "4 reload a 2 0; 5 choice a y x")
  counts =
    each(choices_after([reload, repeat]), choices_after([repeat, reload]), choices_after([repeat]))
  expect counts == ["x kept=0 undone=1", "y kept=1 undone=0"]
}

test "a reload undoes a choice even if a later report arrives without it, and first" {
  (reload, choice) = ("4 reload a 2 0", "5 choice a y x")
  expect choices_after([choice, reload]) == ["x kept=0 undone=1", "y kept=1 undone=0"]
  expect choices_after([reload, choice]) == ["x kept=0 undone=1", "y kept=1 undone=0"]
}

test "a reload undoes a choice even if the story lacks the scene that it returns to" {
  expect choices_after([
    "4 scene a x y; 5 save obóz; 6 scene a x y; 7 choice a y x",
    "8 reload obóz 5 0; 9 scene a x y; 10 choice a x y",
  ]) == ["x kept=1 undone=0", "y kept=0 undone=1"]
}

test "a choice counts as undone even if the reload's scene has no valid name" {
  expect stronghold.ask_after("olga", stronghold.olga, "CHOICES gród")
    == "karczma walcz offered=1 taken=1 kept=0 undone=1 unsure=0 popularity=0%; "
      + "karczma uciekaj offered=1 taken=1 kept=1 undone=0 unsure=0 popularity=100%"
}
