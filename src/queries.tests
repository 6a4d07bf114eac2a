import ./samples { Sample }
import ./states { ask, state_after, state_after_faulty, state_with }
import ./stories/example
import ./stories/forest

fn tree_after(lines: Str) -> List<Text> {
  ask(state_after(forest.sample, [("ania 1", [lines])]), "TREE puszcza ania 1")
}

test "a tree shows every branch, and a route only what was kept" {
  state = state_after(forest.sample, [
    (
      "ania 1",
      ["1 scene karczma las rzeka; 2 choice karczma las; 5 save most; 6 choice most walcz"],
    ),
    ("ania 1", ["8 scene karczma; 9 reload most 5 0; 12 scene wieża"]),
  ])
  expect ask(state, "TREE puszcza ania 1") == [
    "kept 1 scene karczma",
    "kept 2 choice karczma las",
    "kept - lost 2",
    "kept - inferred las",
    "kept - inferred most",
    "kept 5 save most",
    "undone 6 choice most walcz",
    "undone - lost 1",
    "undone - inferred loch",
    "undone 8 scene karczma",
    "kept 9 reload most 5",
    "kept - lost 2",
    "kept - inferred brama",
    "kept 12 scene wieża",
  ]
  expect ask(state, "ROUTE puszcza ania 1") == [
    "1 scene karczma",
    "2 choice karczma las",
    "- lost 2",
    "- inferred las",
    "- inferred most",
    "- lost 2",
    "- inferred brama",
    "12 scene wieża",
  ]
}

test "a lost beginning is filled from the story's start" {
  expect tree_after("9 reload most 5 0") == [
    "kept - lost 4",
    "kept - inferred karczma",
    "kept - inferred most",
    "kept 5 save most recovered",
    "undone - lost 3",
    "kept 9 reload most 5",
  ]
}

test "a move that the story doesn't allow is a jump, and nothing is inferred" {
  expect tree_after("1 scene brama; 9 scene skarbiec") == [
    "kept - jump",
    "kept 1 scene brama",
    "kept - lost 7",
    "kept - jump",
    "kept 9 scene skarbiec",
  ]
}

test "a move is a jump if too few reports are missing for its choices" {
  // The way by the story needs five: a choice, the forest, the bridge, a choice and the gate.
  expect tree_after("1 scene karczma; 5 scene wieża")
    == ["kept 1 scene karczma", "kept - lost 3", "kept - jump", "kept 5 scene wieża"]
  expect tree_after("1 scene karczma; 2 scene las")
    == ["kept 1 scene karczma", "kept - jump", "kept 2 scene las"]
}

test "the story has no way into or out of a scene that it lacks" {
  expect tree_after("1 scene karczma; 4 reload obóz 3 0; 5 scene las") == [
    "kept 1 scene karczma",
    "kept - lost 1",
    "kept - jump",
    "kept 3 save obóz recovered",
    "kept 4 reload obóz 3",
    "kept - jump",
    "kept 5 scene las",
  ]
}

test "a branch whose reload was lost isn't joined to the one before it" {
  expect tree_after("1 scene karczma; 20 reload wieża 15 4") == [
    "kept 1 scene karczma",
    "unsure - lost 13",
    "kept - unknown",
    "kept - inferred most",
    "kept - inferred brama",
    "kept - inferred wieża",
    "kept 15 save wieża recovered",
    "undone - lost 4",
    "kept 20 reload wieża 15",
  ]
}

test "a route leaves out a choice that's unsure" {
  state = state_after(forest.sample, [
    ("ania 1", ["2 choice karczma las; 20 reload brama 15 4; 21 scene wieża"]),
  ])
  expect ask(state, "ROUTE puszcza ania 1")
    == ["- unknown", "- inferred most", "- inferred brama", "21 scene wieża"]
}

test "a lost reload doesn't make up the scenes that a debug jump skipped" {
  expect tree_after("1 scene most; 20 reload brama 15 4") == [
    "kept - jump",
    "kept 1 scene most",
    "unsure - lost 13",
    "kept - unknown",
    "kept - inferred brama",
    "kept 15 save brama recovered",
    "undone - lost 4",
    "kept 20 reload brama 15",
  ]
  expect tree_after("1 scene karczma; 20 reload skarbiec 15 4")[2..4]
    == ["kept - unknown", "kept - jump"]
}

test "a question about something that doesn't exist is refused" {
  state = state_after(forest.sample, [("ania 1", ["1 scene karczma"])])
  expect ask(state, "TREE młyn ania 1") fails :unknown_story
  expect ask(state, "ROUTE puszcza ania 2") fails :unknown_playthrough
  expect ask(state, "ROUTE puszcza ania") fails :bad_arguments
  expect ask(state, each("STORIES puszcza", "CHOICES", "SCENES puszcza ania")) fails :bad_arguments
  expect ask(state, "ROUTE puszcza ania ?") fails :bad_name
  expect ask(state, "PATH puszcza ania ?") fails :bad_name
}

// ## Lost reloads

// README.md's example, and then some datagrams from another tester.
fn example_with(tester: Str, datagrams: List<Text>) -> State {
  state_after(example.sample, [("łucja 1", example.lucja), ("{tester} 1", datagrams)])
}

const ania_datagrams: List<Text> = [
  "1 scene karczma walcz uciekaj; 2 choice karczma walcz uciekaj; 3 scene most; 4 save most",
  "5 scene loch",
  "9 reload most 7 6; 10 scene loch",
]

test "a choice that was made before any save is kept, even if a reload is lost later" {
  state = example_with("ania", ania_datagrams)
  expect ask(state, "ROUTE zamek ania 1")
    == ["1 scene karczma", "2 choice karczma walcz", "3 scene most", "- unknown", "10 scene loch"]
  expect ask(state, "CHOICES zamek")[0]
    == "karczma walcz offered=2 taken=2 kept=1 undone=1 unsure=0 popularity=50%"
}

fn example_tree(tester: Str, datagrams: List<Text>) -> Text {
  ask(example_with(tester, datagrams), "TREE zamek {tester} 1").join("\n")
}

const celina_datagrams: List<Text> = [
  "1 scene karczma walcz uciekaj; 2 save karczma; 3 choice karczma walcz uciekaj",
  "7 reload karczma 2 0; 8 choice karczma uciekaj walcz",
]

test "the reports that were lost just before a reload are shown, and aren't on the route" {
  expect example_tree("celina", celina_datagrams) == """
    kept 1 scene karczma
    kept 2 save karczma
    undone 3 choice karczma walcz
    undone - lost 3
    kept 7 reload karczma 2
    kept 8 choice karczma uciekaj
    """
  expect ask(example_with("celina", celina_datagrams), "ROUTE zamek celina 1")
    == ["1 scene karczma", "8 choice karczma uciekaj"]
}

test "the reports that were lost just before an unsure reload are unsure" {
  expect example_tree("celina", celina_datagrams + ["12 reload karczma 11 10"]) == """
    kept 1 scene karczma
    kept 2 save karczma
    unsure 3 choice karczma walcz
    unsure - lost 3
    unsure 7 reload karczma 2
    unsure 8 choice karczma uciekaj
    unsure - lost 2
    kept - unknown
    kept 11 save karczma recovered
    kept 12 reload karczma 11
    """
}

test "the reports that were lost on each side of a recovered save are shown" {
  expect example_tree("ania", ania_datagrams) == """
    kept 1 scene karczma
    kept 2 choice karczma walcz
    kept 3 scene most
    kept 4 save most
    unsure 5 scene loch
    unsure - lost 1
    kept - unknown
    kept 7 save most recovered
    undone - lost 1
    kept 9 reload most 7
    kept 10 scene loch
    """
}

test "the reports that were lost just before an undone `unknown` are undone" {
  expect example_tree("ania", ania_datagrams + ["12 reload most 4 0"]) == """
    kept 1 scene karczma
    kept 2 choice karczma walcz
    kept 3 scene most
    kept 4 save most
    undone 5 scene loch
    undone - lost 1
    undone - unknown
    undone 7 save most recovered
    undone - lost 1
    undone 9 reload most 7
    undone 10 scene loch
    undone - lost 1
    kept 12 reload most 4
    """
}

test "a lost report may have been a save, so what follows it can be unsure" {
  expect example_tree("basia", [
    "1 scene karczma walcz uciekaj; 3 choice karczma walcz uciekaj; 4 scene most",
    "8 reload most 7 6",
  ]) == """
    kept 1 scene karczma
    unsure - lost 1
    unsure 3 choice karczma walcz
    unsure 4 scene most
    unsure - lost 2
    kept - unknown
    kept 7 save most recovered
    kept 8 reload most 7
    """
}

test "a reload that names a report which isn't a save ends the opening, and hides no loss" {
  expect example_tree("dorota", [
    "1 scene karczma walcz uciekaj; 2 choice karczma walcz uciekaj; 4 reload karczma 1 0",
  ]) == """
    kept 1 scene karczma
    unsure 2 choice karczma walcz
    unsure - lost 1
    kept - unknown
    kept 4 reload karczma 1
    """
}

test "the reports that were lost before a reload don't explain a save in another scene" {
  expect tree_after("1 scene karczma; 2 save karczma; 9 reload most 2 0") == [
    "kept 1 scene karczma",
    "kept 2 save karczma",
    "undone - lost 6",
    "kept - jump",
    "kept 9 reload most 2",
  ]
}

// ## Paths

fn path_after(lines: Str) -> Text {
  [line] = ask(state_after(forest.sample, [("ania 1", [lines])]), "PATH puszcza ania 1")
    else panic("it's one line")
  line
}

test "an inferred scene in a path is labeled, until its own report arrives" {
  expect path_after("1 scene karczma; 2 choice karczma las; 4 scene most")
    == "karczma > ? > las (inferred) > most"
  expect path_after("1 scene karczma; 2 choice karczma las; 3 scene las; 4 scene most")
    == "karczma > las > most"
  expect path_after("9 reload most 5 0") == "? > karczma (inferred) > most (inferred)"
}

test "breaks make one ? unless there's a scene between them" {
  expect path_after("1 scene karczma; 3 save karczma; 5 choice karczma las; 6 scene wieża")
    == "karczma > ? > wieża"
  expect path_after("1 scene karczma; 2 choice karczma las; 4 save las; 6 save las")
    == "karczma > ? > las (inferred) > ?"
}

test "a choice, a save or a reload adds no scene to a path, even as its only report" {
  expect path_after(each("1 choice karczma las", "1 save karczma", "2 reload obóz 1 0")) == "?"
}

test "a path has a scene twice in a row if it was entered twice" {
  circle = Sample { name: "koło", text: "scene a\nnext a" }
  state = state_after(circle, [("ania 1", ["1 scene a; 2 scene a"])])
  expect ask(state, "PATH koło ania 1") == ["a > a"]
}

test "a path has no scene and no break from a branch that's undone or unsure" {
  begins = "1 scene karczma; 2 save karczma; 3 choice karczma las; 5 scene most; 6 scene skarbiec"
  expect path_after("{begins}; 9 reload karczma 2 0; 10 choice karczma rzeka; 11 scene rzeka")
    == "karczma > rzeka"
  expect path_after("{begins}; 12 reload karczma 11 10") == "karczma > ?"
}

// ## Choices

test "popularity is out of the testers who were offered the choice" {
  state = state_after(forest.sample, [
    ("ania 1", ["4 scene most zapłać walcz przekup; 5 choice most przekup"]),
    ("bartek 1", ["5 choice most zapłać walcz"]),
    ("celina 1", ["4 scene most zapłać walcz; 5 choice most zapłać"]),
    ("darek 1", ["1 scene karczma las; 9 scene wieża"]),  // The bridge is only inferred.
  ])
  expect ask(state, "CHOICES puszcza") == [
    "karczma las offered=1 taken=0 kept=0 undone=0 unsure=0 popularity=0%",
    "karczma rzeka offered=0 taken=0 kept=0 undone=0 unsure=0 popularity=-",
    "most zapłać offered=3 taken=2 kept=2 undone=0 unsure=0 popularity=67%",
    "most walcz offered=3 taken=0 kept=0 undone=0 unsure=0 popularity=0%",
    "most przekup offered=1 taken=1 kept=1 undone=0 unsure=0 popularity=100%",
  ]
}

test "a tester counts once, however often they play or reload" {
  state = state_after(forest.sample, [
    (
      "ania 1",
      ["1 save karczma; 2 choice karczma las; 3 reload karczma 1 0; 4 choice karczma las"],
    ),
    ("ania 2", ["1000000 choice karczma las"]),
    ("ania2 1", ["1 scene karczma las"]),
  ])
  expect ask(state, "CHOICES puszcza")[0]
    == "karczma las offered=2 taken=1 kept=1 undone=1 unsure=0 popularity=50%"
}

test "UNDONE ranks the choices that were taken back, and leaves out the unsure" {
  state = state_after(forest.sample, [
    ("ania 1", ["2 save karczma; 3 choice karczma las; 6 choice most walcz; 7 reload karczma 2 0"]),
    ("bartek 1", ["6 choice most walcz; 8 reload most 5 0; 9 choice most zapłać"]),
    ("celina 1", ["2 choice karczma rzeka; 6 choice most walcz; 30 reload wieża 20 9"]),
  ])
  expect ask(state, "UNDONE puszcza") == [
    "most walcz offered=3 taken=3 kept=0 undone=2 unsure=1 popularity=0%",
    "karczma las offered=1 taken=1 kept=0 undone=1 unsure=0 popularity=0%",
  ]
}

// ## Builds that are careless, or ahead of the story

// The tester saves in `a` and takes `x`. Returns the choices' counts after some more datagrams.
fn choices_after(datagrams: List<Text>) -> List<Text> {
  crossroads = Sample { name: "rozstaje", text: "scene a\nchoice x a\nchoice y a" }
  begins: List<Text> = ["1 scene a x y; 2 save a; 3 choice a x y"]
  ask(state_after_faulty(crossroads, [("ania 1", begins + datagrams)]), "CHOICES rozstaje")
    .map(line => {
      [_, choice, _, _, kept, undone, ..] = line.words().list() else panic("it has every count")
      "{choice} {kept} {undone}"
    })
}

test "if a build repeats its reload, the reload's own datagram may be early, late or lost" {
  (reload, repeat) = ("4 reload a 2 0", "4 reload a 2 0; 5 choice a y x")
  counts =
    each(choices_after([reload, repeat]), choices_after([repeat, reload]), choices_after([repeat]))
  expect counts == ["x kept=0 undone=1", "y kept=1 undone=0"]
}

test "a reload undoes a choice even if a later report arrives without it, and first" {
  (reload, choice) = ("4 reload a 2 0", "5 choice a y x")
  expect choices_after([choice, reload]) == ["x kept=0 undone=1", "y kept=1 undone=0"]
  expect choices_after([reload, choice]) == ["x kept=0 undone=1", "y kept=1 undone=0"]
}

test "a reload undoes a choice even if the story lacks the scene that it returns to" {
  expect choices_after([
    "4 scene a x y; 5 save obóz; 6 scene a x y; 7 choice a y x",
    "8 reload obóz 5 0; 9 scene a x y; 10 choice a x y",
  ]) == ["x kept=1 undone=0", "y kept=0 undone=1"]
}

// The tree of a build that has scenes which the story lacks.
fn tree_with_refusals(datagrams: List<Text>) -> Text {
  ask(state_after_faulty(forest.sample, [("ania 1", datagrams)]), "TREE puszcza ania 1").join("; ")
}

test "leaving the story makes a jump of its own gap, even the first or one within a scene" {
  expect tree_with_refusals([
    "1 scene prolog; 2 scene karczma; 3 scene tunel; 4 choice karczma las; 6 scene most",
  ])
    == "kept - lost 1; kept - jump; kept 2 scene karczma; kept - lost 1; kept - jump; "
      + "kept 4 choice karczma las; kept - lost 1; kept - inferred las; kept 6 scene most"
}

test "a report that fits stands, before or after one with its number that leaves the story" {
  fitting = "1 scene karczma; 2 choice karczma las; 20 reload most 15 4"
  leaving = "2 scene tunel; 15 save tunel"
  expect tree_with_refusals(each([fitting, leaving], [leaving, fitting]))
    == tree_with_refusals([fitting])
}

test "after a lost reload, nothing is inferred if the tester left the story in any earlier gap" {
  // The reload may have gone back to a save in the tunnel, which may lead anywhere.
  begins = "1 scene karczma; 2 scene tunel; 4 scene karczma"
  shown = "kept 1 scene karczma; unsure - lost 2; unsure - jump; unsure 4 scene karczma; "
    + "unsure - lost 10; kept - unknown"
  expect tree_with_refusals([begins, "16 reload wieża 15 5"])
    == "{shown}; kept 15 save wieża recovered; kept 16 reload wieża 15"
  expect tree_with_refusals([begins, "16 reload skarbiec 15 5"])
    == "{shown}; kept - jump; kept 15 save skarbiec recovered; kept 16 reload skarbiec 15"
}

// ## Scenes

test "a scene is reached by a report or by inference, even on an undone branch" {
  state = state_after(forest.sample, [
    ("ania 1", ["1 scene karczma; 6 choice most walcz; 7 scene loch; 8 reload most 5 0"]),
    ("ania 2", ["7 scene wieża"]),
    ("bartek 1", ["2 choice karczma las; 6 scene brama"]),
  ])
  expect ask(state, "SCENES puszcza") == [
    "karczma reported=2 inferred=0",
    "las reported=0 inferred=1",
    "rzeka reported=0 inferred=0",
    "most reported=1 inferred=1",
    "loch reported=1 inferred=0",
    "brama reported=1 inferred=1",
    "wieża reported=1 inferred=0",
    "skarbiec reported=0 inferred=0",
  ]
  expect ask(state, "UNREACHED puszcza") == ["rzeka", "skarbiec"]
  expect ask(state_with(forest.sample), "UNREACHED puszcza").size == 8
}

test "the only way to a save is reached, even if a reload was lost on the way" {
  state = state_after(forest.sample, [("ania 1", ["1 scene karczma; 20 reload wieża 15 4"])])
  expect ask(state, "UNREACHED puszcza") == ["las", "rzeka", "loch", "skarbiec"]
}

// ## What has been collected

test "stories and playthroughs are listed by name" {
  var state = state_after(forest.sample, [
    ("łucja 1", ["1 scene karczma"]),
    ("ania b", ["1 scene karczma; 9 reload most 5 0"]),
    ("ania a", ["3 scene las"]),
  ])
  _ = state.add_story("puszcza-2", forest.sample.story())
  expect ask(state, "STORIES") == ["puszcza scenes=8 reports=4", "puszcza-2 scenes=8 reports=0"]
  expect ask(state, "PLAYTHROUGHS puszcza") == [
    "ania a reports=1 lost=2 reloads=0 last=las",
    "ania b reports=2 lost=7 reloads=1 last=most",
    "łucja 1 reports=1 lost=0 reloads=0 last=karczma",
  ]
  expect ask(state, "PLAYTHROUGHS puszcza-2").is_empty()
  expect ask(state, "PLAYTHROUGHS pus") fails :unknown_story
}
