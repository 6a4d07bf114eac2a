// TREE and ROUTE.
import ../states { ask, state_after, state_after_faulty }
import ../stories/example
import ../stories/forest
import ../stories/stronghold

fn tree_after(lines: Str) -> List<Text> {
  ask(state_after(forest.sample, [("ania 1", [lines])]), "TREE puszcza ania 1")
}

test "a tree shows every branch, and a route only what was kept" {
  state = state_after(forest.sample, [
    (
      "ania 1",
      ["1 scene karczma las rzeka; 2 choice karczma las; 5 save most; 6 choice most walcz"],
    ),
    ("ania 1", ["8 scene karczma; 9 reload most 5 0; 12 scene wieża"]),
  ])
  expect ask(state, "TREE puszcza ania 1") == [
    "kept 1 scene karczma",
    "kept 2 choice karczma las",
    "kept - lost 2",
    "kept - inferred las",
    "kept - inferred most",
    "kept 5 save most",
    "undone 6 choice most walcz",
    "undone - lost 1",
    "undone - inferred loch",
    "undone 8 scene karczma",
    "kept 9 reload most 5",
    "kept - lost 2",
    "kept - inferred brama",
    "kept 12 scene wieża",
  ]
  expect ask(state, "ROUTE puszcza ania 1") == [
    "1 scene karczma",
    "2 choice karczma las",
    "- lost 2",
    "- inferred las",
    "- inferred most",
    "- lost 2",
    "- inferred brama",
    "12 scene wieża",
  ]
}

test "a lost beginning is filled from the story's start" {
  expect tree_after("9 reload most 5 0") == [
    "kept - lost 4",
    "kept - inferred karczma",
    "kept - inferred most",
    "kept 5 save most recovered",
    "undone - lost 3",
    "kept 9 reload most 5",
  ]
}

test "a late report takes the place of an inferred scene" {
  early = "1 scene karczma; 2 choice karczma las; 4 scene most"
  expect ask(state_after(forest.sample, [("ania 1", [early])]), "ROUTE puszcza ania 1")
    == ["1 scene karczma", "2 choice karczma las", "- lost 1", "- inferred las", "4 scene most"]
  expect ask(
    state_after(forest.sample, [("ania 1", [early, "3 scene las"])]),
    "ROUTE puszcza ania 1",
  ) == ["1 scene karczma", "2 choice karczma las", "3 scene las", "4 scene most"]
}

test "a move that the story doesn't allow is a jump, and nothing is inferred" {
  expect tree_after("1 scene brama; 9 scene skarbiec") == [
    "kept - jump",
    "kept 1 scene brama",
    "kept - lost 7",
    "kept - jump",
    "kept 9 scene skarbiec",
  ]
}

test "a move is a jump if too few reports are missing for its choices" {
  // The way by the story needs five: a choice, the forest, the bridge, a choice and the gate.
  expect tree_after("1 scene karczma; 5 scene wieża")
    == ["kept 1 scene karczma", "kept - lost 3", "kept - jump", "kept 5 scene wieża"]
  expect tree_after("1 scene karczma; 2 scene las")
    == ["kept 1 scene karczma", "kept - jump", "kept 2 scene las"]
}

test "the story has no way into or out of a scene that it lacks" {
  expect tree_after("1 scene karczma; 4 reload obóz 3 0; 5 scene las") == [
    "kept 1 scene karczma",
    "kept - lost 1",
    "kept - jump",
    "kept 3 save obóz recovered",
    "kept 4 reload obóz 3",
    "kept - jump",
    "kept 5 scene las",
  ]
}

test "a branch whose reload was lost isn't joined to the one before it" {
  expect tree_after("1 scene karczma; 20 reload wieża 15 4") == [
    "kept 1 scene karczma",
    "unsure - lost 13",
    "kept - unknown",
    "kept - inferred most",
    "kept - inferred brama",
    "kept - inferred wieża",
    "kept 15 save wieża recovered",
    "undone - lost 4",
    "kept 20 reload wieża 15",
  ]
}

test "a route leaves out a choice that's unsure" {
  state = state_after(forest.sample, [
    ("ania 1", ["2 choice karczma las; 20 reload brama 15 4; 21 scene wieża"]),
  ])
  expect ask(state, "ROUTE puszcza ania 1")
    == ["- unknown", "- inferred most", "- inferred brama", "21 scene wieża"]
}

test "a route may end with `unknown`" {
  expect ask(state_after(example.sample, example.playtest), "ROUTE zamek celina 1")
    == ["1 scene karczma", "- unknown"]
}

test "a lost reload doesn't make up the scenes that a debug jump skipped" {
  expect tree_after("1 scene most; 20 reload brama 15 4") == [
    "kept - jump",
    "kept 1 scene most",
    "unsure - lost 13",
    "kept - unknown",
    "kept - inferred brama",
    "kept 15 save brama recovered",
    "undone - lost 4",
    "kept 20 reload brama 15",
  ]
  expect tree_after("1 scene karczma; 20 reload skarbiec 15 4")[2..4]
    == ["kept - unknown", "kept - jump"]
}

// ## Lost reloads

test "a choice that was made before any save is on the route, even if a reload is lost later" {
  state = example.state_with_tester("ania", example.ania)
  expect ask(state, "ROUTE zamek ania 1")
    == ["1 scene karczma", "2 choice karczma walcz", "3 scene most", "- unknown", "10 scene loch"]
}

fn example_tree(tester: Str, datagrams: List<Text>) -> Text {
  ask(example.state_with_tester(tester, datagrams), "TREE zamek {tester} 1").join("\n")
}

test "the reports that were lost just before a reload are shown, and aren't on the route" {
  expect example_tree("celina", example.celina) == """
    kept 1 scene karczma
    kept 2 save karczma
    undone 3 choice karczma walcz
    undone - lost 3
    kept 7 reload karczma 2
    kept 8 choice karczma uciekaj
    """
  expect ask(example.state_with_tester("celina", example.celina), "ROUTE zamek celina 1")
    == ["1 scene karczma", "8 choice karczma uciekaj"]
}

test "the reports that were lost just before an unsure reload are unsure" {
  expect example_tree("celina", example.celina + ["12 reload karczma 11 10"]) == """
    kept 1 scene karczma
    kept 2 save karczma
    unsure 3 choice karczma walcz
    unsure - lost 3
    unsure 7 reload karczma 2
    unsure 8 choice karczma uciekaj
    unsure - lost 2
    kept - unknown
    kept 11 save karczma recovered
    kept 12 reload karczma 11
    """
}

test "the reports that were lost on each side of a recovered save are shown" {
  expect example_tree("ania", example.ania) == """
    kept 1 scene karczma
    kept 2 choice karczma walcz
    kept 3 scene most
    kept 4 save most
    unsure 5 scene loch
    unsure - lost 1
    kept - unknown
    kept 7 save most recovered
    undone - lost 1
    kept 9 reload most 7
    kept 10 scene loch
    """
}

test "the reports that were lost just before an undone `unknown` are undone" {
  expect example_tree("ania", example.ania + ["12 reload most 4 0"]) == """
    kept 1 scene karczma
    kept 2 choice karczma walcz
    kept 3 scene most
    kept 4 save most
    undone 5 scene loch
    undone - lost 1
    undone - unknown
    undone 7 save most recovered
    undone - lost 1
    undone 9 reload most 7
    undone 10 scene loch
    undone - lost 1
    kept 12 reload most 4
    """
}

test "a lost reload has no `unknown` if nothing before it arrived" {
  expect stronghold.ask_after("borys", ["7 reload most 6 4"], "TREE gród borys 1")
    == "kept - lost 5; kept - inferred karczma; kept - inferred most; kept 6 save most recovered; "
      + "kept 7 reload most 6"
}

test "a lost report may have been a save, so what follows it can be unsure" {
  expect example_tree("basia", example.basia) == """
    kept 1 scene karczma
    unsure - lost 1
    unsure 3 choice karczma walcz
    unsure 4 scene most
    unsure - lost 2
    kept - unknown
    kept 7 save most recovered
    kept 8 reload most 7
    """
}

test "a reload that names a report which isn't a save ends the opening, and hides no loss" {
  expect example_tree("dorota", example.dorota) == """
    kept 1 scene karczma
    unsure 2 choice karczma walcz
    unsure - lost 1
    kept - unknown
    kept 4 reload karczma 1
    """
}

test "the reports that were lost before a reload don't explain a save in another scene" {
  expect tree_after("1 scene karczma; 2 save karczma; 9 reload most 2 0") == [
    "kept 1 scene karczma",
    "kept 2 save karczma",
    "undone - lost 6",
    "kept - jump",
    "kept 9 reload most 2",
  ]
}

// ## Builds that leave the story

// The tree of a build that has scenes which the story lacks.
fn tree_with_refusals(datagrams: List<Text>) -> Text {
  ask(state_after_faulty(forest.sample, [("ania 1", datagrams)]), "TREE puszcza ania 1").join("; ")
}

test "leaving the story makes a jump of its own gap, even the first or one within a scene" {
  expect tree_with_refusals([
    "1 scene prolog; 2 scene karczma; 3 scene tunel; 4 choice karczma las; 6 scene most",
  ])
    == "kept - lost 1; kept - jump; kept 2 scene karczma; kept - lost 1; kept - jump; "
      + "kept 4 choice karczma las; kept - lost 1; kept - inferred las; kept 6 scene most"
}

test "a report that fits stands, before or after one with its number that leaves the story" {
  fitting = "1 scene karczma; 2 choice karczma las; 20 reload most 15 4"
  leaving = "2 scene tunel; 15 save tunel"
  expect tree_with_refusals(each([fitting, leaving], [leaving, fitting]))
    == tree_with_refusals([fitting])
}

test "after a lost reload, nothing is inferred if the tester left the story in any earlier gap" {
  // The reload may have gone back to a save in the tunnel, which may lead anywhere.
  begins = "1 scene karczma; 2 scene tunel; 4 scene karczma"
  shown = "kept 1 scene karczma; unsure - lost 2; unsure - jump; unsure 4 scene karczma; "
    + "unsure - lost 10; kept - unknown"
  expect tree_with_refusals([begins, "16 reload wieża 15 5"])
    == "{shown}; kept 15 save wieża recovered; kept 16 reload wieża 15"
  expect tree_with_refusals([begins, "16 reload skarbiec 15 5"])
    == "{shown}; kept - jump; kept 15 save skarbiec recovered; kept 16 reload skarbiec 15"
}

test "a reload undoes a choice even if its scene has no valid name" {
  expect stronghold.ask_after("olga", stronghold.olga, "TREE gród olga 1")
    == "kept 1 scene karczma; kept - lost 1; kept - jump; kept 3 save (unnamed) recovered; "
      + "undone - jump; undone 4 scene karczma; undone 5 choice karczma walcz; "
      + "kept 6 reload (unnamed) 3; kept - jump; kept 7 scene karczma; "
      + "kept 8 choice karczma uciekaj"
}

test "no scene is inferred where the build reported another" {
  expect stronghold.ask_after("piotr", stronghold.piotr, "ROUTE gród piotr 1")
    == "1 scene karczma; 2 choice karczma walcz; 3 scene most; - lost 1; - jump; 5 scene skarbiec"
}

test "leaving the story adds no jump before a reload or unknown, and starts no playthrough" {
  expect stronghold.ask_after("tola", stronghold.tola, "TREE gród tola 1")
    == "kept 1 scene karczma; kept 2 save karczma; undone 3 choice karczma walcz; "
      + "undone - lost 1; kept 5 reload karczma 2"

  expect stronghold.ask_after(
    "ula",
    stronghold.ula[..1],
    "TREE gród ula 1",
  ) fails :unknown_playthrough
  expect stronghold.ask_after("ula", stronghold.ula, "TREE gród ula 1")
    == "kept 1 scene karczma; unsure - lost 6; kept - unknown; kept 8 save most recovered; "
      + "kept 9 reload most 8"
}

test "the way from one scene that the story lacks to another is a jump" {
  expect stronghold.ask_after("wanda", stronghold.wanda, "TREE gród wanda 1")
    == "kept 1 scene karczma; kept - lost 1; kept - jump; kept 3 save tunel recovered; "
      + "kept - lost 1; kept - jump; kept 5 save grota recovered; undone 6 reload tunel 3; "
      + "kept 7 reload grota 5"
  expect stronghold.ask_after("wanda", stronghold.wanda, "ROUTE gród wanda 1")
    == "1 scene karczma; - lost 1; - jump; - lost 1; - jump"
  expect stronghold.ask_after("zosia", stronghold.zosia, "ROUTE gród zosia 1")
    == "1 scene karczma; - lost 1; - jump; - lost 1"
}

test "scenes that have no valid name count as one, with no jump between them" {
  adam = "{stronghold.at_inn}; 6 reload tunel/a 3 0; 7 reload grota/b 5 0"
  expect stronghold.ask_after("adam", [adam], "TREE gród adam 1")
    == "kept 1 scene karczma; kept - lost 1; kept - jump; kept 3 save (unnamed) recovered; "
      + "kept - lost 1; kept 5 save (unnamed) recovered; undone 6 reload (unnamed) 3; "
      + "kept 7 reload (unnamed) 5"
}
