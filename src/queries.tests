import ./samples { castle, datagram_of }

// Each datagram is given as a tester, a playthrough's name and its reports.
fn state_after(datagrams: [(Str, Str, Str)]) -> State {
  var state = State.new()
  _ = state.add_story("zamek", castle())
  for (tester, name, lines) in datagrams {
    expect state.add_reports(datagram_of(lines, "zamek {tester} {name}"))
      .all(each => each is :saved)
  }

  state
}

fn ask(state: State, request: Str) -> List<Text> {
  words = request.words().list()
  answer(state, parse(words[0], words[1..]))
}

fn tree_after(lines: Str) -> List<Text> {
  ask(state_after([("ania", "1", lines)]), "TREE zamek ania 1")
}

test "a tree shows every branch, and a route only what was kept" {
  state = state_after([
    (
      "ania",
      "1",
      "1 scene karczma las rzeka; 2 choice karczma las; 5 save most; 6 choice most walcz",
    ),
    ("ania", "1", "8 scene karczma; 9 reload most 5 0; 12 scene wieża"),
  ])
  expect ask(state, "TREE zamek ania 1") == [
    "kept 1 scene karczma",
    "kept 2 choice karczma las",
    "kept - lost 2",
    "kept - inferred las",
    "kept - inferred most",
    "kept 5 save most",
    "undone 6 choice most walcz",
    "undone - lost 1",
    "undone - inferred loch",
    "undone 8 scene karczma",
    "kept 9 reload most 5",
    "kept - lost 2",
    "kept - inferred brama",
    "kept 12 scene wieża",
  ]
  expect ask(state, "ROUTE zamek ania 1") == [
    "1 scene karczma",
    "2 choice karczma las",
    "- lost 2",
    "- inferred las",
    "- inferred most",
    "- lost 2",
    "- inferred brama",
    "12 scene wieża",
  ]
}

test "a lost beginning is filled from the story's start" {
  expect tree_after("9 reload most 5 0") == [
    "kept - lost 4",
    "kept - inferred karczma",
    "kept - inferred most",
    "kept 5 save most recovered",
    "kept 9 reload most 5",
  ]
}

test "a move that the story doesn't allow is a jump, and nothing is inferred" {
  expect tree_after("1 scene brama; 9 scene skarbiec") == [
    "kept - jump",
    "kept 1 scene brama",
    "kept - lost 7",
    "kept - jump",
    "kept 9 scene skarbiec",
  ]
}

test "a branch whose reload was lost isn't joined to the one before it" {
  expect tree_after("1 scene karczma; 20 reload wieża 15 4") == [
    "unsure 1 scene karczma",
    "kept - unknown",
    "kept 15 save wieża recovered",
    "kept 20 reload wieża 15",
  ]
}

test "a question about something that doesn't exist is refused" {
  state = state_after([("ania", "1", "1 scene karczma")])
  expect ask(state, "TREE młyn ania 1") fails :unknown_story
  expect ask(state, "ROUTE zamek ania 2") fails :unknown_playthrough
  expect ask(state, "ROUTE zamek ania") fails :bad_arguments
  expect ask(state, "ROUTE zamek ania ?") fails :bad_name
}
