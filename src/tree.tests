import ./samples { datagram_of }

fn tree_of(lines: Str) -> Tree { grow(datagram_of(lines).reports, []) }

fn numbers_with(tree: Tree, fate: Fate) -> List<Int> {
  var numbers = List<Int>()
  for at, node in tree.nodes {
    if tree.fates[at] == fate { numbers.push(node.number) }
  }

  numbers
}

test "with no reload, everything is kept, across gaps too" {
  tree = tree_of("3 scene a; 4 choice a x; 9 scene b")
  expect numbers_with(tree, :kept) == [3, 4, 9]
  expect [tree.lost_before(0), tree.lost_before(1), tree.lost_before(2)] == [2, 0, 4]
  expect grow([], []).nodes.is_empty()
}

test "a reload undoes what came after its save" {
  tree = tree_of("1 scene a; 2 save a; 3 choice a x; 4 scene b; 7 reload a 2 0; 8 choice a y")
  expect numbers_with(tree, :kept) == [1, 2, 7, 8]
  expect numbers_with(tree, :undone) == [3, 4]
  expect tree.origin(4) == :after(1) and tree.lost_before(4) == 2
}

test "loading a save from an abandoned branch brings that branch back" {
  tree = tree_of(
    "1 save a; 2 choice a x; 3 save b; 4 choice b z; 5 reload a 1 0; 6 choice a y; 7 reload b 3 0"
  )
  expect numbers_with(tree, :kept) == [1, 2, 3, 7]
  expect numbers_with(tree, :undone) == [4, 5, 6]
}

test "a lost save is recovered, once, from the reloads that name it" {
  tree = tree_of("1 choice a x; 6 choice b z; 7 reload b 4 0; 9 reload b 4 0")
  expect numbers_with(tree, :kept) == [1, 4, 9]
  expect numbers_with(tree, :undone) == [6, 7]
  expect tree.nodes[1]
    == Node { number: 4, report: Report { scene: "b", event: :save }, is_recovered: true }
}

test "when a whole branch is lost, what came between the opening and it is unsure" {
  // Report 3 was a reload, which may or may not have undone the choice.
  tree = tree_of("1 save a; 2 choice a x; 7 reload b 5 3; 8 choice b z")
  expect numbers_with(tree, :kept) == [1, 5, 7, 8]
  expect numbers_with(tree, :unsure) == [2]
}

test "a later reload to a known save settles what was unsure" {
  tree = tree_of("1 choice a x; 2 save b; 7 reload c 5 3; 8 reload b 2 0")
  expect numbers_with(tree, :kept) == [1, 2, 8]
  expect numbers_with(tree, :undone) == [5, 7]
}

test "a reload that names something other than a save leads nowhere known" {
  tree = tree_of("1 scene a; 2 choice a x; 3 scene b; 4 reload a 2 0")
  expect tree.origin(3) == :unknown
  expect numbers_with(tree, :kept) == [1, 2, 4]
  expect numbers_with(tree, :unsure) == [3]
}

test "the opening ends with the first save, or before the first missing number" {
  (beginning, unsure) = each(
    ("1 scene a; 2 choice a x; 3 scene b", List<Int>()),
    ("1 scene a; 2 save a; 3 choice a x; 4 save b", [3, 4]),
    ("1 scene a; 3 choice a x; 4 save b", [3, 4]),
    ("2 choice a x; 3 save b", [2, 3]),
    ("1 scene a; 3 choice a x; 4 reload a 2 0", [3, 4]),  // The recovered save is its last report.
  )
  expect numbers_with(tree_of("{beginning}; 9 reload c 8 7"), :unsure) == unsure
}
