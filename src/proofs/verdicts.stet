// Why a verdict that isn't unclear is the one that the whole history gives.
part of verdicts

// The tree is from a history that follows the story's links, as of report `last`.
spec fn is_faithful(story: Story, tree: Tree, played: [Report], last: Int) -> Bool {
  tree.is_true_to(played, last) and steps.follows_links(story, played)
}

// The choices that the tester had really made on their route, up to and including a node.
spec fn choices_at(played: [Report], tree: Tree, at: Int) -> [Int] {
  choices_to(played, tree.nodes.get(at)?.number else 0)
}

// `made` has the choices that were really made on the way, from the start.
spec fn is_true_way(played: [Report], tree: Tree, last: Int, made: [Int], way: Way) -> Bool {
  spec route = choices_to(played, last)
  match way {
    :in_step(kept) => tree.fates.get(kept) == :kept
      and made.size == choices_at(played, tree, kept).size
      and run_alike(played, made, route)
    :settled(:swept) => not run_alike(played, made, route)
    :settled(:open) => run_alike(played, made, route) and route.size <= made.size
    :settled(:unclear) => true
    :settled(:changed(_) | :repeated(_)) => false
  }
}

// `count` is how many choices the final route has so far.
spec fn is_true_next(played: [Report], tree: Tree, last: Int, count: Int, next: Next) -> Bool {
  match next {
    :choice(at) => tree.nodes.get(at) is some(node)
      and tree.fates[at] is :kept
      and choices_to(played, last).get(count) == node.number
      and choices_at(played, tree, at).size == count + 1
    :end => choices_to(played, last).size == count
    :unclear => true
  }
}

// `next` is true for the last kept node up to and including that one.
spec fn is_next_from(played: [Report], tree: Tree, last: Int, at: Int, next: Next) -> Bool {
  every kept in 0..min(at + 1, tree.nodes.size) {
    if tree.fates[kept] is :kept
        and (every later in kept + 1..min(at + 1, tree.nodes.size) {
          tree.fates[later] is not :kept
        }) {
      is_true_next(played, tree, last, choices_at(played, tree, kept).size, next)
    }
  }
}

// The choices on the way to a node, without its own.
spec fn choices_before(played: [Report], tree: Tree, at: Int) -> [Int] {
  node = tree.nodes.get(at) else return []
  choices_to(played, if node.report.event is :choice(_, _) { node.number - 1 } else { node.number })
}

proof fn own_choice_is_last(played: [Report], tree: Tree, last: Int, at: Size) {
  require tree.is_true_to(played, last), at < tree.nodes.size
  claim choices_at(played, tree, at)
    == if tree.nodes[at].report.event is :choice(_, _) {
      choices_before(played, tree, at) + [tree.nodes[at].number]
    } else {
      choices_before(played, tree, at)
    }
}

// The way to a node has its parent's choices, and then any that were lost in between.
proof fn way_extends_parent(played: [Report], grown: Tree, last: Int, at: Size, parent: Size) {
  require grown.is_true_to(played, last), at < grown.nodes.size, grown.origin(at) == :after(parent)
  claim history.begins_with(choices_before(played, grown, at), choices_at(played, grown, parent))
  claim if grown.nodes[at].report.event is :reload(_)
      or history.only_enters(played, grown.nodes[parent].number, grown.nodes[at].number) {
    choices_before(played, grown, at) == choices_at(played, grown, parent)
  }

  tree.parent_is_true(played, grown, last, at)
  if grown.nodes[at].report.event is not :reload(_) {
    history.straight_adds_choices(played, grown.nodes[parent].number, grown.nodes[at].number - 1)
  }
}

proof fn kept_is_in_step(played: [Report], tree: Tree, last: Int, at: Size) {
  require tree.is_true_to(played, last), at < tree.nodes.size, tree.fates[at] is :kept
  claim history.begins_with(choices_to(played, last), choices_at(played, tree, at))
  claim run_alike(played, choices_at(played, tree, at), choices_to(played, last))

  history.route_keeps_choices(played, tree.nodes[at].number, last)
}
