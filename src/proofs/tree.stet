// Why a tree's fates are right about what was really played.
part of tree

spec fn is_tree_of(played: [Report], nodes: [Node]) -> Bool {
  (every node in nodes { was_played(played, node.number, node.report) })
    and (every node in nodes {
      if node.report.event is :reload(save) { has_number(nodes, save.number) }
    })
    and is_rising(nodes)
}

// A recovered save is just the one that was lost, and it's never the latest node.
proof fn nodes_were_played(played: [Report], reports: [(Number, Report)], nodes: [Node]) {
  require is_history(played), are_some_of(played, reports), reports.size > 0
  require holds_just(nodes, reports), is_in_order(nodes), nodes.all_distinct(node => node.number)
  claim is_tree_of(played, nodes)
  claim nodes.size > 0 and nodes[nodes.size - 1].number == reports[reports.size - 1].0
}

// The true route to a node goes through its parent, and through no node in between. A parent is
// unknown only if a reload was lost just before the node.
proof fn origin_is_true(played: [Report], nodes: [Node], at: Size) {
  require is_history(played), is_tree_of(played, nodes), at < nodes.size
  claim match origin_of(nodes, at) {
    :start => at == 0
    :after(parent) => every other in 0..at {
      is_on_route(played, nodes[other].number, nodes[at].number)
        == is_on_route(played, nodes[other].number, nodes[parent].number)
    }
    :unknown => at > 0 and hides_reload(played, nodes, nodes[at - 1].number, nodes[at].number)
  }

  if at > 0 {
    history.compare_reloads(played, nodes[at - 1].number, nodes[at].number)
  }
}

// Nothing was saved before the opening's last report, so every route goes through all of it.
proof fn opening_is_on_route(played: [Report], nodes: [Node], number: Int, last: Int) {
  require is_history(played), is_tree_of(played, nodes), is_in_opening(nodes, number)
  require 1 <= number <= last <= played.size
  decreases last
  claim is_on_route(played, number, last)

  if last == number { return }
  if played[last - 1].event is :reload(save) {
    opening_is_on_route(played, nodes, number, save.number)
  } else {
    opening_is_on_route(played, nodes, number, last - 1)
  }
}

proof fn fates_are_true(played: [Report], nodes: [Node], fates: [Fate], at: Size) {
  require is_history(played), is_tree_of(played, nodes)
  require fates.size == nodes.size, at < nodes.size, fates[at] is :kept
  require every each in 0..nodes.size {
    if fates[each] is :kept { leads_back(nodes, fates, each, origin_of(nodes, each)) }
  }

  decreases at
  claim every other in 0..=at {
    is_true_fate(played, nodes, nodes[other].number, fates[other], nodes[at].number)
  }

  prove every other in 0..=at {
    if is_in_opening(nodes, nodes[other].number) {
      is_on_route(played, nodes[other].number, nodes[at].number)
    }
  } by {
    opening_is_on_route(played, nodes, nodes[other].number, nodes[at].number)
  }

  origin_is_true(played, nodes, at)
  if origin_of(nodes, at) is :after(parent) { fates_are_true(played, nodes, fates, parent) }
}

// The tester really came to a node from its parent, by a reload or else with none on the way.
pub proof fn parent_is_true(played: [Report], tree: Tree, last: Int, at: Size) {
  require tree.is_true_to(played, last), at < tree.nodes.size
  claim if tree.origin(at) is :after(parent) {
    if tree.nodes[at].report.event is :reload(save) {
      save.number == tree.nodes[parent].number
    } else {
      parent == at - 1
        and history.goes_straight(played, tree.nodes[parent].number, tree.nodes[at].number)
    }
  }

  if at == 0 { return }
  spec from = tree.nodes[at - 1].number
  spec to = tree.nodes[at].number
  history.compare_reloads(played, from, to)
  if played[from - 1].latest_reload == played[to - 1].latest_reload {
    history.same_reload_goes_straight(played, from, to)
  }
}
