// A playthrough as a tree. Each reload starts a branch at the save that it loaded, and the final
// route is the path from the latest report back to the root.
import ./history { are_some_of, is_history, is_on_route, was_played }
import ./reports { Number, Report }

part proofs/tree

// A recovered node is a save whose own report was lost or refused, and that's known from a reload.
pub data Node { number: Number, report: Report, is_recovered: Bool = false }

pub type Origin =
  | start  // It's the first that's known of the playthrough.
  | after(parent: Size)
  | unknown  // It follows a reload of which nothing is known.

pub type Fate =
  | kept  // It's on the final route.
  | undone
  | unsure  // A lost reload may have undone it.

// The nodes are in order of their numbers, and each has a fate at the same position.
pub type Tree {
  pub readonly nodes: List<Node>,
  pub readonly fates: List<Fate>,
  pub readonly departures: List<Number>,  // the numbers of the departures that are in its gaps
} where fates.size == nodes.size
  claim is_rising(@nodes) and @departures.is_sorted()

  // No reload can go back into the opening, so none of it is ever unsure or undone.
  claim every at, node in @nodes {
    if is_in_opening(@nodes, node.number) { @fates[at] is :kept }
  }

pub fn grow(reports: [(Number, Report)], departures: [Number]) -> Tree {
  proved require history.is_rising(reports)
  claim holds_just(result.nodes, reports)
  claim every number: Number {
    result.departures.has(number)
      == (departures.has(number) and not has_number(result.nodes, number))
  }

  // Whatever was played, and whichever of its reports were lost, no fate is wrong.
  claim every played: [Report] {
    if is_history(played) and are_some_of(played, reports) and reports.last() is some((last, _)) {
      every at, node in result.nodes {
        was_played(played, node.number, node.report)
          and is_true_fate(played, result.nodes, node.number, result.fates[at], last)
      }
    }
  }

  claim every played: [Report] {
    if is_history(played) and are_some_of(played, reports) and reports.last() is some((last, _)) {
      result.is_true_to(played, last)
    }
  }

  // Nothing that happened between a save and a reload of it is on a route with that reload.
  claim every at, node in result.nodes {
    if result.fates[at] is :kept and node.report.event is :reload(save) {
      every other, between in result.nodes {
        if save.number < between.number < node.number { result.fates[other] is not :kept }
      }
    }
  }

  // The final route runs back from the latest node, from parent to parent.
  claim result.nodes.is_empty() or result.fates.last() == :kept
  claim every at in 0..result.nodes.size {
    if result.fates[at] is :kept {
      leads_back(result.nodes, result.fates, at, result.origin(at))
    }
  }

  nodes = with_recovered_saves(reports)
  fates = fates_of(nodes)
  prove every played: [Report] {
    if is_history(played) and are_some_of(played, reports) and reports.last() is some((last, _)) {
      every at, node in nodes {
        was_played(played, node.number, node.report)
          and is_true_fate(played, nodes, node.number, fates[at], last)
      }
    }
  } by {
    // Every node was really played, so the fates can be followed back from the latest one.
    nodes_were_played(played, reports, nodes)
    fates_are_true(played, nodes, fates, nodes.size - 1)
  }

  in_gaps = departures.filter(number => position_of(nodes, number) is none).sorted()
  Tree { nodes, fates, departures: in_gaps }
}

// The tree shows part of that history, as of report `last`. This sums up the claims above, for
// other modules' claims to build on.
pub spec fn Tree.is_true_to(self, played: [Report], last: Int) -> Bool {
  is_history(played)
    and is_tree_of(played, @nodes)
    and @nodes.last()?.number == last
    and @fates.last() == :kept
    and every at in 0..@nodes.size {
      if @fates[at] is :kept {
        is_on_route(played, @nodes[at].number, last)
          and leads_back(@nodes, @fates, at, origin_of(@nodes, at))
      }
    }
}

// A report is kept only if it's on the true route to report `last`, undone only if it isn't, and
// unsure only if a later reload was lost.
spec fn is_true_fate(played: [Report], nodes: [Node], number: Int, fate: Fate, last: Int) -> Bool {
  match fate {
    :kept => is_on_route(played, number, last)
    :undone => not is_on_route(played, number, last)
    :unsure => hides_reload(played, nodes, number, last)
  }
}

// The opening runs from report 1 up to and including the first that is a save, or that a reload
// names as its save. It ends before any number that's missing, since that may have been a save.
spec fn is_in_opening(nodes: [Node], number: Int) -> Bool {
  (every earlier in 1..=number { has_number(nodes, earlier) }) and every node in nodes {
    match node.report.event {
      :save => number <= node.number
      :reload(save) => number <= save.number
      :scene(_) | :choice(_, _) => true
    }
  }
}

spec fn hides_reload(played: [Report], nodes: [Node], from: Int, to: Int) -> Bool {
  any number in from + 1..to {
    history.is_reload(played, number) and not has_number(nodes, number)
  }
}

pub fn Tree.origin(self, at: Size) -> Origin { origin_of(@nodes, at) }

// How many numbers are missing just before a node.
pub fn Tree.lost_before(self, at: Size) -> Int {
  @nodes[at].number - (@nodes.get(at - 1)?.number else 0) - 1
}

pub spec fn Tree.has_departure_between(self, from: Int, to: Int) -> Bool {
  any number in @departures { from < number < to }
}

pub fn Tree.first_departure_between(self, from: Int, to: Int) -> Number? {
  claim (result is not none) == @has_departure_between(from, to)

  next = try @departures.get(@departures.partition_point(number => number <= from))
  if next < to { next } else { none }
}

// The fate of the reports that are missing just before a node. If the node begins a branch, they
// aren't known to lead to it, so they can't be kept with it.
pub fn Tree.fate_of_lost(self, at: Size) -> Fate {
  match @fates[at] {
    :kept if @origin(at) is :unknown => :unsure
    :kept if @nodes[at].report.event is :reload(_) => :undone
    else => @fates[at]
  }
}

spec fn is_in_order(nodes: [Node]) -> Bool {
  every later in 0..nodes.size {
    every earlier in 0..later { nodes[earlier].number <= nodes[later].number }
  }
}

spec fn is_rising(nodes: [Node]) -> Bool {
  every later in 0..nodes.size {
    every earlier in 0..later { nodes[earlier].number < nodes[later].number }
  }
}

// Every report is a node, and so is every save that was reloaded. Nothing else is.
pub spec fn holds_just(nodes: [Node], reports: [(Number, Report)]) -> Bool {
  (every (number, report) in reports { nodes.has(Node { number, report }) })
    and (every (_, report) in reports {
      if report.event is :reload(save) { has_number(nodes, save.number) }
    })
    and every node in nodes { comes_from(node, reports) }
}

spec fn has_number(nodes: [Node], number: Int) -> Bool {
  any node in nodes { node.number == number }
}

spec fn comes_from(node: Node, reports: [(Number, Report)]) -> Bool {
  if not node.is_recovered { return reports.has((node.number, node.report)) }
  (every (number, _) in reports { number != node.number }) and any (_, reload) in reports {
    reload.event is :reload(save)
      and save.number == node.number
      and node.report
        == Report { scene: reload.scene, event: :save, latest_reload: save.latest_reload }
  }
}

fn with_recovered_saves(reports: [(Number, Report)]) -> List<Node> {
  claim is_in_order(result) and holds_just(result, reports)
  claim if reports.all_distinct(each => each.0) { result.all_distinct(node => node.number) }

  var nodes = reports.map(((number, report)) => Node { number, report })
  var known = Set.of(nodes.map(node => node.number))
  for (_, reload) in reports {
    invariant every number: Number { known.has(number) == has_number(nodes, number) }
    invariant every node in nodes { comes_from(node, reports) }
    invariant if reports.all_distinct(each => each.0) { nodes.all_distinct(node => node.number) }

    if reload.event is :reload(save) and known.add(save.number) {
      report = Report { scene: reload.scene, event: :save, latest_reload: save.latest_reload }
      nodes.push(Node { number: save.number, report, is_recovered: true })
    }
  }

  nodes.sort_by(node => node.number)
  nodes
}

fn origin_of(nodes: [Node], at: Size) -> Origin {
  claim if result is :after(parent) { parent < at }

  report = nodes[at].report
  if report.event is :reload(save) {
    parent = position_of(nodes[..at], save.number) else return :unknown
    return if nodes[parent].report.event is :save { :after(parent) } else { :unknown }
  }

  if at == 0 { return :start }

  // The reports of one branch name different reloads if a build doesn't always repeat them. So a
  // new branch begins here only if the reload that's named is missing.
  begins_branch = report.latest_reload is some(reload)
    and reload != nodes[at - 1].report.latest_reload
    and position_of(nodes[..at], reload) is none
  if begins_branch { :unknown } else { :after(at - 1) }
}

fn position_of(nodes: [Node], number: Number) -> Size? {
  claim if result is some(at) {
    at < nodes.size and nodes[at].number == number
  } else {
    not (is_in_order(nodes) and has_number(nodes, number))
  }

  at = nodes.partition_point(node => node.number < number)
  if at < nodes.size and nodes[at].number == number { at } else { none }
}

// The nodes begin with the opening, and this is how many it has.
fn opening_size(nodes: [Node]) -> Size {
  proved require is_rising(nodes)
  claim result <= nodes.size
  claim every at, node in nodes { is_in_opening(nodes, node.number) == (at < result) }

  last = first_save(nodes) else nodes.size
  var size = 0
  while size < min(last, nodes.size) and nodes[size].number == size + 1 {
    invariant every at in 0..size { nodes[at].number == at + 1 }

    size += 1
  }

  prove every at in 0..size { is_in_opening(nodes, nodes[at].number) }
  prove if size < nodes.size and nodes[size].number != size + 1 { not has_number(nodes, size + 1) }
  size
}

// The lowest number that is a save's, or that a reload names as its save.
fn first_save(nodes: [Node]) -> Number? {
  claim every node in nodes {
    if save_of(node) is some(save) { result is some(first) and first <= save }
  }

  claim if result is some(first) {
    any node in nodes { save_of(node) == first }
  }

  nodes.filter_map(save_of).min()
}

fn save_of(node: Node) -> Number? {
  match node.report.event {
    :save => node.number
    :reload(save) => save.number
    :scene(_) | :choice(_, _) => none
  }
}

// Going back from a node on the final route, its parent is kept and all that's passed over is
// undone. If it has no known parent, all before it is unsure, apart from the opening.
spec fn leads_back(nodes: [Node], fates: [Fate], at: Int, origin: Origin) -> Bool {
  match origin {
    :after(parent) => fates.get(parent) == :kept
      and every other in parent + 1..at { fates.get(other) == :undone }
    :start | :unknown => every other in 0..min(at, nodes.size) {
      fates.get(other) == if is_in_opening(nodes, nodes[other].number) { :kept } else { :unsure }
    }
  }
}

fn fates_of(nodes: [Node]) -> List<Fate> {
  proved require is_rising(nodes)
  claim result.size == nodes.size and (nodes.is_empty() or result[nodes.size - 1] is :kept)
  claim every at, node in nodes {
    if is_in_opening(nodes, node.number) { result[at] is :kept }
  }

  claim every at in 0..nodes.size {
    if result[at] is :kept { leads_back(nodes, result, at, origin_of(nodes, at)) }
  }

  var fates = List.filled(nodes.size, Fate.unsure)
  if nodes.is_empty() { return fates }

  opening = opening_size(nodes)
  fates[..opening].fill(:kept)

  var at = nodes.size - 1
  fates[at] = :kept
  while origin_of(nodes, at) is :after(parent) {
    // A reload's save is never before the opening's end, so the walk back undoes none of it.
    invariant every earlier in 0..opening { fates[earlier] is :kept }
    invariant every earlier in opening..at { fates[earlier] is :unsure }
    invariant every later in at + 1..nodes.size {
      if fates[later] is :kept {
        origin_of(nodes, later) is :after(from)
          and from >= at
          and leads_back(nodes, fates, later, :after(from))
      }
    }

    fates[parent + 1..at].fill(:undone)
    fates[parent] = :kept
    at = parent
  }

  fates
}
