// A playthrough as a tree. Each reload starts a branch at the save that it loaded, and the final
// route is the path from the latest report back to the root.
import ./reports { Number, Report }

// A recovered node is a save whose own report was lost, and that's known from a reload.
pub data Node { number: Number, report: Report, is_recovered: Bool = false }

pub type Origin =
  | start  // It's the first that's known of the playthrough.
  | after(parent: Size)
  | unknown  // It follows a reload of which nothing is known.

pub type Fate =
  | kept  // It's on the final route.
  | undone
  | unsure  // A lost reload may have undone it.

// The nodes are in order of their numbers, and each has a fate at the same position.
pub type Tree { pub readonly nodes: List<Node>, pub readonly fates: List<Fate> }
  where fates.size == nodes.size

// The reports have to be in order of their numbers.
pub fn grow(reports: [(Number, Report)]) -> Tree {
  nodes = with_recovered_saves(reports)
  Tree { fates: fates_of(nodes), nodes }
}

pub fn Tree.origin(self, at: Size) -> Origin { origin_of(@nodes, at) }

// How many reports are missing between a node and its origin.
pub fn Tree.lost_before(self, at: Size) -> Int {
  node = @nodes[at]
  match @origin(at) {
    :start => node.number - 1
    :after(_) if node.report.event is :reload(_) => 0
    :after(parent) => node.number - @nodes[parent].number - 1
    :unknown => 0
  }
}

fn with_recovered_saves(reports: [(Number, Report)]) -> List<Node> {
  var nodes = reports.map(((number, report)) => Node { number, report })
  var known = Set.of(nodes.map(node => node.number))
  for (_, reload) in reports {
    if reload.event is :reload(save) and known.add(save.number) {
      report = Report { scene: reload.scene, event: :save, latest_reload: save.latest_reload }
      nodes.push(Node { number: save.number, report, is_recovered: true })
    }
  }

  nodes.sort_by(node => node.number)
  nodes
}

fn origin_of(nodes: [Node], at: Size) -> Origin {
  report = nodes[at].report
  if report.event is :reload(save) {
    parent = nodes[..at].partition_point(node => node.number < save.number)
    is_a_save =
      parent < at and nodes[parent].number == save.number and nodes[parent].report.event is :save
    return if is_a_save { :after(parent) } else { :unknown }
  }

  if at == 0 { return :start }
  if nodes[at - 1].report.latest_reload == report.latest_reload { :after(at - 1) } else { :unknown }
}

fn fates_of(nodes: [Node]) -> List<Fate> {
  var fates = List.filled(nodes.size, Fate.unsure)

  // Going backward, this is the next node on the final route, until the trail ends.
  var wanted = nodes.size - 1
  for at in reverse 0..nodes.size {
    if at > wanted {
      fates[at] = :undone
      continue
    }

    fates[at] = :kept
    :after(parent) = origin_of(nodes, at) else break
    wanted = parent
  }

  fates
}
