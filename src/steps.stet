// Lays out a playthrough as writers see it: its tree, with each gap marked and filled.
import ./gaps { Links, Place }
import ./names { Name }
import ./reports { Report }
import ./story { Story }
import ./tree { Fate, Node, Tree }

// An inferred scene is a case of its own, so that nothing can take it for a reported one.
pub type Step =
  | known(Node)
  | lost(count: Int)
  | inferred(Name)
  | jump     // The story has no way from the last step to the next in so few reports.
  | unknown  // What led to the next step can't be told.

// The steps are in the order that they were played, and a gap shares the fate of the node after it.
// `links` are the story's.
pub fn of(story: Story, links: Links, tree: Tree) -> List<(Fate, Step)> {
  var steps = List<(Fate, Step)>()
  for at, node in tree.nodes {
    fate = tree.fates[at]
    for step in gap_before(story, links, tree, at) { steps.push((fate, step)) }

    steps.push((fate, :known(node)))
  }

  steps
}

fn gap_before(story: Story, links: Links, tree: Tree, at: Size) -> List<Step> {
  from = match tree.origin(at) {
    :start => Place.before(0)
    :after(parent) => place_after(story, tree.nodes[parent].report)
    :unknown => return [:unknown]
  }

  lost = tree.lost_before(at)
  var steps: List<Step> = if lost > 0 { [:lost(lost)] } else { [] }
  match gaps.fill(links, from, place_before(story, tree.nodes[at].report), lost) {
    some(scenes) => for scene in scenes { steps.push(:inferred(story.scenes.key_at(scene))) }
    none => steps.push(:jump)
  }

  steps
}

fn place_before(story: Story, report: Report) -> Place {
  scene = story.id_of(report.scene)
  if report.event is :scene(_) { :before(scene) } else { :inside(scene) }
}

fn place_after(story: Story, report: Report) -> Place {
  :choice(taken, _) = report.event else return :inside(story.id_of(report.scene))
  :before(story.id_of(story.scenes[report.scene].choices[taken]))
}
