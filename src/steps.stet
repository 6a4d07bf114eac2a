// Lays out a playthrough as writers see it: its tree, with each gap marked and filled.
import ./gaps { Links, Place, SceneId }
import ./names { Name }
import ./reports { Report }
import ./story { Story }
import ./tree { Fate, Node, Tree }

part proofs/steps

// An inferred scene is a case of its own, so that nothing can take it for a reported one.
pub type Step =
  | known(Node)
  | lost(count: Int)
  | inferred(Name)
  | jump     // The story has no way from the last step to the next in so few reports.
  | unknown  // What led to the next step can't be told.

// The steps are in the order that they were played, and a gap shares the fate of the node after it.
pub fn of(story: Story, links: Links, tree: Tree) -> List<(Fate, Step)> {
  proved require story.has_links(links)

  // The known steps are just the tree's nodes, and a scene is inferred only when no route from one
  // of those to the next avoids it.
  claim known_count(result) == tree.nodes.size and are_steps_of(story, tree, result)
  claim every at, node in tree.nodes { result.has((tree.fates[at], :known(node))) }

  var steps = List<(Fate, Step)>()
  for at, node in tree.nodes {
    fate = tree.fates[at]
    for step in gap_before(story, links, tree, at) {
      invariant known_count(steps) == at and are_steps_of(story, tree, steps)

      steps.push((fate, step))
    }

    steps.push((fate, :known(node)))
  }

  steps
}

spec fn known_count(steps: [(Fate, Step)]) -> Int { steps.count(each => each.1 is :known(_)) }

spec fn are_steps_of(story: Story, tree: Tree, steps: [(Fate, Step)]) -> Bool {
  every i, (fate, step) in steps { is_step_to(story, tree, known_count(steps[..i]), fate, step) }
}

// The step is that node, or is in the gap before it.
spec fn is_step_to(story: Story, tree: Tree, at: Int, fate: Fate, step: Step) -> Bool {
  0 <= at < tree.nodes.size and fate == tree.fates[at] and match step {
    :known(node) => node == tree.nodes[at]
    :inferred(scene) => may_infer(story, tree.nodes[..at], tree.nodes[at], scene)
    :lost(_) | :jump | :unknown => true
  }
}

// Reports are missing just before the node, it carries on the previous one's branch, and every
// route between the two enters the scene. The first node's routes are from the story's start.
spec fn may_infer(story: Story, earlier: [Node], to: Node, scene: Name) -> Bool {
  from = earlier.last()
  to.number > (from?.number else 0) + 1
    and to.report.event is not :reload(_)
    and not follows_lost_reload(earlier, to)
    and is_unavoidable(story, from?.report, to.report, scene)
}

spec fn follows_lost_reload(earlier: [Node], node: Node) -> Bool {
  earlier.last() is some(previous)
    and node.report.latest_reload is some(reload)
    and reload != previous.report.latest_reload
    and every each in earlier { each.number != reload }
}

// If `to` reports entering a scene, that entry isn't part of the gap.
spec fn is_unavoidable(story: Story, from: Report?, to: Report, scene: Name) -> Bool {
  every route: [Name] {
    if is_route(story, from, to, route) {
      if to.event is :scene(_) { route[..route.size - 1].has(scene) } else { route.has(scene) }
    }
  }
}

// A tester could enter just these scenes after making one report, up to and including another.
spec fn is_route(story: Story, from: Report?, to: Report, route: [Name]) -> Bool {
  if route.is_empty() {
    return from is some(report)
      and report.scene == to.scene
      and report.event is not :choice(_, _)
      and to.event is not :scene(_)
  }

  can_come_next(story, from, route[0])
    and (every i in 1..route.size { story.leads_to(route[i - 1], route[i]) })
    and route[route.size - 1] == to.scene
}

spec fn can_come_next(story: Story, from: Report?, scene: Name) -> Bool {
  report = from else return scene == story.scenes.key_at(0)
  :choice(taken, _) = report.event else return story.leads_to(report.scene, scene)
  story.scenes.get(report.scene) is some(left) and left.choices.get(taken) == scene
}

fn gap_before(story: Story, links: Links, tree: Tree, at: Size) -> List<Step> {
  proved require story.has_links(links)
  claim every step in result {
    step is not :known(_) and is_step_to(story, tree, at, tree.fates[at], step)
  }

  start = match tree.origin(at) {
    :start => some(Place.before(0))
    :after(parent) => place_after(story, tree.nodes[parent].report)
    :unknown => return [:unknown]
  }

  lost = tree.lost_before(at)
  steps: List<Step> = if lost > 0 { [:lost(lost)] } else { [] }
  report = tree.nodes[at].report
  goal = place_before(story, report)
  if start == goal { return steps }

  (some(from), some(to)) = (start, goal) else return steps + [:jump]
  scenes = gaps.fill(links, from, to, lost) else return steps + [:jump]
  proof names_are_unavoidable(
    story,
    links,
    tree.nodes.get(at - 1)?.report,
    report,
    from,
    to,
    scenes,
  )
  steps + scenes.map(scene => Step.inferred(story.scenes.key_at(scene)))
}

// A reload, and the save that's recovered from it, may be in a scene that the story lacks. They
// then have no place.
fn place_before(story: Story, report: Report) -> Place? {
  claim if result is some(place) { is_place_before(story, report, place) }

  scene = try story.scenes.position(report.scene)
  if report.event is :scene(_) { Place.before(scene) } else { Place.inside(scene) }
}

fn place_after(story: Story, report: Report) -> Place? {
  claim if result is some(place) { is_place_after(story, report, place) }

  scene = try story.scenes.position(report.scene)
  :choice(taken, _) = report.event else return Place.inside(scene)
  Place.before(story.id_of(story.scenes.value_at(scene).choices[taken]))
}
