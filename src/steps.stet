// Lays out a playthrough as writers see it: its tree, with each gap marked and filled.
import ./gaps { Links, Place, SceneId }
import ./history
import ./names { Name }
import ./reports { Report }
import ./story { Story }
import ./tree { Fate, Node, Origin, Tree }

part proofs/steps

// An inferred scene is a case of its own, so that nothing can take it for a reported one.
pub type Step =
  | known(Node)
  | lost(count: Int)
  | inferred(Name)
  | jump     // The tester left the story, or it has no way to the next step in so few reports.
  | unknown  // It can't be told where this branch began.

// The steps are in the order that they were played. What fills a gap shares the fate of the node
// after it.
pub fn of(story: Story, links: Links, tree: Tree) -> List<(Fate, Step)> {
  proved require story.has_links(links)

  // The known steps are just the tree's nodes, and a scene is inferred only when no route from one
  // of those to the next avoids it, and the tester isn't known to have left the story on the way.
  claim known_count(result) == tree.nodes.size and are_steps_of(story, tree, result)
  claim every at, node in tree.nodes { result.has((tree.fates[at], :known(node))) }

  // Every number from 1 to the last is there exactly once, as a node or within a `lost` step.
  claim is_fully_numbered(result)

  var steps = List<(Fate, Step)>(), visited = Set<Name>()
  for at, node in tree.nodes {
    invariant number_count(steps) == (tree.nodes.get(at - 1)?.number else 0)
    invariant steps.is_empty() or steps[steps.size - 1].1 is :known(_)
    invariant every i in 0..at { visited.has(tree.nodes[i].report.scene) }

    lost = tree.lost_before(at)
    if lost > 0 { steps.push((tree.fate_of_lost(at), :lost(lost))) }

    fate = tree.fates[at]
    origin = tree.origin(at)
    leading = if origin is :unknown {
      steps_from_unknown(story, links, tree, at, visited)
    } else {
      steps_from_origin(story, links, tree, at, origin)
    }

    for step in leading {
      invariant known_count(steps) == at and are_steps_of(story, tree, steps)
      invariant is_fully_numbered(steps) and number_count(steps) == node.number - 1
      invariant every i in 0..at { visited.has(tree.nodes[i].report.scene) }

      if step is :inferred(scene) { visited.add(scene) }
      steps.push((fate, step))
    }

    visited.add(node.report.scene)
    steps.push((fate, :known(node)))
  }

  steps
}

// Whether the tester may have made a choice that wasn't reported, between a node's origin and it.
pub fn may_hide_choice(story: Story, links: Links, tree: Tree, at: Size) -> Bool {
  proved require story.has_links(links)

  // If not, all that was lost on the way is scenes that the tester entered.
  claim every played: [Report] {
    every last: Int {
      if not result and tree.is_true_to(played, last) and follows_links(story, played) {
        match tree.origin(at) {
          :start => true
          :after(parent) => tree.nodes[at].report.event is :reload(_)
            or history.only_enters(played, tree.nodes[parent].number, tree.nodes[at].number)
          :unknown => false
        }
      }
    }
  }

  origin = tree.origin(at)
  if origin is :unknown { return true }

  // What was lost before a reload is on the branch that it left.
  if tree.nodes[at].report.event is :reload(_) { return false }

  // Entering a scene takes a report, so a gap that's full of scenes has no room for a choice.
  lost = tree.lost_before(at)
  if lost == 0 { return false }

  leading = steps_from_origin(story, links, tree, at, origin)
  inferred = leading.count(step => step is :inferred(_))
  prove every played: [Report] {
    every last: Int {
      if inferred == lost
          and at > 0
          and tree.is_true_to(played, last)
          and follows_links(story, played) {
        history.only_enters(played, tree.nodes[at - 1].number, tree.nodes[at].number)
      }
    }
  } by {
    full_gap_only_enters(story, played, tree, last, at, leading)
  }

  inferred != lost
}

// ## From an origin that's known

// The steps that lead to a node from its parent, or from the story's start.
fn steps_from_origin(
  story: Story,
  links: Links,
  tree: Tree,
  at: Size,
  origin: Origin,
) -> List<Step> {
  proved require story.has_links(links)
  proved require at < tree.nodes.size and origin == tree.origin(at) and origin is not :unknown
  claim lead_to(story, tree, at, result)
  claim is_jump_or_inferred(result)

  // The story has no way into or out of a scene that it lacks.
  claim if origin is :after(parent) {
    spec from = tree.nodes[parent].report.scene
    spec to = tree.nodes[at].report.scene
    if from != to and not (story.scenes.has(from) and story.scenes.has(to)) { result == [:jump] }
  }

  // A reload follows its save directly, whatever was lost on the branch that it left.
  node = tree.nodes[at]
  lost = if node.report.event is :reload(_) { 0 } else { tree.lost_before(at) }
  if tree.first_departure_between(node.number - lost - 1, node.number) is not none {
    return [:jump]
  }

  from: read Report? = if origin is :after(parent) { tree.nodes[parent].report } else { none }
  fill_from(story, links, from, node.report, lost)
}

// Fills the gap after a report, or after the story's start if there's none.
fn fill_from(story: Story, links: Links, from: read Report?, to: Report, lost: Int) -> List<Step> {
  proved require story.has_links(links)
  claim is_jump_or_inferred(result)
  claim every step in result {
    if step is :inferred(scene) { lost > 0 and is_unavoidable(story, from, to, scene) }
  }

  (some(start), some(goal)) = (place_after(story, from), place_before(story, to)) else {
    // The story lacks a scene, so the tester either stayed in it or jumped.
    return if from is some(report) and report.scene == to.scene { [] } else { [:jump] }
  }

  if start == goal { return [] }
  scenes = gaps.fill(links, [start], goal, lost) else return [:jump]
  proof names_are_unavoidable(story, links, from, to, start, goal, scenes)
  scenes.map(scene => Step.inferred(story.scenes.key_at(scene)))
}

// ## From an origin that's unknown

// The steps that lead to a node that follows a lost reload, or that reloads what isn't a save.
// `visited` has the scenes of all the steps above.
fn steps_from_unknown(
  story: Story,
  links: Links,
  tree: Tree,
  at: Size,
  visited: Set<Name>,
) -> List<Step> {
  proved require story.has_links(links)
  proved require at < tree.nodes.size and tree.origin(at) is :unknown
  proved require every i in 0..at { visited.has(tree.nodes[i].report.scene) }
  claim lead_to(story, tree, at, result)

  node = tree.nodes[at]
  if node.report.event is :reload(_) { return [:unknown] }

  // The lost reload may have gone back into any earlier gap, so all their reports may be on the
  // way.
  lost = node.number - 1 - at
  var filling = fill_from_anywhere(story, links, visited, node.report, lost)
  if tree.first_departure_between(0, node.number) is not none {
    filling.retain(step => step is not :inferred(_))
  }

  [Step.unknown] + filling
}

// Fills the gap after a lost reload, which may have gone back to any scene so far, or to a save
// that was lost on the way to one.
fn fill_from_anywhere(
  story: Story,
  links: Links,
  visited: Set<Name>,
  report: Report,
  lost: Int,
) -> List<Step> {
  proved require story.has_links(links)
  claim every step in result {
    step is :jump
      or (step is :inferred(scene)
        and lost > 0
        and is_unavoidable(story, none, report, scene)
        and every from in visited {
          is_unavoidable(story, Report { scene: from, event: :save }, report, scene)
        })
  }

  if visited.has(report.scene) { return [] }  // This is the usual case, and needs no search.

  to = place_before(story, report) else return [:jump]
  starts =
    [Place.before(0)] + visited.filter_map(scene => Place.inside(try story.scenes.position(scene)))
  scenes = gaps.fill(links, starts, to, lost) else return [:jump]
  proof unavoidable_from_anywhere(story, links, visited, report, starts, to, scenes)
  scenes.map(scene => Step.inferred(story.scenes.key_at(scene)))
}

// ## Places in the story

// A reload, and the save that's recovered from it, may be in a scene that the story lacks. They
// then have no place.
fn place_before(story: Story, report: Report) -> Place? {
  claim if result is some(place) { is_place_before(story, report, place) }

  scene = try story.scenes.position(report.scene)
  if report.event is :scene(_) { Place.before(scene) } else { Place.inside(scene) }
}

fn place_after(story: Story, from: read Report?) -> Place? {
  claim if result is some(place) { is_place_after(story, from, place) }

  report = from else return Place.before(0)
  scene = try story.scenes.position(report.scene)
  :choice(taken, _) = report.event else return Place.inside(scene)
  Place.before(story.id_of(story.scenes.value_at(scene).choices[taken]))
}

// ## What the claims mean

// The tester starts in the first scene and moves only by the story's links, apart from reloading.
// They save and choose only in the scene that they're in.
pub spec fn follows_links(story: Story, played: [Report]) -> Bool {
  every at, report in played {
    match report.event {
      :scene(_) => can_come_next(story, played.get(at - 1), report.scene)
      :choice(_, _) | :save => played.get(at - 1) is some(previous)
        and previous.scene == report.scene
        and previous.event is not :choice(_, _)
      :reload(_) => true
    }
  }
}

spec fn known_count(steps: [(Fate, Step)]) -> Int { steps.count(each => each.1 is :known(_)) }

// Each node has the next number that the steps above it haven't accounted for. A gap has one `lost`
// step, directly below the node before it.
spec fn is_fully_numbered(steps: [(Fate, Step)]) -> Bool {
  every i, (_, step) in steps {
    match step {
      :known(node) => node.number == number_count(steps[..i]) + 1
      :lost(count) => count > 0 and (i == 0 or steps[i - 1].1 is :known(_))
      :inferred(_) | :jump | :unknown => true
    }
  }
}

spec fn number_count(steps: [(Fate, Step)]) -> Int {
  steps.sum(each => match each.1 {
    :known(_) => 1
    :lost(count) => count
    :inferred(_) | :jump | :unknown => 0
  })
}

spec fn are_steps_of(story: Story, tree: Tree, steps: [(Fate, Step)]) -> Bool {
  every i, (fate, step) in steps { is_step_to(story, tree, known_count(steps[..i]), fate, step) }
}

// The steps may stand between that node and the `lost` step or the node above it.
spec fn lead_to(story: Story, tree: Tree, at: Size, steps: [Step]) -> Bool {
  tree.fates.get(at) is some(fate) and every step in steps {
    step is not (:known(_) | :lost(_)) and is_step_to(story, tree, at, fate, step)
  }
}

// The steps are one jump, or else inferred scenes that are all different.
spec fn is_jump_or_inferred(steps: [Step]) -> Bool {
  steps.all_distinct(step => step)
    and (steps.has(:jump) or every step in steps { step is :inferred(_) })
    and (not steps.has(:jump) or steps.size == 1)
}

// The step is that node, or is in the gap before it.
spec fn is_step_to(story: Story, tree: Tree, at: Int, fate: Fate, step: Step) -> Bool {
  if not 0 <= at < tree.nodes.size { return false }
  if step is :lost(_) and begins_branch(tree.nodes[..at], tree.nodes[at]) {
    return if tree.fates[at] is :kept { fate is not :kept } else { fate == tree.fates[at] }
  }

  fate == tree.fates[at] and match step {
    :known(node) => node == tree.nodes[at]
    :inferred(scene) =>
      may_infer(story, tree.nodes[..at], tree.nodes[at], scene) and not crosses_departure(tree, at)
    :lost(_) | :jump | :unknown => true
  }
}

// The tester left the story in the gap before that node or, if it follows a lost reload, in any gap
// that the reload may have gone back into.
spec fn crosses_departure(tree: Tree, at: Int) -> Bool {
  node = tree.nodes.get(at) else return false
  previous = tree.nodes.get(at - 1)?.number else 0
  from = if follows_lost_reload(tree.nodes[..at], node) { 0 } else { previous }
  tree.has_departure_between(from, node.number)
}

// Reports are missing, and every route to the node enters the scene. The routes are from the
// previous node, or from the story's start for the first. A lost reload may have gone back to any
// earlier point, so after one they're from all of those.
spec fn may_infer(story: Story, earlier: [Node], to: Node, scene: Name) -> Bool {
  if to.report.event is :reload(_) { return false }
  if follows_lost_reload(earlier, to) {
    return to.number > earlier.size + 1
      and is_unavoidable(story, none, to.report, scene)
      and every node in earlier {
        is_unavoidable(story, Report { scene: node.report.scene, event: :save }, to.report, scene)
      }
  }

  from = earlier.last()
  to.number > (from?.number else 0) + 1 and is_unavoidable(story, from?.report, to.report, scene)
}

spec fn begins_branch(earlier: [Node], node: Node) -> Bool {
  node.report.event is :reload(_) or follows_lost_reload(earlier, node)
}

spec fn follows_lost_reload(earlier: [Node], node: Node) -> Bool {
  earlier.last() is some(previous)
    and node.report.latest_reload is some(reload)
    and reload != previous.report.latest_reload
    and every each in earlier { each.number != reload }
}

// If `to` reports entering a scene, that entry isn't part of the gap.
spec fn is_unavoidable(story: Story, from: Report?, to: Report, scene: Name) -> Bool {
  every route: [Name] {
    if is_route(story, from, to, route) {
      if to.event is :scene(_) { route[..route.size - 1].has(scene) } else { route.has(scene) }
    }
  }
}

// A tester could enter just these scenes after making one report, up to and including another.
spec fn is_route(story: Story, from: Report?, to: Report, route: [Name]) -> Bool {
  if route.is_empty() {
    return from is some(report)
      and report.scene == to.scene
      and report.event is not :choice(_, _)
      and to.event is not :scene(_)
  }

  can_come_next(story, from, route[0])
    and (every i in 1..route.size { story.leads_to(route[i - 1], route[i]) })
    and route[route.size - 1] == to.scene
}

spec fn can_come_next(story: Story, from: Report?, scene: Name) -> Bool {
  report = from else return scene == story.scenes.key_at(0)
  :choice(taken, _) = report.event else return story.leads_to(report.scene, scene)
  story.scenes.get(report.scene) is some(left) and left.choices.get(taken) == scene
}
