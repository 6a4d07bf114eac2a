// Judges each undone choice, by comparing the way to it with what the tester did on the final
// route. README.md defines the terms.
import ./choices { ChoiceId }
import ./gaps { Links }
import ./history { choice_in, choices_to, run_alike }
import ./names { Name }
import ./reports { Report }
import ./steps
import ./story { Story }
import ./tree { Tree }

part proofs/verdicts

// A choice on the final route, with its node's position.
pub data Counterpart { at: Size, choice: Name }

pub type Verdict =
  | changed(Counterpart)   // The tester could have taken it again, and took another.
  | repeated(Counterpart)  // They took it again.
  | swept                  // They didn't come to it again in the same way.
  | open                   // They haven't chosen again yet.
  | unclear                // Lost reports leave it in doubt.

// How the way to a node compares with the final route. Each node's follows from its parent's, so
// no way is walked twice, however many branches share it.
type Way =
  | in_step(kept: Size)  // It has the same choices as the final route has up to that node.
  | settled(Verdict)     // Every later choice on it gets this verdict.

// What the final route has after a node.
type Next = choice(at: Size) | end | unclear

// Returns each node's verdict, at the node's position. Only an undone choice has one.
pub fn of(story: Story, links: Links, tree: Tree) -> List<Verdict?> {
  proved require story.has_links(links)
  claim result.size == tree.nodes.size
  claim every at, verdict in result { is_fitting(tree, at, verdict) }

  // Whichever reports were lost, a verdict is unclear or is the one that the whole history gives.
  claim every played: [Report] {
    every last: Int {
      if tree.is_true_to(played, last) and steps.follows_links(story, played) {
        every at, found in result {
          if found is some(verdict) { is_true_verdict(played, tree, last, at, verdict) }
        }
      }
    }
  }

  next = next_choices(story, links, tree)
  var ways = List<Way>(), verdicts = List<Verdict?>()
  for at, node in tree.nodes {
    invariant ways.size == at and verdicts.size == at
    invariant every each in ways { each is not :settled(:changed(_) | :repeated(_)) }
    invariant every played: [Report] {
      every last: Int {
        if is_faithful(story, tree, played, last) {
          (every done, each in ways {
            is_true_way(played, tree, last, choices_at(played, tree, done), each)
          })
            and every done, found in verdicts {
              if found is some(verdict) { is_true_verdict(played, tree, last, done, verdict) }
            }
        }
      }
    }

    way = way_to(story, links, tree, ways, at)
    if tree.fates[at] is :undone and choices.taken_in(node.report) is some(choice) {
      verdict = match way {
        :in_step(kept) => judge(tree, choice, next[kept])
        :settled(settled) => settled
      }

      prove every played: [Report] {
        every last: Int {
          if is_faithful(story, tree, played, last) {
            is_true_verdict(played, tree, last, at, verdict)
              and is_true_way(played, tree, last, choices_at(played, tree, at), way_after(verdict))
          }
        }
      } by {
        own_choice_is_last(played, tree, last, at)
      }

      ways.push(way_after(verdict))
      verdicts.push(verdict)
    } else {
      ways.push(way)
      verdicts.push(none)
    }
  }

  verdicts
}

// Just the undone choices have verdicts. One is changed only if the tester kept another in that
// scene while offered this one, and repeated only if they kept the same.
spec fn is_fitting(tree: Tree, at: Int, verdict: Verdict?) -> Bool {
  node = tree.nodes.get(at) else return false
  :choice(taken, _) = node.report.event else return verdict is none
  (verdict is not none) == (tree.fates[at] is :undone) and match verdict {
    some(:changed(other)) => was_kept(tree, node.report.scene, other)
      and other.choice != taken
      and choices.shows_offer(tree.nodes[other.at].report, (node.report.scene, taken))
    some(:repeated(other)) => was_kept(tree, node.report.scene, other) and other.choice == taken
    else => true
  }
}

spec fn was_kept(tree: Tree, scene: Name, counterpart: Counterpart) -> Bool {
  tree.nodes.get(counterpart.at) is some(node)
    and tree.fates[counterpart.at] is :kept
    and choices.shows_taking(node.report, (scene, counterpart.choice))
}

// This is worked out from all that the tester did, with nothing lost. The way and the final route
// share every choice up to the fork, so they can as well be paired from the start.
spec fn is_true_verdict(
  played: [Report],
  tree: Tree,
  last: Int,
  at: Int,
  verdict: Verdict,
) -> Bool {
  if verdict is :unclear { return true }
  node = tree.nodes.get(at) else return false
  choice = choice_in(played, node.number) else return false

  spec earlier = choices_to(played, node.number - 1)
  spec route = choices_to(played, last)
  if not run_alike(played, earlier, route) { return verdict is :swept }

  counterpart = route.get(earlier.size) else return verdict is :open
  if choice_in(played, counterpart) == choice {
    return verdict is :repeated(other) and tree.nodes.get(other.at)?.number == counterpart
  }

  if played.get(counterpart - 1) is some(report) and choices.shows_offer(report, choice) {
    return verdict is :changed(other) and tree.nodes.get(other.at)?.number == counterpart
  }

  verdict is :swept
}

// For each node, what the final route has after it.
fn next_choices(story: Story, links: Links, tree: Tree) -> List<Next> {
  proved require story.has_links(links)
  claim result.size == tree.nodes.size
  claim every next in result {
    if next is :choice(at) { tree.fates.get(at) == :kept }
  }

  claim every played: [Report] {
    every last: Int {
      if is_faithful(story, tree, played, last) {
        every at, next in result {
          if tree.fates[at] is :kept {
            is_true_next(played, tree, last, choices_at(played, tree, at).size, next)
          }
        }
      }
    }
  }

  var found = List.filled(tree.nodes.size, Next.end)
  for at in reverse 1..tree.nodes.size {
    invariant every played: [Report] {
      every last: Int {
        if is_faithful(story, tree, played, last) {
          every done in at - 1..found.size { is_next_from(played, tree, last, done, found[done]) }
        }
      }
    }

    found[at - 1] = if tree.fates[at] is not :kept {
      found[at]
    } else if steps.may_hide_choice(story, links, tree, at) {
      :unclear
    } else if tree.nodes[at].report.event is :choice(_, _) {
      :choice(at)
    } else {
      found[at]
    }

    prove every played: [Report] {
      every last: Int {
        if is_faithful(story, tree, played, last) {
          is_next_from(played, tree, last, at - 1, found[at - 1])
        }
      }
    } by {
      if tree.fates[at] is :kept and tree.origin(at) is :after(parent) {
        way_extends_parent(played, tree, last, at, parent)
        own_choice_is_last(played, tree, last, at)
        kept_is_in_step(played, tree, last, at)
      }
    }
  }

  found
}

// `ways` has those of the earlier nodes. An undone node's own choice isn't counted yet.
fn way_to(story: Story, links: Links, tree: Tree, ways: [Way], at: Size) -> Way {
  proved require story.has_links(links)
  claim result is not :settled(:changed(_) | :repeated(_)) or ways.has(result)
  claim every played: [Report] {
    every last: Int {
      if is_faithful(story, tree, played, last) and every done, way in ways {
        is_true_way(played, tree, last, choices_at(played, tree, done), way)
      } {
        is_true_way(
          played,
          tree,
          last,
          if tree.fates[at] is :undone {
            choices_before(played, tree, at)
          } else {
            choices_at(played, tree, at)
          },
          result,
        )
      }
    }
  } by {
    if tree.fates[at] is :kept { kept_is_in_step(played, tree, last, at) }
    if tree.origin(at) is :after(parent) { way_extends_parent(played, tree, last, at, parent) }
  }

  match (tree.fates[at], tree.origin(at)) {
    (:kept, _) => :in_step(at)
    (:undone, :after(parent)) => match ways[parent] {
      :in_step(_) if steps.may_hide_choice(story, links, tree, at) => :settled(:unclear)
      else => ways[parent]
    }
    (:undone, :start | :unknown) | (:unsure, _) => :settled(:unclear)
  }
}

// The verdict on a choice whose way has been in step with the final route so far.
fn judge(tree: Tree, choice: ChoiceId, next: Next) -> Verdict {
  at = match next {
    :choice(position) => position
    :end => return :open
    :unclear => return :unclear
  }

  report = tree.nodes[at].report
  :choice(taken, others) = report.event else panic("a counterpart is a choice")
  if report.scene != choice.0 { return :swept }

  counterpart = Counterpart { at, choice: taken }
  if taken == choice.1 { return :repeated(counterpart) }
  if others.has(choice.1) { :changed(counterpart) } else { :swept }
}

fn way_after(verdict: Verdict) -> Way {
  match verdict {
    :repeated(counterpart) => :in_step(counterpart.at)
    :changed(_) | :swept => :settled(:swept)
    :open | :unclear => :settled(verdict)
  }
}
