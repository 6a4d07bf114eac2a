// Carries what gaps.fill proves about scenes' positions over to their names.
part of steps

spec fn is_named(story: Story, id: Int, name: Name) -> Bool {
  0 <= id < story.scenes.size and story.scenes.key_at(id) == name
}

spec fn is_place_before(story: Story, report: Report, place: Place) -> Bool {
  match place {
    :before(id) => report.event is :scene(_) and is_named(story, id, report.scene)
    :inside(id) => report.event is not :scene(_) and is_named(story, id, report.scene)
  }
}

spec fn is_place_after(story: Story, from: Report?, place: Place) -> Bool {
  report = from else return place == :before(0)
  match place {
    :before(id) => report.event is :choice(taken, _)
      and story.scenes.get(report.scene) is some(left)
      and left.choices.get(taken) is some(target)
      and is_named(story, id, target)
    :inside(id) => report.event is not :choice(_, _) and is_named(story, id, report.scene)
  }
}

spec fn position_of(story: Story, name: Name) -> SceneId {
  claim if story.scenes.has(name) { is_named(story, result, name) }

  story.scenes.position(name) else 0
}

proof fn names_are_unavoidable(
  story: Story,
  links: Links,
  from: Report?,
  to: Report,
  start: Place,
  goal: Place,
  inferred: [SceneId],
) {
  require story.has_links(links), gaps.no_route_avoids(links, start, goal, inferred)
  require is_place_before(story, to, goal)
  claim if is_place_after(story, from, start) and start != goal {
    every id in inferred {
      if id < story.scenes.size { is_unavoidable(story, from, to, story.scenes.key_at(id)) }
    }
  }

  if start == goal or not is_place_after(story, from, start) { return }
  prove every route: [Name] {
    if is_route(story, from, to, route) {
      route.size > 0 and every id in inferred {
        any i in 0..route.size {
          is_named(story, id, route[i]) and (i < route.size - 1 or goal is :inside(_))
        }
      }
    }
  } by {
    spec walk = route.map(name => position_of(story, name))
    prove every i in 0..route.size { is_named(story, walk[i], route[i]) }

    // The route is a walk over the same scenes' positions, and no walk avoids the inferred ones.
    prove gaps.is_walk(links, walk)
  }
}

proof fn unavoidable_from_anywhere(
  story: Story,
  links: Links,
  visited: Set<Name>,
  to: Report,
  starts: [Place],
  goal: Place,
  inferred: [SceneId],
) {
  require story.has_links(links), is_place_before(story, to, goal)
  require every start in starts { gaps.no_route_avoids(links, start, goal, inferred) }
  require inferred.is_empty() or not starts.has(goal), starts.has(:before(0))
  require every from in visited {
    if story.scenes.has(from) { starts.has(:inside(position_of(story, from))) }
  }

  claim every id in inferred {
    if id < story.scenes.size { is_unavoidable(story, none, to, story.scenes.key_at(id)) }
  }

  claim every from in visited {
    every id in inferred {
      if id < story.scenes.size {
        is_unavoidable(story, Report { scene: from, event: :save }, to, story.scenes.key_at(id))
      }
    }
  } by {
    if story.scenes.has(from) {
      names_are_unavoidable(
        story,
        links,
        Report { scene: from, event: :save },
        to,
        :inside(position_of(story, from)),
        goal,
        inferred,
      )
    }
  }

  names_are_unavoidable(story, links, none, to, :before(0), goal, inferred)
}

// ## Why a gap that's full of inferred scenes hides no choice

// The scenes that were entered after one report, up to and including another.
spec fn entered(played: [Report], from: Int, to: Int) -> [Name] {
  decreases max(to - from, 0)
  claim result.size <= max(to - from, 0)
  claim if result.size == to - from { history.only_enters(played, from, to + 1) }

  if to <= from { return [] }
  if played.get(to - 1) is some(report) and report.event is :scene(_) {
    return entered(played, from, to - 1) + [report.scene]
  }

  entered(played, from, to - 1)
}

proof fn entered_is_route(story: Story, played: [Report], from: Int, to: Int) {
  require follows_links(story, played), 1 <= from < to <= played.size
  require history.goes_straight(played, from, to)
  decreases to
  claim is_route(story, played[from - 1], played[to - 1], entered(played, from, to))

  if from < to - 1 { entered_is_route(story, played, from, to - 1) }
}

// Each inferred scene was really entered in the gap, and they're all different.
proof fn full_gap_only_enters(
  story: Story,
  played: [Report],
  grown: Tree,
  last: Int,
  at: Size,
  leading: [Step],
) {
  require grown.is_true_to(played, last), follows_links(story, played), 0 < at < grown.nodes.size
  require grown.origin(at) is :after(_), grown.nodes[at].report.event is not :reload(_)
  require leading.size == grown.lost_before(at), leading.all_distinct(step => step)
  require every step in leading {
    step is :inferred(scene) and may_infer(story, grown.nodes[..at], grown.nodes[at], scene)
  }

  claim history.only_enters(played, grown.nodes[at - 1].number, grown.nodes[at].number)

  spec from = grown.nodes[at - 1].number
  spec to = grown.nodes[at].number
  tree.parent_is_true(played, grown, last, at)
  history.straight_keeps_reload(played, from, to)
  prove not follows_lost_reload(grown.nodes[..at], grown.nodes[at])
  entered_is_route(story, played, from, to)
  spec steps = entered(played, from, to - 1).map(scene => Step.inferred(scene))
  prove every step in leading {
    step is :inferred(scene) and entered(played, from, to - 1).has(scene)
  }

  prove every step in leading { steps.has(step) }
  pigeonhole(leading, step => step, steps)
}

// If a slip in `follows_links` ruled out every history in which a choice is changed, the claims
// that assume it would say nothing.
pub proof fn a_changed_choice_follows_links(
  story: Story,
  played: [Report],
  target: Name,
  first: Name,
  second: Name,
) {
  spec scene = story.scenes.key_at(0)

  require story.scenes.value_at(0).choices.get(second) == target
  require played == [
    Report { scene, event: :scene([]) },
    Report { scene, event: :save },
    Report { scene, event: :choice(first, []) },
    Report { scene, event: :reload(reports.Save { number: 2 }), latest_reload: 4 },
    Report { scene, event: :choice(second, [first]), latest_reload: 4 },
    Report { scene: target, event: :scene([]), latest_reload: 4 },
  ]

  claim history.is_history(played) and follows_links(story, played)
}
