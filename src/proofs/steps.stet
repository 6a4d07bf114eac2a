// Carries what gaps.fill proves about scenes' positions over to their names.
part of steps

spec fn is_named(story: Story, id: Int, name: Name) -> Bool {
  0 <= id < story.scenes.size and story.scenes.key_at(id) == name
}

spec fn is_place_before(story: Story, report: Report, place: Place) -> Bool {
  match place {
    :before(id) => report.event is :scene(_) and is_named(story, id, report.scene)
    :inside(id) => report.event is not :scene(_) and is_named(story, id, report.scene)
  }
}

spec fn is_place_after(story: Story, from: Report?, place: Place) -> Bool {
  report = from else return place == :before(0)
  match place {
    :before(id) => report.event is :choice(taken, _)
      and story.scenes.get(report.scene) is some(left)
      and left.choices.get(taken) is some(target)
      and is_named(story, id, target)
    :inside(id) => report.event is not :choice(_, _) and is_named(story, id, report.scene)
  }
}

spec fn position_of(story: Story, name: Name) -> SceneId {
  claim if story.scenes.has(name) { is_named(story, result, name) }

  story.scenes.position(name) else 0
}

proof fn names_are_unavoidable(
  story: Story,
  links: Links,
  from: Report?,
  to: Report,
  start: Place,
  goal: Place,
  inferred: [SceneId],
) {
  require story.has_links(links), gaps.no_route_avoids(links, start, goal, inferred)
  require is_place_before(story, to, goal)
  claim if is_place_after(story, from, start) and start != goal {
    every id in inferred {
      if id < story.scenes.size { is_unavoidable(story, from, to, story.scenes.key_at(id)) }
    }
  }

  if start == goal or not is_place_after(story, from, start) { return }
  prove every route: [Name] {
    if is_route(story, from, to, route) {
      route.size > 0 and every id in inferred {
        any i in 0..route.size {
          is_named(story, id, route[i]) and (i < route.size - 1 or goal is :inside(_))
        }
      }
    }
  } by {
    spec walk = route.map(name => position_of(story, name))
    prove every i in 0..route.size { is_named(story, walk[i], route[i]) }
    prove gaps.is_walk(links, walk)
  }
}

proof fn unavoidable_from_anywhere(
  story: Story,
  links: Links,
  visited: Set<Name>,
  to: Report,
  starts: [Place],
  goal: Place,
  inferred: [SceneId],
) {
  require story.has_links(links), is_place_before(story, to, goal)
  require every start in starts { gaps.no_route_avoids(links, start, goal, inferred) }
  require inferred.is_empty() or not starts.has(goal), starts.has(:before(0))
  require every from in visited {
    if story.scenes.has(from) { starts.has(:inside(position_of(story, from))) }
  }

  claim every id in inferred {
    if id < story.scenes.size { is_unavoidable(story, none, to, story.scenes.key_at(id)) }
  }

  claim every from in visited {
    every id in inferred {
      if id < story.scenes.size {
        is_unavoidable(story, Report { scene: from, event: :save }, to, story.scenes.key_at(id))
      }
    }
  } by {
    if story.scenes.has(from) {
      names_are_unavoidable(
        story,
        links,
        Report { scene: from, event: :save },
        to,
        :inside(position_of(story, from)),
        goal,
        inferred,
      )
    }
  }

  names_are_unavoidable(story, links, none, to, :before(0), goal, inferred)
}
