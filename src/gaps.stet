// Works out which scenes a tester must have crossed while their reports were being lost.

// A scene's position in its story.
pub type SceneId = Size

// Where a tester is in the story. Making a choice puts them before the scene that it leads to.
pub type Place = before(SceneId) | inside(SceneId)

pub data Link { to: SceneId, is_choice: Bool = false }

// For each scene, the ways out of it.
pub type Links = List<List<Link>>

pub spec fn can_enter(links: Links, from: Place, scene: Int) -> Bool {
  match from {
    :before(next) => scene == next
    :inside(current) => leads_to(links, current, scene)
  }
}

pub spec fn leads_to(links: Links, from: Int, to: Int) -> Bool {
  0 <= from < links.size and any link in links[from] { link.to == to }
}

// Each scene leads to the next. A walk may be of any length, and may go round in circles.
pub spec fn is_walk(links: Links, walk: [SceneId]) -> Bool {
  walk.size > 0 and every i in 1..walk.size { leads_to(links, walk[i - 1], walk[i]) }
}

pub spec fn no_route_avoids(links: Links, from: Place, to: Place, inferred: [SceneId]) -> Bool {
  every walk: [SceneId] {
    if is_walk(links, walk) and can_enter(links, from, walk[0]) {
      match to {
        :before(goal) => if walk[walk.size - 1] == goal {
          every scene in inferred { walk[..walk.size - 1].has(scene) }
        }
        :inside(goal) => if walk[walk.size - 1] == goal {
          every scene in inferred { walk.has(scene) }
        }
      }
    }
  }
}

// Returns the scenes that every route to a place enters, in order, whichever of the starts it's
// from. Returns none if no route is short enough for the reports that were lost, as after a debug
// jump, since then the story's graph says nothing about where the tester went.
pub fn fill(links: Links, starts: [Place], to: Place, lost: Int) -> List<SceneId>? {
  // A scene is inferred only when no route avoids it.
  claim if result is some(inferred) {
    every from in starts { no_route_avoids(links, from, to, inferred) }
  }

  // The tester may have stayed where they were, and no scene is missing if no report is.
  claim if result is some(inferred) and (starts.has(to) or lost <= 0) { inferred.is_empty() }

  claim if result is some(inferred) { inferred.all_distinct(scene => scene) }

  if starts.has(to) { return List<SceneId>() }
  entries = entries_from(links, starts)
  match to {
    :before(goal) => unavoidable(links, entries, try shortest_route(links, starts, goal, lost + 1))
    :inside(goal) =>
      unavoidable(links, entries, try shortest_route(links, starts, goal, lost)) + [goal]
  }
}

// The scenes that can be entered next.
fn entries_from(links: Links, starts: [Place]) -> List<SceneId> {
  claim every from in starts {
    every scene: SceneId {
      if can_enter(links, from, scene) { result.has(scene) }
    }
  }

  var entries = List<SceneId>()
  for from in starts {
    match from {
      :before(scene) => entries.push(scene)
      :inside(scene) => add_targets(edit entries, links[scene])
    }
  }

  entries
}

fn add_targets(edit scenes: List<SceneId>, ways: [Link]) {
  claim scenes == old scenes + ways.map(link => link.to)

  for link in ways { scenes.push(link.to) }
}

// Returns the scenes that a tester enters on a way from one of the starts into the goal, if there's
// a way that takes at most that many reports.
fn shortest_route(
  links: Links,
  starts: [Place],
  goal: SceneId,
  max_reports: Int,
) -> List<SceneId>? {
  claim if result is some(route) { route.last() == goal }
  claim if result is some(route) and max_reports <= 1 { route.size <= max_reports }
  claim if result is some(route) { route.all_distinct(scene => scene) }

  // The Map keeps its order, so it's the search's queue too.
  var visits = Map<Place, Visit>(), at = 0
  for from in starts {
    invariant are_in_turn(visits)

    visit_next(edit visits, links, from, Visit { previous: none, reports: 1 })
  }

  end = Place.inside(goal)
  while not visits.has(end) {
    invariant every _, each in visits {
      each.reports >= if each.previous is none { 1 } else { 2 }
    }

    invariant are_in_turn(visits)

    if at == visits.size or visits.value_at(at).reports >= max_reports { return none }
    place = visits.key_at(at)
    visit = Visit { previous: place, reports: visits.value_at(at).reports + 1 }
    visit_next(edit visits, links, place, visit)
    at += 1
  }

  if visits[end].reports > max_reports { return none }

  var route = List<SceneId>(), previous = visits[end].previous
  while previous is some(place) {
    invariant route.all_distinct(scene => scene) and not route.has(goal)
    invariant if previous is some(next) {
      visits.has(next) and visits[next].reports < visits[end].reports and every scene in route {
        visits.get(:inside(scene)) is some(later) and visits[next].reports < later.reports
      }
    }

    if place is :inside(scene) { route.push(scene) }
    previous = visits[place].previous
  }

  route.reversed() + [goal]
}

type Visit { previous: Place?, reports: Int }

// Each place takes more reports to reach than the one before it, so a route has no loops.
spec fn are_in_turn(visits: Map<Place, Visit>) -> Bool {
  every _, visit in visits {
    if visit.previous is some(place) {
      visits.get(place) is some(earlier) and earlier.reports < visit.reports
    }
  }
}

// Adds the places that are one report away. Entering a scene takes a report, and so does a choice.
fn visit_next(edit visits: Map<Place, Visit>, links: Links, from: Place, visit: Visit) {
  claim every place, known in old visits { visits.get(place) == known }
  claim every place, known in visits { (old visits).has(place) or known == visit }

  match from {
    :before(scene) => _ = visits.get_or_insert(:inside(scene), visit)
    :inside(scene) => for link in links[scene] {
      _ = visits.get_or_insert(
        if link.is_choice { :before(link.to) } else { :inside(link.to) },
        visit,
      )
    }
  }
}

// Given a route that has no loops, returns those of its scenes, before the last, that no other
// route to the last avoids.
//
// It explores from the entries, but passes through the route's own scenes only one at a time. If
// nothing further along the route has been met by a scene's turn, there's no way around that scene.
// So one pass over the graph settles all of them.
fn unavoidable(links: Links, entries: [SceneId], route: [SceneId]) -> List<SceneId> {
  claim every scene in result { is_gate(links, entries, route[route.size - 1], scene) }
  claim if route.size < 2 { result.is_empty() }
  claim if route.all_distinct(scene => scene) {
    result.all_distinct(scene => scene)
      and not (route.size > 0 and result.has(route[route.size - 1]))
  }

  var found = List<SceneId>()
  if route.size < 2 { return found }

  // Each scene's position along the route, from 1, or 0 if it's not on the route.
  var ranks = List.filled(links.size, 0)
  for at, scene in route {
    invariant every id, rank in ranks { rank == 0 or (0 < rank <= at and route[rank - 1] == id) }
    invariant at == 0 or ranks.get(route[at - 1]) == at

    ranks[scene] = at + 1
  }

  var met = copy entries, done = 0, furthest = 0, is_explored = List.filled(links.size, false)
  for at in 0..route.size - 1 {
    // No scene that has been looked at is beyond `furthest`, and those off the route are explored.
    invariant every scene in met[..done] {
      scene < links.size and ranks[scene] <= furthest and (ranks[scene] > 0 or is_explored[scene])
    }

    invariant every scene in found { route[..at].has(scene) }

    while done < met.size and furthest < route.size {
      // All that follows an explored scene, or one of the route's that has had its turn, is met.
      invariant every scene in 0..links.size {
        if is_explored[scene] or 0 < ranks[scene] <= at {
          every link in links[scene] { met.has(link.to) }
        }
      }

      scene = met[done]
      furthest = max(furthest, ranks[scene])
      if ranks[scene] == 0 and not is_explored[scene] {
        is_explored[scene] = true
        add_targets(edit met, links[scene])
      }

      done += 1
    }

    if furthest <= at + 1 {
      // What has been met holds the entries but not the goal, and only this scene leads out of it.
      proof only_exit_is_gate(links, entries, met, route[route.size - 1], route[at])
      found.push(route[at])
    }

    add_targets(edit met, links[route[at]])
  }

  found
}

// Every walk from the entries to the goal enters the gate on its way.
spec fn is_gate(links: Links, entries: [SceneId], goal: SceneId, gate: SceneId) -> Bool {
  every walk: [SceneId] {
    if is_walk(links, walk) and entries.has(walk[0]) and walk[walk.size - 1] == goal {
      walk[..walk.size - 1].has(gate)
    }
  }
}

// No link leaves the region, except from the gate.
spec fn is_fenced(links: Links, region: [SceneId], gate: SceneId) -> Bool {
  every scene in region {
    scene == gate or (scene < links.size and every link in links[scene] { region.has(link.to) })
  }
}

proof fn only_exit_is_gate(
  links: Links,
  entries: [SceneId],
  region: [SceneId],
  goal: SceneId,
  gate: SceneId,
) {
  require is_fenced(links, region, gate), not region.has(goal)
  require every entry in entries { region.has(entry) }
  claim is_gate(links, entries, goal, gate)
}
