// Works out which scenes a tester must have crossed while their reports were being lost.

// A scene's position in its story.
pub type SceneId = Size

// Where a tester is in the story. Making a choice puts them before the scene that it leads to.
pub type Place = before(SceneId) | inside(SceneId)

// For each scene, the scenes that can come straight after it.
pub type Links = List<List<SceneId>>

// Returns the scenes that every route between two places enters, in order. Returns none if no route
// is short enough for the reports that were lost, as after a debug jump, since then the story's
// graph says nothing about where the tester went.
pub fn fill(links: Links, from: Place, to: Place, lost: Int) -> List<SceneId>? {
  if from == to { return List<SceneId>() }
  entries: List<SceneId> = match from {
    :before(scene) => [scene]
    :inside(scene) => links[scene]
  }

  match to {
    :before(goal) => unavoidable(links, entries, try shortest_route(links, entries, goal, lost + 1))
    :inside(goal) =>
      unavoidable(links, entries, try shortest_route(links, entries, goal, lost)) + [goal]
  }
}

// Returns a route from one of the entries to the goal, including both, if one has at most that
// many scenes.
fn shortest_route(
  links: Links,
  entries: [SceneId],
  goal: SceneId,
  max_scenes: Int,
) -> List<SceneId>? {
  // The Map keeps its order, so it's the search's queue too.
  var visits = Map<SceneId, Visit>(), at = 0
  for entry in entries { visits[entry] = Visit { previous: none, length: 1 } }

  while not visits.has(goal) {
    if at == visits.size or visits.value_at(at).length >= max_scenes { return none }
    scene = visits.key_at(at)
    visit = Visit { previous: scene, length: visits.value_at(at).length + 1 }
    for next in links[scene] { _ = visits.get_or_insert(next, visit) }
    at += 1
  }

  if visits[goal].length > max_scenes { return none }

  var route = List<SceneId>(), previous = visits[goal].previous
  while previous is some(scene) {
    route.push(scene)
    previous = visits[scene].previous
  }

  route.reversed() + [goal]
}

type Visit { previous: SceneId?, length: Int }

// Given a route that has no loops, returns those of its scenes, before the last, that no other
// route to the last avoids.
//
// It explores from the entries, but passes through the route's own scenes only one at a time. If
// nothing further along the route has been met by a scene's turn, there's no way around that scene.
// So one pass over the graph settles all of them.
fn unavoidable(links: Links, entries: [SceneId], route: [SceneId]) -> List<SceneId> {
  var found = List<SceneId>()
  if route.size < 2 { return found }

  // Each scene's position along the route, from 1, or 0 if it's not on the route.
  var ranks = List.filled(links.size, 0)
  for at, scene in route { ranks[scene] = at + 1 }

  var met = copy entries, done = 0, furthest = 0, is_explored = List.filled(links.size, false)
  for at in 0..route.size - 1 {
    while done < met.size and furthest < route.size {
      scene = met[done]
      furthest = max(furthest, ranks[scene])
      if ranks[scene] == 0 and not is_explored[scene] {
        is_explored[scene] = true
        met.extend(links[scene])
      }

      done += 1
    }

    if furthest <= at + 1 { found.push(route[at]) }
    met.extend(links[route[at]])
  }

  found
}
