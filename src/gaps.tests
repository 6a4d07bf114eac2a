fn next_links(targets: [List<SceneId>]) -> Links {
  targets.map(each => each.map(to => Link { to }))
}

// 0 leads by 1 or 2 to 3, and then to 4 and 5. From 4 there's a way back to 0. Nothing leads to 6.
const sample: Links = next_links([[1, 2], [3], [3], [4], [5, 0], [], [5]])

test "a gap is filled with the scenes that can't be avoided" {
  expect fill(sample, [:inside(0)], :before(5), 9) == [3, 4]
  expect fill(sample, [:inside(0)], :before(3), 9) == []
}

test "a choice settles the scene after it, and a save the scene that it's in" {
  expect fill(sample, [:before(2)], :before(4), 9) == [2, 3]
  expect fill(sample, [:inside(0)], :inside(4), 9) == [3, 4]
}

test "entering a scene again takes a loop, but staying in it doesn't" {
  expect fill(sample, [:inside(3)], :before(3), 9) == [4, 0]
  expect fill(sample, [:inside(3)], :inside(3), 9) == []
}

test "nothing is inferred if the tester can't have followed the story" {
  expect fill(sample, [:inside(0)], :before(6), 9) is none
  expect fill(sample, [:inside(0)], :before(5), 3) == [3, 4]
  expect fill(sample, [:inside(0)], :before(5), 2) is none
}

test "with several starts, a scene is inferred only if it can't be avoided from any" {
  expect fill(sample, [:before(0), :inside(1)], :inside(5), 9) == [3, 4, 5]
  expect fill(sample, [:before(0), :inside(6)], :inside(5), 9) == [5]
  expect fill(sample, [:before(0), :inside(5)], :inside(5), 9) == []
}

test "a detour counts even when it's too long for the gap" {
  expect fill(next_links([[1, 2], [4], [3], [4], []]), [:inside(0)], :before(4), 1) == []
}

data Route { entered: List<SceneId> = [], choices: Int = 0 }

// The model lists every route that enters no scene twice.
fn routes_between(links: Links, from: Place, to: Place, route: Route) -> List<Route> {
  if from == to { return [copy route] }
  match from {
    :before(scene) if route.entered.has(scene) => []
    :before(scene) =>
      routes_between(links, :inside(scene), to, Route { ..route, entered: route.entered + [scene] })
    :inside(scene) => links[scene].flat_map(link => {
      choices = route.choices + (if link.is_choice { 1 } else { 0 })
      routes_between(links, :before(link.to), to, Route { ..route, choices })
    })
  }
}

fn model_fill(links: Links, from: Place, to: Place, lost: Int) -> List<SceneId>? {
  routes = routes_between(links, from, to, Route {})
  short = try routes.first_where(route => route.entered.size + route.choices <= lost)
  short.entered.filter(scene => routes.all(route => route.entered.has(scene)))
}

type SmallId = Int where 0 <= it < 7
type SmallCount = Int where 0 <= it <= 14

test "every gap in a small story is filled as the model does" (
  edges: [(SmallId, SmallId, Bool)],
  lost: SmallCount,
) {
  var links: Links = List.filled(7, List<Link>())
  for (from, to, is_choice) in edges.first_items(14) { links[from].push(Link { to, is_choice }) }

  places = List.filled_by(14, i => if i < 7 { Place.before(i) } else { Place.inside(i - 7) })
  for from in places {
    for to in places {
      expect fill(links, [from], to, lost) == model_fill(links, from, to, lost)
    }
  }
}
