// 0 leads by 1 or 2 to 3, and then to 4 and 5. From 4 there's a way back to 0. Nothing leads to 6.
const sample: Links = [[1, 2], [3], [3], [4], [5, 0], [], [5]]

test "a gap is filled with the scenes that can't be avoided" {
  expect fill(sample, [:inside(0)], :before(5), 9) == [3, 4]
  expect fill(sample, [:inside(0)], :before(3), 9) == []
}

test "a choice settles the scene after it, and a save the scene that it's in" {
  expect fill(sample, [:before(2)], :before(4), 9) == [2, 3]
  expect fill(sample, [:inside(0)], :inside(4), 9) == [3, 4]
}

test "entering a scene again takes a loop, but staying in it doesn't" {
  expect fill(sample, [:inside(3)], :before(3), 9) == [4, 0]
  expect fill(sample, [:inside(3)], :inside(3), 9) == []
}

test "nothing is inferred if the tester can't have followed the story" {
  expect fill(sample, [:inside(0)], :before(6), 9) is none
  expect fill(sample, [:inside(0)], :before(5), 3) == [3, 4]
  expect fill(sample, [:inside(0)], :before(5), 2) is none
}

test "with several starts, a scene is inferred only if it can't be avoided from any" {
  expect fill(sample, [:before(0), :inside(1)], :inside(5), 9) == [3, 4, 5]
  expect fill(sample, [:before(0), :inside(6)], :inside(5), 9) == [5]
  expect fill(sample, [:before(0), :inside(5)], :inside(5), 9) == []
}

test "a detour counts even when it's too long for the gap" {
  expect fill([[1, 2], [4], [3], [4], []], [:inside(0)], :before(4), 1) == []
}

// The model lists every route that enters no scene twice, as the scenes that it enters.
fn routes_between(links: Links, from: Place, to: Place, entered: [SceneId]) -> List<List<SceneId>> {
  if from == to { return [copy entered] }
  match from {
    :before(scene) if entered.has(scene) => []
    :before(scene) => routes_between(links, :inside(scene), to, entered + [scene])
    :inside(scene) =>
      links[scene].flat_map(next => routes_between(links, :before(next), to, entered))
  }
}

fn model_fill(links: Links, from: Place, to: Place, lost: Int) -> List<SceneId>? {
  routes = routes_between(links, from, to, [])
  short = try routes.first_where(route => route.size <= lost)
  short.filter(scene => routes.all(route => route.has(scene)))
}

type SmallId = Int where 0 <= it < 7

test "every gap in a small story is filled as the model does" (
  edges: [(SmallId, SmallId)],
  lost: SmallId,
) {
  var links: Links = List.filled(7, List<SceneId>())
  for (from, to) in edges.first_items(14) { links[from].push(to) }

  places = List.filled_by(14, i => if i < 7 { Place.before(i) } else { Place.inside(i - 7) })
  for from in places {
    for to in places {
      expect fill(links, [from], to, lost) == model_fill(links, from, to, lost)
    }
  }
}
