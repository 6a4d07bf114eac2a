// Counts the testers who reached each scene, on any branch, for SCENES and UNREACHED.
import ./gaps { Links }
import ./names { Name }
import ./playthroughs { tree_of }
import ./reports { Number, PlaythroughId }
import ./state { State }
import ./steps { Step }
import ./story { Story }
import ./tree { Tree }

pub data Row { scene: Name, counts: Counts }

// Returns every scene, in the story's order.
pub fn rows(state: State, story_name: Name, story: Story) -> List<Row> {
  // A tester counts as reporting a scene just when one of their saved reports names it.
  claim every row in result {
    row.counts.reported == state.playthroughs_by_tester(story_name)
      .values()
      .count(ids => has_reported(state, ids, row.scene))
  }

  tally = tally_of(state, story, story.links(), state.playthroughs_by_tester(story_name).values())
  story.scenes.map((scene, _) => Row { scene, counts: tally.counts_of(scene) })
}

fn tally_of(state: State, story: Story, links: Links, testers: [List<PlaythroughId>]) -> Tally {
  proved require story.has_links(links)
  claim every scene: Name {
    result.counts_of(scene).reported == testers.count(ids => has_reported(state, ids, scene))
  }

  var tally = Tally()
  for ids in testers { tally.add(tester_of(state, story, links, ids)) }

  tally
}

fn tester_of(state: State, story: Story, links: Links, ids: [PlaythroughId]) -> Tester {
  proved require story.has_links(links)
  claim every scene: Name {
    result.reported.has(scene) == has_reported(state, ids, scene)
  }

  var tester = Tester()
  for at, id in ids {
    invariant every scene: Name {
      tester.reported.has(scene) == has_reported(state, ids[..at], scene)
    }

    tester.add_playthrough(story, links, tree_of(state, id))
  }

  tester
}

spec fn has_reported(state: State, ids: [PlaythroughId], scene: Name) -> Bool {
  any id in ids {
    any number: Number {
      state.report_at(id, number) is some(report) and report.scene == scene
    }
  }
}

// ## One tester

// The scenes that one tester reached, over all of their playthroughs.
type Tester { reported: Set<Name> = Set(), inferred: Set<Name> = Set() }

fn Tester.new() -> Tester { Tester {} }

fn Tester.add_playthrough(edit self, story: Story, links: Links, tree: Tree) {
  proved require story.has_links(links)
  claim every scene: Name {
    @reported.has(scene)
      == ((old @reported).has(scene) or any node in tree.nodes { node.report.scene == scene })
  }

  for (_, step) in steps.of(story, links, tree) { @add(step) }
}

fn Tester.add(edit self, step: Step) {
  // An inferred scene never passes for one that was reported.
  claim every scene: Name {
    @reported.has(scene)
        == ((old @reported).has(scene) or (step is :known(node) and node.report.scene == scene))
      and @inferred.has(scene) == ((old @inferred).has(scene) or step == :inferred(scene))
  }

  match step {
    :known(node) => _ = @reported.add(node.report.scene)
    :inferred(scene) => _ = @inferred.add(scene)
    :lost(_) | :jump | :unknown => {}
  }
}

// ## All testers

// These are numbers of testers. One counts as `inferred` only if none of their reports names the
// scene.
pub data Counts { reported: Size = 0, inferred: Size = 0 }

pub fn Counts.is_reached(self) -> Bool { @reported > 0 or @inferred > 0 }

type Tally { counts: Map<Name, Counts> = Map() }

fn Tally.new() -> Tally { Tally {} }

fn Tally.counts_of(self, scene: Name) -> Counts { @counts.get(scene) else Counts {} }

fn Tally.add(edit self, tester: Tester) {
  claim every scene: Name {
    adds_tester(
      (old self).counts_of(scene),
      @counts_of(scene),
      tester.reported.has(scene),
      tester.inferred.has(scene),
    )
  }

  for scene in tester.reported {
    invariant every each: Name {
      spec is_done = tester.reported.has(each) and not _rest.has(each)
      adds_tester((old self).counts_of(each), @counts_of(each), is_done, false)
    }

    @counts.get_or_insert(scene, Counts {}).reported += 1
  }

  only_inferred = tester.inferred.difference(tester.reported)
  for scene in only_inferred {
    invariant every each: Name {
      spec is_done = tester.inferred.has(each) and not _rest.has(each)
      adds_tester((old self).counts_of(each), @counts_of(each), tester.reported.has(each), is_done)
    }

    @counts.get_or_insert(scene, Counts {}).inferred += 1
  }
}

// A tester counts once for a scene that they reached, and leaves any other as it was.
spec fn adds_tester(before: Counts, after: Counts, is_reported: Bool, is_inferred: Bool) -> Bool {
  after.reported == before.reported + (if is_reported { 1 } else { 0 })
    and after.inferred == before.inferred + (if is_inferred and not is_reported { 1 } else { 0 })
}
