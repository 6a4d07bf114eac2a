// Counts the testers who reached each scene, on any branch.
import ./gaps { Links }
import ./names { Name }
import ./steps { Step }
import ./story { Story }
import ./tree { Tree }

// The scenes that one tester reached, over all of their playthroughs.
pub type Visits { pub readonly reported: Set<Name> = Set(), inferred: Set<Name> = Set() }

pub fn Visits.new() -> Visits { Visits {} }

pub fn Visits.add_playthrough(edit self, story: Story, links: Links, tree: Tree) {
  proved require story.has_links(links)
  claim every scene: Name {
    @reported.has(scene)
      == ((old @reported).has(scene) or any node in tree.nodes { node.report.scene == scene })
  }

  for (_, step) in steps.of(story, links, tree) { @add(step) }
}

fn Visits.add(edit self, step: Step) {
  // An inferred scene never passes for one that was reported.
  claim every scene: Name {
    @reported.has(scene)
        == ((old @reported).has(scene) or (step is :known(node) and node.report.scene == scene))
      and @inferred.has(scene) == ((old @inferred).has(scene) or step == :inferred(scene))
  }

  match step {
    :known(node) => _ = @reported.add(node.report.scene)
    :inferred(scene) => _ = @inferred.add(scene)
    :lost(_) | :jump | :unknown => {}
  }
}

// These are numbers of testers. One counts as `inferred` only if none of their reports names the
// scene.
pub data Reach { reported: Int = 0, inferred: Int = 0 }

pub type Coverage { scenes: Map<Name, Reach> = Map() }

pub fn Coverage.new() -> Coverage { Coverage {} }

pub fn Coverage.add(edit self, tester: Visits) {
  claim every scene: Name {
    adds_tester(
      (old self).reach_of(scene),
      @reach_of(scene),
      tester.reported.has(scene),
      tester.inferred.has(scene),
    )
  }

  for scene in tester.reported {
    invariant every each: Name {
      spec is_done = tester.reported.has(each) and not _rest.has(each)
      adds_tester((old self).reach_of(each), @reach_of(each), is_done, false)
    }

    @scenes.get_or_insert(scene, Reach {}).reported += 1
  }

  only_inferred = tester.inferred.difference(tester.reported)
  for scene in only_inferred {
    invariant every each: Name {
      spec is_done = tester.inferred.has(each) and not _rest.has(each)
      adds_tester((old self).reach_of(each), @reach_of(each), tester.reported.has(each), is_done)
    }

    @scenes.get_or_insert(scene, Reach {}).inferred += 1
  }
}

// A tester counts once for a scene that they reached, and leaves any other as it was.
spec fn adds_tester(before: Reach?, after: Reach?, is_reported: Bool, is_inferred: Bool) -> Bool {
  if not is_reported and not is_inferred { return after == before }
  was = before else Reach {}
  after is some(now)
    and now.reported == was.reported + (if is_reported { 1 } else { 0 })
    and now.inferred == was.inferred + (if is_reported { 0 } else { 1 })
}

// This is none if nobody reached the scene.
pub fn Coverage.reach_of(self, scene: Name) -> Reach? { @scenes.get(scene) }
