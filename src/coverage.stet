// Counts the testers who reached each scene, on any branch.
import ./names { Name }
import ./steps { Step }

// The scenes that one tester reached, over all of their playthroughs.
pub type Visits { reported: Set<Name> = Set(), inferred: Set<Name> = Set() }

pub fn Visits.new() -> Visits { Visits {} }

pub fn Visits.add(edit self, step: Step) {
  match step {
    :known(node) => _ = @reported.add(node.report.scene)
    :inferred(scene) => _ = @inferred.add(scene)
    :lost(_) | :jump | :unknown => {}
  }
}

// These are numbers of testers. One counts as `inferred` only if none of their reports names the
// scene.
pub data Reach { reported: Int = 0, inferred: Int = 0 }

pub type Coverage { scenes: Map<Name, Reach> = Map() }

pub fn Coverage.new() -> Coverage { Coverage {} }

pub fn Coverage.add(edit self, tester: Visits) {
  for scene in tester.reported { @scenes.get_or_insert(scene, Reach {}).reported += 1 }

  for scene in tester.inferred.difference(tester.reported) {
    @scenes.get_or_insert(scene, Reach {}).inferred += 1
  }
}

// This is none if nobody reached the scene.
pub fn Coverage.reach_of(self, scene: Name) -> Reach? { @scenes.get(scene) }
