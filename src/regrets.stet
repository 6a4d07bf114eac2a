// Counts the testers who have each verdict for each choice, and what they took instead.
import ./choices { ChoiceId }
import ./names { Name }
import ./tree { Tree }
import ./verdicts { Verdict }

// Something that testers are counted for, about one choice.
pub type Mark = taken | changed | repeated | swept | open | unclear | instead(choice: Name)

// One tester's marks, over all of their playthroughs.
pub type Marks = Map<ChoiceId, List<Mark>>

// `found` has each node's verdict.
pub fn add_playthrough(edit marks: Marks, tree: Tree, found: [Verdict?]) {
  for at, node in tree.nodes {
    choice = choices.taken_in(node.report) else continue
    edit known = marks.get_or_insert(choice, [])
    for mark in marks_of(found[at]) { known.push_unique(mark) }
  }
}

fn marks_of(verdict: Verdict?) -> List<Mark> {
  match verdict {
    none => [:taken]
    some(:changed(counterpart)) => [:taken, :changed, :instead(counterpart.choice)]
    some(:repeated(_)) => [:taken, :repeated]
    some(:swept) => [:taken, :swept]
    some(:open) => [:taken, :open]
    some(:unclear) => [:taken, :unclear]
  }
}

// For one choice, how many testers have each mark.
pub type Counts { pub readonly testers: Map<Mark, Size> = Map() }

pub fn Counts.of(self, mark: Mark) -> Size { @testers.get(mark) else 0 }

pub type Tally = Map<ChoiceId, Counts>

pub fn add_tester(edit tally: Tally, tester: Marks) {
  for choice, marks in tester {
    edit counts = tally.get_or_insert(choice, Counts {})
    for mark in marks { counts.testers.get_or_insert(mark, 0) += 1 }
  }
}
