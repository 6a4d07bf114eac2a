// Counts the testers who have each verdict for each choice, and what they took instead.
import ./choices { ChoiceId }
import ./names { Name }
import ./tree { Tree }
import ./verdicts { Verdict }

// Something that testers are counted for, about one choice.
pub type Mark = taken | changed | repeated | swept | open | unclear | instead(choice: Name)

// One tester's marks, over all of their playthroughs.
pub type Marks = Set<(ChoiceId, Mark)>

// `found` has each node's verdict.
pub fn add_playthrough(edit marks: Marks, tree: Tree, found: [Verdict?]) {
  for at, node in tree.nodes {
    choice = choices.taken_in(node.report) else continue
    for mark in marks_of(found[at]) { marks.add((choice, mark)) }
  }
}

fn marks_of(verdict: Verdict?) -> List<Mark> {
  match verdict {
    none => [:taken]
    some(:changed(counterpart)) => [:taken, :changed, :instead(counterpart.choice)]
    some(:repeated(_)) => [:taken, :repeated]
    some(:swept) => [:taken, :swept]
    some(:open) => [:taken, :open]
    some(:unclear) => [:taken, :unclear]
  }
}

pub type Tally { testers: Map<(ChoiceId, Mark), Int> = Map() }

pub fn Tally.new() -> Tally { Tally {} }

pub fn Tally.count(self, choice: ChoiceId, mark: Mark) -> Int {
  @testers.get((choice, mark)) else 0
}

pub fn Tally.add(edit self, tester: Marks) {
  for key in tester { @testers.increment(key) }
}
