// Counts the testers who were offered, took, kept and took back each choice.
import ./names { Name }
import ./reports { Report }
import ./tree { Fate, Tree }

// A scene, and the name of one of its choices.
pub type ChoiceId = (Name, Name)

// What one tester did with a choice that they were offered. Several of these may be true, as when
// they took it, reloaded and took it again.
data Outcome { is_kept: Bool = false, is_undone: Bool = false, is_unsure: Bool = false }

// One tester's choices, over all of their playthroughs.
pub type Tester { offers: Map<ChoiceId, Outcome> = Map() }

pub fn Tester.new() -> Tester { Tester {} }

pub fn Tester.add_playthrough(edit self, tree: Tree) {
  for at, node in tree.nodes { @add_report(node.report, tree.fates[at]) }
}

fn Tester.add_report(edit self, report: Report, fate: Fate) {
  for choice in report.event.offered() {
    _ = @offers.get_or_insert((report.scene, choice), Outcome {})
  }

  :choice(taken, _) = report.event else return
  edit outcome = @offers.get_or_insert((report.scene, taken), Outcome {})
  match fate {
    :kept => outcome.is_kept = true
    :undone => outcome.is_undone = true
    :unsure => outcome.is_unsure = true
  }
}

// Each of these is a number of testers.
pub type Counts {
  pub readonly offered: Size = 0,
  pub readonly taken: Size = 0,
  pub readonly kept: Size = 0,
  pub readonly undone: Size = 0,
  pub readonly unsure: Size = 0,
}

fn Counts.with_tester(self, outcome: Outcome) -> Counts {
  Counts {
    offered: @offered + 1,
    taken: @taken + one_if(outcome.is_kept or outcome.is_undone or outcome.is_unsure),
    kept: @kept + one_if(outcome.is_kept),
    undone: @undone + one_if(outcome.is_undone),
    unsure: @unsure + one_if(outcome.is_unsure),
  }
}

fn one_if(condition: Bool) -> Size {
  if condition { 1 } else { 0 }
}

// The percentage who kept the choice, of those who were offered it, to the nearest whole number.
pub fn Counts.popularity(self) -> Int? {
  if @offered == 0 { return none }
  Int((200 * i128(@kept) + @offered) / (2 * @offered))
}

pub type Tally { counts: Map<ChoiceId, Counts> = Map() }

pub fn Tally.new() -> Tally { Tally {} }

pub fn Tally.counts_of(self, choice: ChoiceId) -> Counts { @counts.get(choice) else Counts {} }

pub fn Tally.add(edit self, tester: Tester) {
  for choice, outcome in tester.offers { @counts[choice] = @counts_of(choice).with_tester(outcome) }
}
