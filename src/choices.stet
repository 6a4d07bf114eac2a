// Counts the testers who were offered, took, kept and took back each choice.
import ./names { Name }
import ./reports { Report }
import ./tree { Fate, Tree }

// A scene, and the name of one of its choices.
pub type ChoiceId = (Name, Name)

// What one tester did with a choice that they were offered. Several of these may be true, as when
// they took it, reloaded and took it again.
data Outcome { is_kept: Bool = false, is_undone: Bool = false, is_unsure: Bool = false }

// One tester's choices, over all of their playthroughs.
pub type Tester { offers: Map<ChoiceId, Outcome> = Map() }

spec fn Tester.has_kept(self, choice: ChoiceId) -> Bool {
  @offers.get(choice) is some(outcome) and outcome.is_kept
}

spec fn shows_offer(report: Report, choice: ChoiceId) -> Bool {
  report.scene == choice.0 and match report.event {
    :scene(offered) => offered.has(choice.1)
    :choice(taken, others) => taken == choice.1 or others.has(choice.1)
    :save | :reload(_) => false
  }
}

spec fn shows_taking(report: Report, choice: ChoiceId) -> Bool {
  report.scene == choice.0 and report.event is :choice(taken, _) and taken == choice.1
}

pub fn Tester.new() -> Tester {
  claim result.offers.is_empty()

  Tester {}
}

pub fn Tester.add_playthrough(edit self, tree: Tree) {
  // A tester counts as offered a choice exactly when one of their reports says so.
  claim every choice: ChoiceId {
    @offers.has(choice)
      == ((old @offers).has(choice)
        or any at in 0..tree.nodes.size { shows_offer(tree.nodes[at].report, choice) })
  }

  // They count as keeping it exactly when they took it on a final route.
  claim every choice: ChoiceId {
    @has_kept(choice)
      == ((old self).has_kept(choice) or any at in 0..tree.nodes.size {
        tree.fates[at] is :kept and shows_taking(tree.nodes[at].report, choice)
      })
  }

  for at, node in tree.nodes { @add_report(node.report, tree.fates[at]) }
}

fn Tester.add_report(edit self, report: Report, fate: Fate) {
  claim every choice: ChoiceId {
    @offers.has(choice) == ((old @offers).has(choice) or shows_offer(report, choice))
  }

  claim every choice: ChoiceId {
    @has_kept(choice)
      == ((old self).has_kept(choice) or (fate is :kept and shows_taking(report, choice)))
  }

  @add_offers(report.scene, report.event.offered())
  :choice(taken, _) = report.event else return
  edit outcome = @offers.get_or_insert((report.scene, taken), Outcome {})
  match fate {
    :kept => outcome.is_kept = true
    :undone => outcome.is_undone = true
    :unsure => outcome.is_unsure = true
  }
}

fn Tester.add_offers(edit self, scene: Name, offered: [Name]) {
  claim every choice: ChoiceId {
    @offers.has(choice)
        == ((old @offers).has(choice) or (choice.0 == scene and offered.has(choice.1)))
      and @has_kept(choice) == (old self).has_kept(choice)
  }

  for name in offered { _ = @offers.get_or_insert((scene, name), Outcome {}) }
}

// Each of these is a number of testers.
pub type Counts {
  pub readonly offered: Size = 0,
  pub readonly taken: Size = 0,
  pub readonly kept: Size = 0,
  pub readonly undone: Size = 0,
  pub readonly unsure: Size = 0,
}
  claim @kept <= @taken <= @offered and @undone <= @taken and @unsure <= @taken

fn Counts.with_tester(self, outcome: Outcome) -> Counts {
  Counts {
    offered: @offered + 1,
    taken: @taken + one_if(outcome.is_kept or outcome.is_undone or outcome.is_unsure),
    kept: @kept + one_if(outcome.is_kept),
    undone: @undone + one_if(outcome.is_undone),
    unsure: @unsure + one_if(outcome.is_unsure),
  }
}

fn one_if(condition: Bool) -> Size {
  if condition { 1 } else { 0 }
}

// The percentage who kept the choice, of those who were offered it, to the nearest whole number.
pub fn Counts.popularity(self) -> Int? {
  claim (result is none) == (@offered == 0)
  claim if result is some(percent) {
    0 <= percent <= 100 and 2 * (percent * @offered - 100 * @kept).abs() <= @offered
  }

  if @offered == 0 { return none }
  Int((200 * i128(@kept) + @offered) / (2 * @offered))
}

pub type Tally { counts: Map<ChoiceId, Counts> = Map() }

pub fn Tally.new() -> Tally { Tally {} }

pub fn Tally.counts_of(self, choice: ChoiceId) -> Counts { @counts.get(choice) else Counts {} }

pub fn Tally.add(edit self, tester: Tester) {
  // A tester counts once for each choice that they were offered, and not at all for the others.
  claim every choice: ChoiceId {
    spec before = (old self).counts_of(choice)
    spec after = @counts_of(choice)
    if tester.offers.has(choice) {
      after.offered == before.offered + 1
        and after.kept == before.kept + if tester.has_kept(choice) { 1 } else { 0 }
    } else {
      after == before
    }
  }

  for choice, outcome in tester.offers { @counts[choice] = @counts_of(choice).with_tester(outcome) }
}
