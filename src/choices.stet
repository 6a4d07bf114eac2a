// Counts the testers who were offered, took, kept and took back each choice.
import ./names { Name }
import ./reports { Report }
import ./tree { Fate, Tree }

// A scene, and the name of one of its choices.
pub type ChoiceId = (Name, Name)

// The choice that a report makes, if it makes one.
pub fn taken_in(report: Report) -> ChoiceId? {
  :choice(taken, _) = report.event else return none
  (report.scene, taken)
}

// What one tester did with a choice that they were offered. Several of these may be true, as when
// they took it, reloaded and took it again.
data Outcome { is_kept: Bool = false, is_undone: Bool = false, is_unsure: Bool = false }

// One tester's choices, over all of their playthroughs.
pub type Tester { offers: Map<ChoiceId, Outcome> = Map() }

pub spec fn Tester.was_offered(self, choice: ChoiceId) -> Bool { @offers.has(choice) }

pub spec fn Tester.took(self, choice: ChoiceId, fate: Fate) -> Bool {
  @offers.get(choice) is some(outcome) and match fate {
    :kept => outcome.is_kept
    :undone => outcome.is_undone
    :unsure => outcome.is_unsure
  }
}

pub spec fn shows_offer(report: Report, choice: ChoiceId) -> Bool {
  report.scene == choice.0 and match report.event {
    :scene(offered) => offered.has(choice.1)
    :choice(taken, others) => taken == choice.1 or others.has(choice.1)
    :save | :reload(_) => false
  }
}

pub spec fn shows_taking(report: Report, choice: ChoiceId) -> Bool {
  report.scene == choice.0 and report.event is :choice(taken, _) and taken == choice.1
}

pub spec fn has_taking(tree: Tree, choice: ChoiceId, fate: Fate) -> Bool {
  any at in 0..tree.nodes.size {
    tree.fates[at] == fate and shows_taking(tree.nodes[at].report, choice)
  }
}

pub fn Tester.new() -> Tester {
  claim result.offers.is_empty()

  Tester {}
}

pub fn Tester.add_playthrough(edit self, tree: Tree) {
  // A tester counts as offered a choice exactly when one of their reports says so.
  claim every choice: ChoiceId {
    @offers.has(choice)
      == ((old @offers).has(choice)
        or any at in 0..tree.nodes.size { shows_offer(tree.nodes[at].report, choice) })
  }

  // They count as kept, undone or unsure exactly when they took it in a report with that fate.
  claim every choice: ChoiceId {
    every fate: Fate {
      @took(choice, fate) == ((old self).took(choice, fate) or has_taking(tree, choice, fate))
    }
  }

  for at, node in tree.nodes {
    invariant every choice: ChoiceId {
      every fate: Fate {
        @took(choice, fate)
          == ((old self).took(choice, fate) or any done in 0..at {
            tree.fates[done] == fate and shows_taking(tree.nodes[done].report, choice)
          })
      }
    }

    @add_report(node.report, tree.fates[at])
  }
}

fn Tester.add_report(edit self, report: Report, fate: Fate) {
  claim every choice: ChoiceId {
    @offers.has(choice) == ((old @offers).has(choice) or shows_offer(report, choice))
  }

  claim every choice: ChoiceId {
    every each: Fate {
      @took(choice, each)
        == ((old self).took(choice, each) or (each == fate and shows_taking(report, choice)))
    }
  }

  @add_offers(report.scene, report.event.offered())
  :choice(taken, _) = report.event else return
  edit outcome = @offers.get_or_insert((report.scene, taken), Outcome {})
  match fate {
    :kept => outcome.is_kept = true
    :undone => outcome.is_undone = true
    :unsure => outcome.is_unsure = true
  }
}

fn Tester.add_offers(edit self, scene: Name, offered: [Name]) {
  claim every choice: ChoiceId {
    @offers.has(choice)
        == ((old @offers).has(choice) or (choice.0 == scene and offered.has(choice.1)))
      and every fate: Fate { @took(choice, fate) == (old self).took(choice, fate) }
  }

  for name in offered { _ = @offers.get_or_insert((scene, name), Outcome {}) }
}

// Each of these is a number of testers.
pub type Counts {
  pub readonly offered: Size = 0,
  pub readonly taken: Size = 0,
  pub readonly kept: Size = 0,
  pub readonly undone: Size = 0,
  pub readonly unsure: Size = 0,
}
  claim @kept <= @taken <= @offered and @undone <= @taken and @unsure <= @taken

fn Counts.with_tester(self, outcome: Outcome) -> Counts {
  Counts {
    offered: @offered + 1,
    taken: @taken + one_if(outcome.is_kept or outcome.is_undone or outcome.is_unsure),
    kept: @kept + one_if(outcome.is_kept),
    undone: @undone + one_if(outcome.is_undone),
    unsure: @unsure + one_if(outcome.is_unsure),
  }
}

fn one_if(condition: Bool) -> Size {
  if condition { 1 } else { 0 }
}

// The percentage who kept the choice, of those who were offered it, to the nearest whole number.
pub fn Counts.popularity(self) -> Int? {
  claim (result is none) == (@offered == 0)
  claim if result is some(percent) {
    0 <= percent <= 100 and 2 * (percent * @offered - 100 * @kept).abs() <= @offered
  }

  if @offered == 0 { return none }
  percentage(@kept, @offered)
}

// This is rounded to the nearest whole number, and a half is rounded up.
pub fn percentage(part: Size, whole: Size) -> Int {
  require whole > 0

  Int((200 * i128(part) + whole) / (2 * whole))
}

pub type Tally { counts: Map<ChoiceId, Counts> = Map() }

pub fn Tally.new() -> Tally { Tally {} }

pub fn Tally.counts_of(self, choice: ChoiceId) -> Counts { @counts.get(choice) else Counts {} }

pub fn Tally.add(edit self, tester: Tester) {
  // A tester counts once for each choice that they were offered, and not at all for the others.
  claim every choice: ChoiceId {
    spec before = (old self).counts_of(choice)
    spec after = @counts_of(choice)
    spec kept = if tester.took(choice, :kept) { 1 } else { 0 }
    spec undone = if tester.took(choice, :undone) { 1 } else { 0 }
    spec unsure = if tester.took(choice, :unsure) { 1 } else { 0 }
    if tester.was_offered(choice) {
      after.offered == before.offered + 1
        and after.taken == before.taken + min(kept + undone + unsure, 1)
        and after.kept == before.kept + kept
        and after.undone == before.undone + undone
        and after.unsure == before.unsure + unsure
    } else {
      after == before
    }
  }

  for choice, outcome in tester.offers { @counts[choice] = @counts_of(choice).with_tester(outcome) }
}
