// Counts the testers who were offered, took, kept and took back each choice, for CHOICES and
// UNDONE. coverage.stet and regrets.stet count in the same way: a Tester sums up one person's
// playthroughs, and a Tally adds each Tester once.
import ./choices { ChoiceId, has_taking, shows_offer, shows_taking }
import ./names { Name }
import ./playthroughs { tree_of }
import ./reports { Number, PlaythroughId, Report }
import ./state { State }
import ./story { Story }
import ./tree { Fate, Tree }

pub data Row { scene: Name, choice: Name, counts: Counts }

// Returns every choice, in the story's order.
pub fn rows(state: State, story_name: Name, story: Story) -> List<Row> {
  claim every row in result {
    counts_testers(
      state,
      state.playthroughs_by_tester(story_name).values(),
      (row.scene, row.choice),
      row.counts,
    )
  }

  tally = tally_of(state, state.playthroughs_by_tester(story_name).values())
  var found = List<Row>()
  for name, scene in story.scenes {
    for choice, _ in scene.choices {
      found.push(Row { scene: name, choice, counts: tally.counts_of((name, choice)) })
    }
  }

  found
}

fn tally_of(state: State, testers: [List<PlaythroughId>]) -> Tally {
  claim every choice: ChoiceId {
    counts_testers(state, testers, choice, result.counts_of(choice))
  }

  var tally = Tally()
  for at, ids in testers {
    invariant every choice: ChoiceId {
      counts_testers(state, testers[..at], choice, tally.counts_of(choice))
    }

    tester = tester_of(state, ids)
    prove every choice: ChoiceId {
      every fate: Fate {
        testers[..at + 1].count(each => took(state, each, choice, fate))
          == testers[..at].count(each => took(state, each, choice, fate))
            + if tester.took(choice, fate) { 1 } else { 0 }
      }
    }

    tally.add(tester)
  }

  tally
}

fn tester_of(state: State, ids: [PlaythroughId]) -> Tester {
  claim every choice: ChoiceId {
    result.was_offered(choice) == was_offered(state, ids, choice)
  }

  claim every choice: ChoiceId {
    every fate: Fate { result.took(choice, fate) == took(state, ids, choice, fate) }
  }

  var tester = Tester()
  for id in ids { tester.add_playthrough(tree_of(state, id)) }

  tester
}

// Each tester is given as their playthroughs, and counts once if any of those qualifies.
spec fn counts_testers(
  state: State,
  testers: [List<PlaythroughId>],
  choice: ChoiceId,
  counts: Counts,
) -> Bool {
  counts.offered == testers.count(ids => was_offered(state, ids, choice))
    and counts.kept == testers.count(ids => took(state, ids, choice, :kept))
    and counts.undone == testers.count(ids => took(state, ids, choice, :undone))
    and counts.unsure == testers.count(ids => took(state, ids, choice, :unsure))
    and counts.taken == testers.count(ids => {
      took(state, ids, choice, :kept)
        or took(state, ids, choice, :undone)
        or took(state, ids, choice, :unsure)
    })
}

spec fn was_offered(state: State, ids: [PlaythroughId], choice: ChoiceId) -> Bool {
  any id in ids {
    any number: Number {
      state.report_at(id, number) is some(report) and shows_offer(report, choice)
    }
  }
}

pub spec fn took(state: State, ids: [PlaythroughId], choice: ChoiceId, fate: Fate) -> Bool {
  any id in ids {
    tree_of(state, id) returns _ and has_taking(tree_of(state, id), choice, fate)
  }
}

// ## One tester

// What one tester did with a choice that they were offered. Several of these may be true, as when
// they took it, reloaded and took it again.
data Outcome { is_kept: Bool = false, is_undone: Bool = false, is_unsure: Bool = false }

// One tester's choices, over all of their playthroughs.
type Tester { offers: Map<ChoiceId, Outcome> = Map() }

spec fn Tester.was_offered(self, choice: ChoiceId) -> Bool { @offers.has(choice) }

spec fn Tester.took(self, choice: ChoiceId, fate: Fate) -> Bool {
  @offers.get(choice) is some(outcome) and match fate {
    :kept => outcome.is_kept
    :undone => outcome.is_undone
    :unsure => outcome.is_unsure
  }
}

fn Tester.new() -> Tester {
  claim result.offers.is_empty()

  Tester {}
}

fn Tester.add_playthrough(edit self, tree: Tree) {
  // A tester counts as offered a choice exactly when one of their reports says so.
  claim every choice: ChoiceId {
    @offers.has(choice)
      == ((old @offers).has(choice)
        or any at in 0..tree.nodes.size { shows_offer(tree.nodes[at].report, choice) })
  }

  // They count as kept, undone or unsure exactly when they took it in a report with that fate.
  claim every choice: ChoiceId {
    every fate: Fate {
      @took(choice, fate) == ((old self).took(choice, fate) or has_taking(tree, choice, fate))
    }
  }

  for at, node in tree.nodes {
    invariant every choice: ChoiceId {
      every fate: Fate {
        @took(choice, fate)
          == ((old self).took(choice, fate) or any done in 0..at {
            tree.fates[done] == fate and shows_taking(tree.nodes[done].report, choice)
          })
      }
    }

    @add_report(node.report, tree.fates[at])
  }
}

fn Tester.add_report(edit self, report: Report, fate: Fate) {
  claim every choice: ChoiceId {
    @offers.has(choice) == ((old @offers).has(choice) or shows_offer(report, choice))
  }

  claim every choice: ChoiceId {
    every each: Fate {
      @took(choice, each)
        == ((old self).took(choice, each) or (each == fate and shows_taking(report, choice)))
    }
  }

  @add_offers(report.scene, report.event.offered())
  :choice(taken, _) = report.event else return
  edit outcome = @offers.get_or_insert((report.scene, taken), Outcome {})
  match fate {
    :kept => outcome.is_kept = true
    :undone => outcome.is_undone = true
    :unsure => outcome.is_unsure = true
  }
}

fn Tester.add_offers(edit self, scene: Name, offered: [Name]) {
  claim every choice: ChoiceId {
    @offers.has(choice)
        == ((old @offers).has(choice) or (choice.0 == scene and offered.has(choice.1)))
      and every fate: Fate { @took(choice, fate) == (old self).took(choice, fate) }
  }

  for name in offered { _ = @offers.get_or_insert((scene, name), Outcome {}) }
}

// ## All testers

// Each of these is a number of testers.
pub type Counts {
  pub readonly offered: Size = 0,
  pub readonly taken: Size = 0,
  pub readonly kept: Size = 0,
  pub readonly undone: Size = 0,
  pub readonly unsure: Size = 0,
}
  claim @kept <= @taken <= @offered and @undone <= @taken and @unsure <= @taken

fn Counts.with_tester(self, outcome: Outcome) -> Counts {
  Counts {
    offered: @offered + 1,
    taken: @taken + one_if(outcome.is_kept or outcome.is_undone or outcome.is_unsure),
    kept: @kept + one_if(outcome.is_kept),
    undone: @undone + one_if(outcome.is_undone),
    unsure: @unsure + one_if(outcome.is_unsure),
  }
}

fn one_if(condition: Bool) -> Size {
  if condition { 1 } else { 0 }
}

// The percentage who kept the choice, of those who were offered it, to the nearest whole number.
pub fn Counts.popularity(self) -> Int? {
  claim (result is none) == (@offered == 0)
  claim if result is some(percent) {
    0 <= percent <= 100 and 2 * (percent * @offered - 100 * @kept).abs() <= @offered
  }

  if @offered == 0 { return none }
  percentage(@kept, @offered)
}

// This is rounded to the nearest whole number, and a half is rounded up.
pub fn percentage(part: Size, whole: Size) -> Int {
  require whole > 0

  Int((200 * i128(part) + whole) / (2 * whole))
}

type Tally { counts: Map<ChoiceId, Counts> = Map() }

fn Tally.new() -> Tally { Tally {} }

fn Tally.counts_of(self, choice: ChoiceId) -> Counts { @counts.get(choice) else Counts {} }

fn Tally.add(edit self, tester: Tester) {
  // A tester counts once for each choice that they were offered, and not at all for the others.
  claim every choice: ChoiceId {
    spec before = (old self).counts_of(choice)
    spec after = @counts_of(choice)
    spec kept = if tester.took(choice, :kept) { 1 } else { 0 }
    spec undone = if tester.took(choice, :undone) { 1 } else { 0 }
    spec unsure = if tester.took(choice, :unsure) { 1 } else { 0 }
    if tester.was_offered(choice) {
      after.offered == before.offered + 1
        and after.taken == before.taken + min(kept + undone + unsure, 1)
        and after.kept == before.kept + kept
        and after.undone == before.undone + undone
        and after.unsure == before.unsure + unsure
    } else {
      after == before
    }
  }

  for choice, outcome in tester.offers { @counts[choice] = @counts_of(choice).with_tester(outcome) }
}
