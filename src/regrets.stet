// Counts the testers who have each verdict for each choice, and what they took instead.
import ./choices { ChoiceId }
import ./names { Name }
import ./tree { Tree }
import ./verdicts { Verdict }

// Something that testers are counted for, about one choice.
pub type Mark = taken | changed | repeated | swept | open | unclear | instead(choice: Name)

// Whether a choice report with that verdict, or with none, earns its tester the mark.
spec fn earns(verdict: Verdict?, mark: Mark) -> Bool {
  match mark {
    :taken => true
    :changed => verdict is some(:changed(_))
    :repeated => verdict is some(:repeated(_))
    :swept => verdict is some(:swept)
    :open => verdict is some(:open)
    :unclear => verdict is some(:unclear)
    :instead(choice) => verdict is some(:changed(counterpart)) and counterpart.choice == choice
  }
}

// `found` has the verdicts of the tree's first nodes, or of all of them.
pub spec fn shows_mark(tree: Tree, found: [Verdict?], choice: ChoiceId, mark: Mark) -> Bool {
  any at in 0..min(tree.nodes.size, found.size) {
    choices.shows_taking(tree.nodes[at].report, choice) and earns(found[at], mark)
  }
}

// One tester's marks, over all of their playthroughs.
pub type Marks = Map<ChoiceId, Set<Mark>>

pub spec fn has_mark(marks: Marks, choice: ChoiceId, mark: Mark) -> Bool {
  marks.get(choice) is some(earned) and earned.has(mark)
}

// `found` has each node's verdict.
pub fn add_playthrough(edit marks: Marks, tree: Tree, found: [Verdict?]) {
  require found.size == tree.nodes.size
  claim every choice: ChoiceId {
    every mark: Mark {
      has_mark(marks, choice, mark)
        == (has_mark(old marks, choice, mark) or shows_mark(tree, found, choice, mark))
    }
  }

  for at, node in tree.nodes {
    invariant every choice: ChoiceId {
      every mark: Mark {
        has_mark(marks, choice, mark)
          == (has_mark(old marks, choice, mark) or shows_mark(tree, found[..at], choice, mark))
      }
    }

    if choices.taken_in(node.report) is some(choice) {
      add_marks(edit marks.get_or_insert(choice, Set()), found[at])
    }
  }
}

fn add_marks(edit earned: Set<Mark>, verdict: Verdict?) {
  claim every mark: Mark {
    earned.has(mark) == ((old earned).has(mark) or earns(verdict, mark))
  }

  earned.add(:taken)
  match verdict {
    none => {}
    some(:changed(counterpart)) => earned.extend([:changed, :instead(counterpart.choice)])
    some(:repeated(_)) => _ = earned.add(:repeated)
    some(:swept) => _ = earned.add(:swept)
    some(:open) => _ = earned.add(:open)
    some(:unclear) => _ = earned.add(:unclear)
  }
}

// For one choice, how many testers have each mark.
pub type Counts { pub readonly testers: Map<Mark, Size> = Map() }

pub fn Counts.of(self, mark: Mark) -> Size { @testers.get(mark) else 0 }

fn Counts.add(edit self, earned: Set<Mark>) {
  claim every mark: Mark {
    @of(mark) == (old self).of(mark) + if earned.has(mark) { 1 } else { 0 }
  }

  for mark in earned { @testers.get_or_insert(mark, 0) += 1 }
}

pub type Tally = Map<ChoiceId, Counts>

pub spec fn count_in(tally: Tally, choice: ChoiceId, mark: Mark) -> Int {
  if tally.get(choice) is some(counts) { counts.of(mark) } else { 0 }
}

pub fn add_tester(edit tally: Tally, tester: Marks) {
  // A tester counts once for each mark that they have, and not at all for the others.
  claim every choice: ChoiceId {
    every mark: Mark {
      count_in(tally, choice, mark)
        == count_in(old tally, choice, mark) + if has_mark(tester, choice, mark) { 1 } else { 0 }
    }
  }

  for choice, earned in tester {
    invariant every each: ChoiceId {
      every mark: Mark {
        spec is_done = has_mark(tester, each, mark) and not _rest.has(each)
        count_in(tally, each, mark) == count_in(old tally, each, mark) + if is_done { 1 } else { 0 }
      }
    }

    tally.get_or_insert(choice, Counts {}).add(earned)
  }
}
