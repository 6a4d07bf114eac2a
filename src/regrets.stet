// Counts the testers who have each verdict and what they took instead, for REGRETS.
import ./choices { ChoiceId }
import ./gaps { Links }
import ./names { Name }
import ./playthroughs { tree_of }
import ./popularity { took }
import ./reports { PlaythroughId }
import ./state { State }
import ./story { Scene, Story }
import ./tree { Tree }
import ./verdicts { Verdict }

// These are numbers of testers. `instead` has the choices that replaced this one.
pub data Row {
  scene: Name,
  choice: Name,
  taken: Size,
  changed: Size,
  repeated: Size,
  swept: Size,
  open: Size,
  unclear: Size,
  instead: List<(Name, Size)>,
}

// Returns the choices that some tester changed, with the most often changed first.
pub fn rows(state: State, story_name: Name, story: Story) -> List<Row> {
  tally = tally_of(state, story, story.links(), state.playthroughs_by_tester(story_name).values())
  var found = List<Row>()
  for name, scene in story.scenes {
    for choice, _ in scene.choices {
      counts = tally.counts_of((name, choice))
      if counts.of(:changed) == 0 { continue }
      found.push(Row {
        scene: name,
        choice,
        taken: counts.of(:taken),
        changed: counts.of(:changed),
        repeated: counts.of(:repeated),
        swept: counts.of(:swept),
        open: counts.of(:open),
        unclear: counts.of(:unclear),
        instead: counts.replacements_in(scene),
      })
    }
  }

  found.sort_by_int(row => -row.changed)
  found
}

fn tally_of(state: State, story: Story, links: Links, testers: [List<PlaythroughId>]) -> Tally {
  proved require story.has_links(links)

  // Each tester is given as their playthroughs, and counts once if any of those qualifies.
  claim every choice: ChoiceId {
    every mark: Mark {
      result.counts_of(choice).of(mark)
        == testers.count(ids => earned(state, story, links, ids, choice, mark))
    }
  }

  // `taken` is as in CHOICES.
  claim every choice: ChoiceId {
    result.counts_of(choice).of(:taken) == testers.count(ids => ever_took(state, ids, choice))
  }

  var tally = Tally()
  for at, ids in testers {
    invariant every choice: ChoiceId {
      every mark: Mark {
        tally.counts_of(choice).of(mark)
          == testers[..at].count(each => earned(state, story, links, each, choice, mark))
      }
    }

    invariant every choice: ChoiceId {
      tally.counts_of(choice).of(:taken)
        == testers[..at].count(each => ever_took(state, each, choice))
    }

    tally.add(tester_of(state, story, links, ids))
  }

  tally
}

fn tester_of(state: State, story: Story, links: Links, ids: [PlaythroughId]) -> Tester {
  proved require story.has_links(links)
  claim every choice: ChoiceId {
    every mark: Mark {
      result.has_mark(choice, mark) == earned(state, story, links, ids, choice, mark)
    }
  }

  claim every choice: ChoiceId {
    result.has_mark(choice, :taken) == ever_took(state, ids, choice)
  }

  var tester = Tester()
  for id in ids {
    grown = tree_of(state, id)
    tester.add_playthrough(grown, verdicts.of(story, links, grown))
  }

  tester
}

spec fn earned(
  state: State,
  story: Story,
  links: Links,
  ids: [PlaythroughId],
  choice: ChoiceId,
  mark: Mark,
) -> Bool {
  story.has_links(links) and any id in ids {
    tree_of(state, id) returns _
      and verdicts.of(story, links, tree_of(state, id)) returns _
      and shows_mark(
        tree_of(state, id),
        verdicts.of(story, links, tree_of(state, id)),
        choice,
        mark,
      )
  }
}

spec fn ever_took(state: State, ids: [PlaythroughId], choice: ChoiceId) -> Bool {
  took(state, ids, choice, :kept)
    or took(state, ids, choice, :undone)
    or took(state, ids, choice, :unsure)
}

// ## One tester

// Something that testers are counted for, about one choice.
type Mark = taken | changed | repeated | swept | open | unclear | instead(choice: Name)

// Whether a choice report with that verdict, or with none, earns its tester the mark.
spec fn earns(verdict: Verdict?, mark: Mark) -> Bool {
  match mark {
    :taken => true
    :changed => verdict is some(:changed(_))
    :repeated => verdict is some(:repeated(_))
    :swept => verdict is some(:swept)
    :open => verdict is some(:open)
    :unclear => verdict is some(:unclear)
    :instead(choice) => verdict is some(:changed(counterpart)) and counterpart.choice == choice
  }
}

// `found` has the verdicts of the tree's first nodes, or of all of them.
spec fn shows_mark(tree: Tree, found: [Verdict?], choice: ChoiceId, mark: Mark) -> Bool {
  any at in 0..min(tree.nodes.size, found.size) {
    choices.shows_taking(tree.nodes[at].report, choice) and earns(found[at], mark)
  }
}

// One tester's marks, over all of their playthroughs.
type Tester { marks: Map<ChoiceId, Set<Mark>> = Map() }

fn Tester.new() -> Tester { Tester {} }

spec fn Tester.has_mark(self, choice: ChoiceId, mark: Mark) -> Bool {
  @marks.get(choice) is some(marks) and marks.has(mark)
}

// `found` has each node's verdict.
fn Tester.add_playthrough(edit self, tree: Tree, found: [Verdict?]) {
  require found.size == tree.nodes.size
  claim every choice: ChoiceId {
    every mark: Mark {
      @has_mark(choice, mark)
        == ((old self).has_mark(choice, mark) or shows_mark(tree, found, choice, mark))
    }
  }

  for at, node in tree.nodes {
    invariant every choice: ChoiceId {
      every mark: Mark {
        @has_mark(choice, mark)
          == ((old self).has_mark(choice, mark) or shows_mark(tree, found[..at], choice, mark))
      }
    }

    if choices.taken_in(node.report) is some(choice) {
      add_marks(edit @marks.get_or_insert(choice, Set()), found[at])
    }
  }
}

fn add_marks(edit marks: Set<Mark>, verdict: Verdict?) {
  claim every mark: Mark {
    marks.has(mark) == ((old marks).has(mark) or earns(verdict, mark))
  }

  marks.add(:taken)
  match verdict {
    none => {}
    some(:changed(counterpart)) => marks.extend([:changed, :instead(counterpart.choice)])
    some(:repeated(_)) => _ = marks.add(:repeated)
    some(:swept) => _ = marks.add(:swept)
    some(:open) => _ = marks.add(:open)
    some(:unclear) => _ = marks.add(:unclear)
  }
}

// ## All testers

// For one choice, how many testers have each mark.
type Counts { testers: Map<Mark, Size> = Map() }

fn Counts.of(self, mark: Mark) -> Size { @testers.get(mark) else 0 }

fn Counts.add(edit self, marks: Set<Mark>) {
  claim every mark: Mark {
    @of(mark) == (old self).of(mark) + if marks.has(mark) { 1 } else { 0 }
  }

  for mark in marks { @testers.get_or_insert(mark, 0) += 1 }
}

// The most often taken comes first, and ties are in the story's order.
fn Counts.replacements_in(self, scene: Scene) -> List<(Name, Size)> {
  scene.choices
    .filter_map((other, _) => (copy other, try @testers.get(:instead(other))))
    .sorted_by(((_, count)) => -count)
}

type Tally { counts: Map<ChoiceId, Counts> = Map() }

fn Tally.new() -> Tally { Tally {} }

const nobody: Counts = Counts {}

fn Tally.counts_of(self, choice: ChoiceId) -> read Counts { @counts.get(choice) else nobody }

fn Tally.add(edit self, tester: Tester) {
  // A tester counts once for each mark that they have, and not at all for the others.
  claim every choice: ChoiceId {
    every mark: Mark {
      @counts_of(choice).of(mark)
        == (old self).counts_of(choice).of(mark) + if tester.has_mark(choice, mark) { 1 } else { 0 }
    }
  }

  for choice, marks in tester.marks {
    invariant every each: ChoiceId {
      every mark: Mark {
        spec is_done = tester.has_mark(each, mark) and not _rest.has(each)
        @counts_of(each).of(mark)
          == (old self).counts_of(each).of(mark) + if is_done { 1 } else { 0 }
      }
    }

    @counts.get_or_insert(choice, Counts {}).add(marks)
  }
}
