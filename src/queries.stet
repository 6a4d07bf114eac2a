// Answers writers' questions. Each answer is a list of lines.
import ./choices { ChoiceId }
import ./coverage { Coverage, Reach, Visits }
import ./gaps { Links }
import ./names { Name }
import ./paths
import ./playthroughs { tree_of }
import ./popularity { took }
import ./regrets { Mark, Marks }
import ./reports { Number, PlaythroughId }
import ./state { State }
import ./story { Scene, Story }
import ./tree { Tree }
import ./verdicts { Verdict }
import ./wording

pub type Query =
  | stories
  | playthroughs(story: Name)
  | tree(PlaythroughId)
  | route(PlaythroughId)
  | path(PlaythroughId)
  | choices(story: Name)
  | undone(story: Name)
  | regrets(story: Name)
  | takebacks(story: Name, choice: ChoiceId)
  | scenes(story: Name)
  | unreached(story: Name)

pub type Refusal =
  | bad_arguments
  | bad_name
  | unknown_command
  | unknown_story
  | unknown_playthrough
  | unknown_choice

pub fn parse(line: Str) -> Query fails Refusal {
  all_words = line.words().list()
  command = all_words.first() else fail :unknown_command
  words = all_words[1..]
  match command {
    "STORIES" => if words.is_empty() { :stories } else { fail :bad_arguments }
    "PLAYTHROUGHS" => :playthroughs(parse_story(words))
    "TREE" => :tree(parse_playthrough(words))
    "ROUTE" => :route(parse_playthrough(words))
    "PATH" => :path(parse_playthrough(words))
    "CHOICES" => :choices(parse_story(words))
    "UNDONE" => :undone(parse_story(words))
    "REGRETS" => :regrets(parse_story(words))
    "TAKEBACKS" => parse_takebacks(words)
    "SCENES" => :scenes(parse_story(words))
    "UNREACHED" => :unreached(parse_story(words))
    else => fail :unknown_command
  }
}

fn parse_story(words: [Str]) -> Name fails Refusal {
  [name] = words else fail :bad_arguments
  parse_name(name)
}

fn parse_playthrough(words: [Str]) -> PlaythroughId fails Refusal {
  [story_name, tester, name] = words else fail :bad_arguments
  PlaythroughId {
    story: parse_name(story_name),
    tester: parse_name(tester),
    name: parse_name(name),
  }
}

fn parse_takebacks(words: [Str]) -> Query fails Refusal {
  [name, scene, choice] = words else fail :bad_arguments
  :takebacks(parse_name(name), (parse_name(scene), parse_name(choice)))
}

fn parse_name(word: Str) -> Name fails Refusal { names.parse(word) else fail :bad_name }

pub fn answer(state: State, query: Query) -> List<Text> fails Refusal {
  match query {
    :stories => list_stories(state)
    :playthroughs(name) => list_playthroughs(state, name)
    :tree(id) => wording.tree_lines(playthroughs.steps_of(state, story_with(state, id), id))
    :route(id) => wording.route_lines(playthroughs.steps_of(state, story_with(state, id), id))
    :path(id) => [paths.line(playthroughs.path_of(state, story_with(state, id), id))]
    :choices(name) => popularity.rows(state, name, find_story(state, name)).map(wording.choice_line)
    :undone(name) => popularity.rows(state, name, find_story(state, name))
      .filter(row => row.counts.undone > 0)
      .sorted_by(row => -row.counts.undone)
      .map(wording.choice_line)
    :regrets(name) => list_regrets(state, name)
    :takebacks(name, choice) => list_takebacks(state, name, choice)
    :scenes(name) => scene_rows(state, name).map(describe_scene)
    :unreached(name) =>
      scene_rows(state, name).filter(row => row.reach is none).map(row => "{row.scene}")
  }
}

fn find_story(state: State, name: Name) -> Frozen<Story> fails Refusal {
  state.stories.get(name) else fail :unknown_story
}

// Returns the story that a playthrough is of, if there's such a playthrough.
fn story_with(state: State, id: PlaythroughId) -> Frozen<Story> fails Refusal {
  story = find_story(state, id.story)
  if not state.has_playthrough(id) { fail :unknown_playthrough }
  story
}

// ## What has been collected

fn list_stories(state: State) -> List<Text> {
  state.stories.all().to_list().map(((name, story)) => {
    "{name} scenes={story.scenes.size} reports={state.report_count(name)}"
  })
}

fn list_playthroughs(state: State, name: Name) -> List<Text> fails Refusal {
  _ = find_story(state, name)
  state.playthroughs_of(name).map(id => {
    reported = state.reports_of(id)
    (last_number, last) = reported.last() else panic("a playthrough is known by its reports")
    reloads = reported.count(((_, report)) => report.event is :reload(_))
    "{id.tester} {id.name} reports={reported.size} lost={last_number - reported.size} "
      + "reloads={reloads} last={last.scene}"
  })
}

// ## Choices that were taken back

fn list_regrets(state: State, name: Name) -> List<Text> fails Refusal {
  story = find_story(state, name)
  tally = regrets_of(state, story, story.links(), state.playthroughs_by_tester(name).values())
  var rows = List<(Size, Text)>()
  for scene, links in story.scenes {
    for choice, _ in links.choices {
      if tally.get((scene, choice)) is some(counts) and counts.of(:changed) > 0 {
        rows.push((counts.of(:changed), "{scene} {choice} {describe_regret(links, counts)}"))
      }
    }
  }

  rows.sort_by(((changed, _)) => -changed)
  rows.map(((_, line)) => copy line)
}

spec fn earned(
  state: State,
  story: Story,
  links: Links,
  ids: [PlaythroughId],
  choice: ChoiceId,
  mark: Mark,
) -> Bool {
  story.has_links(links) and any id in ids {
    tree_of(state, id) returns _
      and verdicts.of(story, links, tree_of(state, id)) returns _
      and regrets.shows_mark(
        tree_of(state, id),
        verdicts.of(story, links, tree_of(state, id)),
        choice,
        mark,
      )
  }
}

spec fn ever_took(state: State, ids: [PlaythroughId], choice: ChoiceId) -> Bool {
  took(state, ids, choice, :kept)
    or took(state, ids, choice, :undone)
    or took(state, ids, choice, :unsure)
}

fn regrets_of(
  state: State,
  story: Story,
  links: Links,
  testers: [List<PlaythroughId>],
) -> regrets.Tally {
  proved require story.has_links(links)

  // Each tester is given as their playthroughs, and counts once if any of those qualifies.
  claim every choice: ChoiceId {
    every mark: Mark {
      regrets.count_in(result, choice, mark)
        == testers.count(ids => earned(state, story, links, ids, choice, mark))
    }
  }

  // `taken` is as in CHOICES.
  claim every choice: ChoiceId {
    regrets.count_in(result, choice, :taken) == testers.count(ids => ever_took(state, ids, choice))
  }

  var tally: regrets.Tally = Map()
  for at, ids in testers {
    invariant every choice: ChoiceId {
      every mark: Mark {
        regrets.count_in(tally, choice, mark)
          == testers[..at].count(each => earned(state, story, links, each, choice, mark))
      }
    }

    invariant every choice: ChoiceId {
      regrets.count_in(tally, choice, :taken)
        == testers[..at].count(each => ever_took(state, each, choice))
    }

    regrets.add_tester(edit tally, marks_of(state, story, links, ids))
  }

  tally
}

fn marks_of(state: State, story: Story, links: Links, ids: [PlaythroughId]) -> Marks {
  proved require story.has_links(links)
  claim every choice: ChoiceId {
    every mark: Mark {
      regrets.has_mark(result, choice, mark) == earned(state, story, links, ids, choice, mark)
    }
  }

  claim every choice: ChoiceId {
    regrets.has_mark(result, choice, :taken) == ever_took(state, ids, choice)
  }

  var marks: Marks = Map()
  for id in ids {
    grown = tree_of(state, id)
    regrets.add_playthrough(edit marks, grown, verdicts.of(story, links, grown))
  }

  marks
}

fn describe_regret(scene: Scene, counts: regrets.Counts) -> Text {
  instead = scene.choices
    .filter_map((other, _) => (copy other, try counts.testers.get(:instead(other))))
    .sorted_by(((_, count)) => -count)
    .map(((other, count)) => "{other}:{count}")
  regret = popularity.percentage(counts.of(:changed), counts.of(:taken))
  "taken={counts.of(:taken)} changed={counts.of(:changed)} repeated={counts.of(:repeated)} "
    + "swept={counts.of(:swept)} open={counts.of(:open)} unclear={counts.of(:unclear)} "
    + "regret={regret}% instead={instead.join(",")}"
}

fn list_takebacks(state: State, name: Name, choice: ChoiceId) -> List<Text> fails Refusal {
  story = find_story(state, name)
  scene = story.scenes.get(choice.0) else fail :unknown_choice
  if not scene.choices.has(choice.1) { fail :unknown_choice }

  links = story.links()
  var lines = List<Text>()
  for id in state.playthroughs_of(name) {
    grown = tree_of(state, id)
    for at, found in verdicts.of(story, links, grown) {
      node = grown.nodes[at]
      if found is some(verdict) and choices.taken_in(node.report) == choice {
        lines.push("{id.tester} {id.name} {node.number} {describe_verdict(grown, verdict)}")
      }
    }
  }

  lines
}

fn describe_verdict(grown: Tree, verdict: Verdict) -> Text {
  match verdict {
    :changed(other) => "changed {grown.nodes[other.at].number} {other.choice}"
    :repeated(other) => "repeated {grown.nodes[other.at].number} {other.choice}"
    :swept => "swept"
    :open => "open"
    :unclear => "unclear"
  }
}

// ## Scenes

data SceneRow { scene: Name, reach: Reach? }

// Returns every scene, in the story's order.
fn scene_rows(state: State, name: Name) -> List<SceneRow> fails Refusal {
  // A tester counts as reporting a scene just when one of their saved reports names it.
  claim if succeeds {
    every row in result {
      (row.reach?.reported else 0) == state.playthroughs_by_tester(name)
        .values()
        .count(ids => has_reported(state, ids, row.scene))
    }
  }

  story = find_story(state, name)
  links = story.links()
  testers = state.playthroughs_by_tester(name).values()
  var coverage = Coverage()
  for at, ids in testers {
    invariant every scene: Name {
      (coverage.reach_of(scene)?.reported else 0)
        == testers[..at].count(each => has_reported(state, each, scene))
    }

    coverage.add(visits_of(state, story, links, ids))
  }

  story.scenes.map((scene, _) => SceneRow { scene, reach: coverage.reach_of(scene) })
}

spec fn has_reported(state: State, ids: [PlaythroughId], scene: Name) -> Bool {
  any id in ids {
    any number: Number {
      state.report_at(id, number) is some(report) and report.scene == scene
    }
  }
}

fn visits_of(state: State, story: Story, links: Links, ids: [PlaythroughId]) -> Visits {
  proved require story.has_links(links)
  claim every scene: Name {
    result.reported.has(scene) == has_reported(state, ids, scene)
  }

  var visits = Visits()
  for at, id in ids {
    invariant every scene: Name {
      visits.reported.has(scene) == has_reported(state, ids[..at], scene)
    }

    visits.add_playthrough(story, links, tree_of(state, id))
  }

  visits
}

fn describe_scene(row: SceneRow) -> Text {
  reach = row.reach else Reach {}
  "{row.scene} reported={reach.reported} inferred={reach.inferred}"
}
