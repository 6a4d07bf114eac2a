// Answers writers' questions. Each answer is a list of lines.
import ./choices { ChoiceId }
import ./coverage { Coverage, Reach, Visits }
import ./gaps { Links }
import ./names { Name }
import ./paths
import ./playthroughs { tree_of }
import ./popularity
import ./regrets
import ./reports { Number, PlaythroughId }
import ./state { State }
import ./story { Story }
import ./verdicts
import ./wording

pub type Query =
  | stories
  | playthroughs(story: Name)
  | tree(PlaythroughId)
  | route(PlaythroughId)
  | path(PlaythroughId)
  | choices(story: Name)
  | undone(story: Name)
  | regrets(story: Name)
  | takebacks(story: Name, choice: ChoiceId)
  | scenes(story: Name)
  | unreached(story: Name)

pub type Refusal =
  | bad_arguments
  | bad_name
  | unknown_command
  | unknown_story
  | unknown_playthrough
  | unknown_choice

pub fn parse(line: Str) -> Query fails Refusal {
  all_words = line.words().list()
  command = all_words.first() else fail :unknown_command
  words = all_words[1..]
  match command {
    "STORIES" => if words.is_empty() { :stories } else { fail :bad_arguments }
    "PLAYTHROUGHS" => :playthroughs(parse_story(words))
    "TREE" => :tree(parse_playthrough(words))
    "ROUTE" => :route(parse_playthrough(words))
    "PATH" => :path(parse_playthrough(words))
    "CHOICES" => :choices(parse_story(words))
    "UNDONE" => :undone(parse_story(words))
    "REGRETS" => :regrets(parse_story(words))
    "TAKEBACKS" => parse_takebacks(words)
    "SCENES" => :scenes(parse_story(words))
    "UNREACHED" => :unreached(parse_story(words))
    else => fail :unknown_command
  }
}

fn parse_story(words: [Str]) -> Name fails Refusal {
  [name] = words else fail :bad_arguments
  parse_name(name)
}

fn parse_playthrough(words: [Str]) -> PlaythroughId fails Refusal {
  [story_name, tester, name] = words else fail :bad_arguments
  PlaythroughId {
    story: parse_name(story_name),
    tester: parse_name(tester),
    name: parse_name(name),
  }
}

fn parse_takebacks(words: [Str]) -> Query fails Refusal {
  [name, scene, choice] = words else fail :bad_arguments
  :takebacks(parse_name(name), (parse_name(scene), parse_name(choice)))
}

fn parse_name(word: Str) -> Name fails Refusal { names.parse(word) else fail :bad_name }

pub fn answer(state: State, query: Query) -> List<Text> fails Refusal {
  match query {
    :stories => list_stories(state)
    :playthroughs(name) => list_playthroughs(state, name)
    :tree(id) => wording.tree_lines(playthroughs.steps_of(state, story_with(state, id), id))
    :route(id) => wording.route_lines(playthroughs.steps_of(state, story_with(state, id), id))
    :path(id) => [paths.line(playthroughs.path_of(state, story_with(state, id), id))]
    :choices(name) => popularity.rows(state, name, find_story(state, name)).map(wording.choice_line)
    :undone(name) => popularity.rows(state, name, find_story(state, name))
      .filter(row => row.counts.undone > 0)
      .sorted_by(row => -row.counts.undone)
      .map(wording.choice_line)
    :regrets(name) => regrets.rows(state, name, find_story(state, name)).map(wording.regret_line)
    :takebacks(name, choice) => list_takebacks(state, name, choice)
    :scenes(name) => scene_rows(state, name).map(describe_scene)
    :unreached(name) =>
      scene_rows(state, name).filter(row => row.reach is none).map(row => "{row.scene}")
  }
}

fn find_story(state: State, name: Name) -> Frozen<Story> fails Refusal {
  state.stories.get(name) else fail :unknown_story
}

// Returns the story that a playthrough is of, if there's such a playthrough.
fn story_with(state: State, id: PlaythroughId) -> Frozen<Story> fails Refusal {
  story = find_story(state, id.story)
  if not state.has_playthrough(id) { fail :unknown_playthrough }
  story
}

// ## Listings

fn list_stories(state: State) -> List<Text> {
  state.stories.all()
    .to_list()
    .map(((name, story)) => { wording.story_line(name, story, state.report_count(name)) })
}

fn list_playthroughs(state: State, name: Name) -> List<Text> fails Refusal {
  _ = find_story(state, name)
  state.playthroughs_of(name).map(id => wording.playthrough_line(id, state.reports_of(id)))
}

fn list_takebacks(state: State, name: Name, choice: ChoiceId) -> List<Text> fails Refusal {
  story = find_story(state, name)
  scene = story.scenes.get(choice.0) else fail :unknown_choice
  if not scene.choices.has(choice.1) { fail :unknown_choice }

  links = story.links()
  var lines = List<Text>()
  for id in state.playthroughs_of(name) {
    grown = tree_of(state, id)
    for at, found in verdicts.of(story, links, grown) {
      node = grown.nodes[at]
      if found is some(verdict) and choices.taken_in(node.report) == choice {
        lines.push(wording.takeback_line(id, grown, node.number, verdict))
      }
    }
  }

  lines
}

// ## Scenes

data SceneRow { scene: Name, reach: Reach? }

// Returns every scene, in the story's order.
fn scene_rows(state: State, name: Name) -> List<SceneRow> fails Refusal {
  // A tester counts as reporting a scene just when one of their saved reports names it.
  claim if succeeds {
    every row in result {
      (row.reach?.reported else 0) == state.playthroughs_by_tester(name)
        .values()
        .count(ids => has_reported(state, ids, row.scene))
    }
  }

  story = find_story(state, name)
  links = story.links()
  testers = state.playthroughs_by_tester(name).values()
  var coverage = Coverage()
  for at, ids in testers {
    invariant every scene: Name {
      (coverage.reach_of(scene)?.reported else 0)
        == testers[..at].count(each => has_reported(state, each, scene))
    }

    coverage.add(visits_of(state, story, links, ids))
  }

  story.scenes.map((scene, _) => SceneRow { scene, reach: coverage.reach_of(scene) })
}

spec fn has_reported(state: State, ids: [PlaythroughId], scene: Name) -> Bool {
  any id in ids {
    any number: Number {
      state.report_at(id, number) is some(report) and report.scene == scene
    }
  }
}

fn visits_of(state: State, story: Story, links: Links, ids: [PlaythroughId]) -> Visits {
  proved require story.has_links(links)
  claim every scene: Name {
    result.reported.has(scene) == has_reported(state, ids, scene)
  }

  var visits = Visits()
  for at, id in ids {
    invariant every scene: Name {
      visits.reported.has(scene) == has_reported(state, ids[..at], scene)
    }

    visits.add_playthrough(story, links, tree_of(state, id))
  }

  visits
}

fn describe_scene(row: SceneRow) -> Text {
  reach = row.reach else Reach {}
  "{row.scene} reported={reach.reported} inferred={reach.inferred}"
}
