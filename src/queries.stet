// Parses writers' questions, and either refuses each or answers it with a list of lines.
import ./choices { ChoiceId }
import ./coverage
import ./names { Name }
import ./paths
import ./playthroughs { tree_of }
import ./popularity
import ./regrets
import ./reports { PlaythroughId }
import ./state { State }
import ./story { Story }
import ./verdicts
import ./wording

pub type Query =
  | stories
  | playthroughs(story: Name)
  | tree(PlaythroughId)
  | route(PlaythroughId)
  | path(PlaythroughId)
  | choices(story: Name)
  | undone(story: Name)
  | regrets(story: Name)
  | takebacks(story: Name, choice: ChoiceId)
  | scenes(story: Name)
  | unreached(story: Name)

pub type Refusal =
  | bad_arguments
  | bad_name
  | unknown_command
  | unknown_story
  | unknown_playthrough
  | unknown_choice

pub fn parse(line: Str) -> Query fails Refusal {
  all_words = line.words().list()
  command = all_words.first() else fail :unknown_command
  words = all_words[1..]
  match command {
    "STORIES" => if words.is_empty() { :stories } else { fail :bad_arguments }
    "PLAYTHROUGHS" => :playthroughs(parse_story(words))
    "TREE" => :tree(parse_playthrough(words))
    "ROUTE" => :route(parse_playthrough(words))
    "PATH" => :path(parse_playthrough(words))
    "CHOICES" => :choices(parse_story(words))
    "UNDONE" => :undone(parse_story(words))
    "REGRETS" => :regrets(parse_story(words))
    "TAKEBACKS" => parse_takebacks(words)
    "SCENES" => :scenes(parse_story(words))
    "UNREACHED" => :unreached(parse_story(words))
    else => fail :unknown_command
  }
}

fn parse_story(words: [Str]) -> Name fails Refusal {
  [name] = words else fail :bad_arguments
  parse_name(name)
}

fn parse_playthrough(words: [Str]) -> PlaythroughId fails Refusal {
  [story_name, tester, name] = words else fail :bad_arguments
  PlaythroughId {
    story: parse_name(story_name),
    tester: parse_name(tester),
    name: parse_name(name),
  }
}

fn parse_takebacks(words: [Str]) -> Query fails Refusal {
  [name, scene, choice] = words else fail :bad_arguments
  :takebacks(parse_name(name), (parse_name(scene), parse_name(choice)))
}

fn parse_name(word: Str) -> Name fails Refusal { names.parse(word) else fail :bad_name }

pub fn answer(state: State, query: Query) -> List<Text> fails Refusal {
  match query {
    :stories => list_stories(state)
    :playthroughs(name) => list_playthroughs(state, name)
    :tree(id) => wording.tree_lines(playthroughs.steps_of(state, story_with(state, id), id))
    :route(id) => wording.route_lines(playthroughs.steps_of(state, story_with(state, id), id))
    :path(id) => [paths.line(playthroughs.path_of(state, story_with(state, id), id))]
    :choices(name) => popularity.rows(state, name, find_story(state, name)).map(wording.choice_line)
    :undone(name) => popularity.rows(state, name, find_story(state, name))
      .filter(row => row.counts.undone > 0)
      .sorted_by(row => -row.counts.undone)
      .map(wording.choice_line)
    :regrets(name) => regrets.rows(state, name, find_story(state, name)).map(wording.regret_line)
    :takebacks(name, choice) => list_takebacks(state, name, choice)
    :scenes(name) => coverage.rows(state, name, find_story(state, name)).map(wording.scene_line)
    :unreached(name) => coverage.rows(state, name, find_story(state, name))
      .filter(row => not row.counts.is_reached())
      .map(row => "{row.scene}")
  }
}

fn find_story(state: State, name: Name) -> Frozen<Story> fails Refusal {
  state.stories.get(name) else fail :unknown_story
}

// Returns the story that a playthrough is of, if there's such a playthrough.
fn story_with(state: State, id: PlaythroughId) -> Frozen<Story> fails Refusal {
  story = find_story(state, id.story)
  if not state.has_playthrough(id) { fail :unknown_playthrough }
  story
}

// ## Listings

fn list_stories(state: State) -> List<Text> {
  state.stories.all()
    .to_list()
    .map(((name, story)) => { wording.story_line(name, story, state.report_count(name)) })
}

fn list_playthroughs(state: State, name: Name) -> List<Text> fails Refusal {
  _ = find_story(state, name)
  state.playthroughs_of(name).map(id => wording.playthrough_line(id, state.reports_of(id)))
}

fn list_takebacks(state: State, name: Name, choice: ChoiceId) -> List<Text> fails Refusal {
  story = find_story(state, name)
  scene = story.scenes.get(choice.0) else fail :unknown_choice
  if not scene.choices.has(choice.1) { fail :unknown_choice }

  links = story.links()
  var lines = List<Text>()
  for id in state.playthroughs_of(name) {
    grown = tree_of(state, id)
    for at, found in verdicts.of(story, links, grown) {
      node = grown.nodes[at]
      if found is some(verdict) and choices.taken_in(node.report) == choice {
        lines.push(wording.takeback_line(id, grown, node.number, verdict))
      }
    }
  }

  lines
}
