// A story's graph of scenes, and the text that writers describe it in.
import ./gaps { Link, Links, SceneId }
import ./names { Name }

const max_scenes = 10_000
const max_links = 50_000
const max_links_per_scene = 64

pub data Scene {
  choices: Map<Name, Name> = Map(),  // the scene that each choice leads to
  next: List<Name> = [],             // scenes that the game may move on to with no choice made
}

// The scenes are in the writers' order, and play starts in the first.
pub data Story { scenes: Map<Name, Scene> } where scenes.size > 0

pub fn Story.id_of(self, scene: Name) -> SceneId {
  @scenes.position(scene) else panic("links are checked against the story's scenes")
}

pub spec fn Story.leads_to(self, from: Name, to: Name) -> Bool {
  @scenes.get(from) is some(scene)
    and (scene.next.has(to) or any _, target in scene.choices { target == to })
}

// No link is left out, and none is made up.
pub spec fn Story.has_links(self, links: Links) -> Bool {
  links.size == @scenes.size and every from in 0..links.size {
    every to in 0..links.size {
      gaps.leads_to(links, from, to) == @leads_to(@scenes.key_at(from), @scenes.key_at(to))
    }
  }
}

pub fn Story.links(self) -> Links {
  claim @has_links(result)

  @scenes.map((_, scene) => {
    scene.choices.values().map(target => Link { to: @id_of(target), is_choice: true })
      + scene.next.map(target => Link { to: @id_of(target) })
  })
}

// ## Reading a story

pub type Problem =
  | bad_line
  | bad_name
  | outside_scene
  | duplicate_scene
  | duplicate_choice
  | unknown_scene
  | too_many_scenes
  | too_many_links
  | no_scenes

pub data Mistake { line_number: Int, problem: Problem }

// A story that's being read, a line at a time. `targets` has each link's line number and scene.
type Draft { scenes: Map<Name, Scene> = Map(), targets: List<(Int, Name)> = [] }

// Reads a story, or fails with a Mistake.
pub fn parse(lines: [Text]) -> Story {
  var draft = Draft {}
  for index, line in lines {
    line_number = index + 1
    draft.add_line(line_number, line) catch problem { fail Mistake { line_number, problem } }
  }

  if draft.scenes.is_empty() {
    fail Mistake { line_number: lines.size + 1, problem: :no_scenes }
  }

  for (line_number, target) in draft.targets {
    if not draft.scenes.has(target) { fail Mistake { line_number, problem: :unknown_scene } }
  }

  Story { scenes: draft.scenes }
}

fn Draft.add_line(edit self, line_number: Int, line: Str) fails Problem {
  // Editors on Windows may begin a file with a byte-order mark.
  (content, _) = line.trim_prefix("\u{feff}").cut('#')
  match content.words().list() {
    [] => {}
    ["scene", name] => @add_scene(parse_name(name))
    ["choice", name, target] => @add_link(line_number, parse_name(name), parse_name(target))
    ["next", target] => @add_link(line_number, none, parse_name(target))
    else => fail :bad_line
  }
}

fn parse_name(word: Str) -> Name fails Problem { names.parse(word) else fail :bad_name }

fn Draft.add_scene(edit self, name: Name) fails Problem {
  if @scenes.has(name) { fail :duplicate_scene }
  if @scenes.size >= max_scenes { fail :too_many_scenes }
  @scenes[name] = Scene {}
}

// Adds a link to the latest scene.
fn Draft.add_link(edit self, line_number: Int, choice: Name?, target: Name) fails Problem {
  if @scenes.is_empty() { fail :outside_scene }
  edit scene = @scenes.value_at(@scenes.size - 1)
  if scene.choices.size + scene.next.size >= max_links_per_scene or @targets.size >= max_links {
    fail :too_many_links
  }

  match choice {
    some(name) if scene.choices.has(name) => fail :duplicate_choice
    some(name) => scene.choices[name] = target
    none => scene.next.push(target)
  }

  @targets.push((line_number, target))
}
