// Simulated testers play random stories over a bad network. Each build remembers what really
// happened, and the server's answers are compared with that.
import random { Rng }
import ./queries
import ./samples { datagram_of, story_of }
import ./state { State }

const scene_count = 8

// In scene `s2`, choice `c1` leads to the scene whose number is `exits[2][1]`.
type Exits = List<List<Int>>

// One report, as the build made it. `reload_line` is the latest reload before it, if there's one.
data Sent { number: Int, line: Text, reload_line: Text?, route: List<Int> }

// `route` has the numbers of the reports that led here.
data SaveFile { number: Int, latest_reload: Int, scene: Int, route: List<Int> }

type Build {
  scene: Int = 0,
  route: List<Int> = [],
  saves: List<SaveFile> = [],
  latest_reload: Int = 0,
  sent: List<Sent> = [],
}

fn Build.send(edit self, report: Str) {
  number = @sent.size + 1
  reload_line = if 0 < @latest_reload < number { @sent[@latest_reload - 1].line } else { none }
  @route.push(number)
  @sent.push(Sent { number, line: "{number} {report}", reload_line, route: @route })
}

fn Build.take_turn(edit self, exits: Exits, edit rng: Rng) {
  roll = rng.below(6)
  if roll == 0 {
    @send("save s{@scene}")
    @saves.push(SaveFile {
      number: @sent.size,
      latest_reload: @latest_reload,
      scene: @scene,
      route: @route,
    })
  } else if roll == 1 and not @saves.is_empty() {
    save = copy @saves[rng.below(@saves.size)]
    @scene = save.scene
    @route = save.route
    @latest_reload = @sent.size + 1
    @send("reload s{@scene} {save.number} {save.latest_reload}")
  } else {
    choice = rng.below(exits[@scene].size)
    @send("choice s{@scene} c{choice}")
    @scene = exits[@scene][choice]
    @send("scene s{@scene} c0")
  }
}

// Returns a story and every report of one playthrough of it.
fn play(edit rng: Rng) -> (Exits, List<Sent>) {
  exits =
    List.filled_by(scene_count, _ => List.filled_by(1 + rng.below(2), _ => rng.below(scene_count)))
  var build = Build {}
  build.send("scene s0 c0")
  for _ in 0..rng.below(40) { build.take_turn(exits, edit rng) }

  (exits, build.sent)
}

// Loses reports in bursts. The last always arrives, since nothing could tell that it was lost.
fn survivors(sent: [Sent], edit rng: Rng) -> List<Sent> {
  var arrived = List<Sent>(), is_down = false
  for report in sent {
    if rng.below(4) == 0 { is_down = not is_down }
    if not is_down or report.number == sent.size { arrived.push(report) }
  }

  arrived
}

fn collect(exits: Exits, arrived: [Sent]) -> State {
  var text = "", state = State.new()
  for scene, targets in exits {
    text.add("scene s{scene}\n")
    for choice, target in targets { text.add("choice c{choice} s{target}\n") }
  }

  _ = state.add_story("zamek", story_of(text))
  for report in arrived {
    lines = if report.reload_line is some(reload) { "{reload};{report.line}" } else { report.line }
    expect state.add_reports(datagram_of(lines)).all(outcome => outcome is :saved | :repeated)
  }

  state
}

fn ask(state: State, command: Str) -> List<Text> {
  words: List<Str> = if command == "TREE" { ["zamek", "ania", "1"] } else { ["zamek"] }
  queries.answer(state, queries.parse(command, words))
}

test "a report is called kept or undone only if it really was" (seed: u64) {
  var rng = random.new(seed)
  (exits, sent) = play(edit rng)
  arrived = survivors(sent, edit rng)
  true_route = sent[sent.size - 1].route
  is_a_branch_lost = sent.any(reload => {
    reload.line.contains("reload")
      and not arrived.any(each => each.number == reload.number or each.reload_line == reload.line)
  })

  for line in ask(collect(exits, arrived), "TREE") {
    words = line.words().list()
    expect words[2] != "jump"
    number = words[1].to_int() else continue
    match words[0] {
      "kept" => expect true_route.has(number)
      "undone" => expect not true_route.has(number)
      else => expect is_a_branch_lost
    }
  }
}

test "an inferred scene was really entered, in that gap and in that order" (seed: u64) {
  var rng = random.new(seed)
  (exits, sent) = play(edit rng)
  arrived = survivors(sent, edit rng)

  // The route that's shown has to be the true one with some reports left out.
  var rest = sent[sent.size - 1].route.map(number => sent[number - 1])
  for line in ask(collect(exits, arrived), "TREE") {
    step = line.trim_suffix(" recovered").strip_prefix("kept ") else continue
    words = step.words().list()
    found = match words {
      ["-", "inferred", scene] => rest.find_where(each => each.line.ends_with("scene {scene} c0"))
      ["-", ..] => continue
      else => rest.find_where(each => each.line.starts_with(step))
    }

    at = found else panic("`{step}` isn't on the true route")
    if words[1] is "inferred" | "scene" { expect arrived.has(rest[at]) == (words[1] == "scene") }
    rest.remove_range(0, at + 1)
  }
}

test "choices are counted from the reports that arrived, and kept only on the true route" (
  seed: u64,
) {
  var rng = random.new(seed)
  (exits, sent) = play(edit rng)
  arrived = survivors(sent, edit rng)
  true_route = sent[sent.size - 1].route

  for line in ask(collect(exits, arrived), "CHOICES") {
    words = line.words().list()
    mentions = arrived.filter(each => each.line.ends_with(" {words[0]} {words[1]}"))
    takings = mentions.filter(each => each.line.contains("choice"))
    is_kept = takings.any(each => true_route.has(each.number))
    is_undone = takings.any(each => not true_route.has(each.number))

    expect words.has("offered=1") == not mentions.is_empty()
    expect words.has("taken=1") == not takings.is_empty()
    expect is_kept or words.has("kept=0")
    expect is_undone or words.has("undone=0")
    if words.has("unsure=0") {
      expect words.has("kept=1") == is_kept and words.has("undone=1") == is_undone
    }
  }
}

test "reordering and repeating datagrams changes no answer" (seed: u64) {
  var rng = random.new(seed)
  (exits, sent) = play(edit rng)
  arrived = survivors(sent, edit rng)
  var shuffled = arrived + arrived.filter(_ => rng.below(3) == 0)
  rng.shuffle(edit shuffled)

  in_order = collect(exits, arrived)
  out_of_order = collect(exits, shuffled)
  for command in ["PLAYTHROUGHS", "TREE", "CHOICES", "SCENES"] {
    expect ask(in_order, command) == ask(out_of_order, command)
  }
}
