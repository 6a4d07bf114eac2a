// Simulated testers play a random story, and their builds report over a bad network. This keeps
// what really happened, and uses none of the server's code.
import random { Rng }
import ./samples { Play, Sample }

pub const scene_count = 8

// Some names begin with others, so that a search by prefix would mix them up.
const testers: List<Text> = ["an", "ania", "ania2", "łucja"]
const playthrough_names: List<Text> = ["1", "10", "2"]

// A way out of a scene. One that isn't a choice is a `next` link.
pub data Exit { is_choice: Bool, target: Int }

// In scene `s2`, choice `c1` is `exits[2][1]`.
pub type Exits = List<List<Exit>>

pub type Act = enter | choose(choice: Int) | save | reload(save: Int)

// One report, as the build made it.
pub data Sent {
  number: Int,
  scene: Int,
  act: Act,
  offered: List<Int>,
  line: Text,
  branch: Int,       // the number of the latest reload, up to and including this report, or 0
  route: List<Int>,  // the numbers of the reports that led here, and its own
}

pub data Playthrough { tester: Text, name: Text, sent: List<Sent>, arrived: List<Sent> }

pub fn Playthrough.id(self) -> Text { "{@tester} {@name}" }

// The least that a datagram with this report may hold: the reload that it follows, and itself.
pub fn Playthrough.datagram_with(self, report: Sent) -> Text {
  is_repeat_due = 0 < report.branch < report.number
  if is_repeat_due { "{@sent[report.branch - 1].line};{report.line}" } else { report.line }
}

// The playthroughs are in order of their names, and those of which nothing arrived are left out.
// There's a delivery for each datagram that arrived.
pub data Playtest { exits: Exits, playthroughs: List<Playthrough>, deliveries: List<Play> }

// The final route, as of the latest report that arrived.
pub fn true_route(playthrough: Playthrough) -> List<Int> {
  playthrough.arrived[playthrough.arrived.size - 1].route
}

pub fn sample_of(exits: Exits) -> Sample {
  var text = ""
  for scene, ways in exits {
    text.add("scene s{scene}\n")
    for i, exit in ways {
      text.add(
        if exit.is_choice { "choice c{i} s{exit.target}\n" } else { "next s{exit.target}\n" }
      )
    }
  }

  Sample { name: "losowa", text }
}

// A choice can only be seen to change if another is on offer, and few reports are lost around it.
// That seldom happens in a rough playtest.
pub table Style | fewest_exits: Int | thirds_offered: Int | mean_uptime: Int {
  rough         | 1                 | 1                   | 4
  rich          | 2                 | 2                   | 16
}

pub fn random_story(edit rng: Rng, style: Style = :rough) -> Exits {
  List.filled_by(scene_count, _ => List.filled_by(style.fewest_exits + rng.below(3), _ => {
    Exit { is_choice: rng.below(3) > 0, target: rng.below(scene_count) }
  }))
}

pub fn play(edit rng: Rng, style: Style = :rough) -> Playtest {
  exits = random_story(edit rng, style)
  var playthroughs = List<Playthrough>(), deliveries = List<Play>()
  for tester in testers {
    for name in playthrough_names.first_items(rng.below(4)) {
      var build = Build { style }
      build.enter(exits, 0, edit rng)
      is_hesitant = rng.below(2) == 0
      for _ in 0..rng.below(40) { build.take_turn(exits, is_hesitant, edit rng) }

      datagrams = surviving_datagrams(build.sent, style, edit rng)
      for numbers in datagrams {
        lines = numbers.map(number => build.sent[number - 1].line).join(";")
        deliveries.push(("{tester} {name}", [lines]))
      }

      arrived = build.sent.filter(report => datagrams.any(numbers => numbers.has(report.number)))
      if not arrived.is_empty() {
        playthroughs.push(Playthrough { tester, name, sent: build.sent, arrived })
      }
    }
  }

  Playtest { exits, playthroughs, deliveries }
}

// Returns the numbers of the reports in each datagram that arrives. A build sends one for each
// report, which repeats a few before it, and the reload that they follow. They're lost in bursts.
fn surviving_datagrams(sent: [Sent], style: Style, edit rng: Rng) -> List<List<Int>> {
  repeats = rng.below(3)
  var datagrams = List<List<Int>>(), is_down = false
  for end in 1..=sent.size {
    if rng.below(if is_down { 4 } else { style.mean_uptime }) == 0 { is_down = not is_down }
    if is_down { continue }

    recent = sent[..end].last_items(1 + repeats)
    var numbers = recent.map(report => report.number)
    if 0 < recent[0].branch < recent[0].number { numbers.insert(0, recent[0].branch) }
    datagrams.push(numbers)
  }

  datagrams
}

type Build {
  style: Style,
  scene: Int = 0,
  branch: Int = 0,
  route: List<Int> = [],
  sent: List<Sent> = [],
}

// A hesitant tester keeps saving, and reloading their latest save. So their final route often runs
// through a branch that's short enough to be lost whole.
fn Build.take_turn(edit self, exits: Exits, is_hesitant: Bool, edit rng: Rng) {
  roll = rng.below(if is_hesitant { 3 } else { 6 })
  saves = @sent.filter(report => report.act is :save)
  if roll == 0 {
    @send(:save, "save s{@scene}")
  } else if roll == 1
      and rng.choice(saves.last_items(if is_hesitant { 1 } else { saves.size })) is some(save) {
    @scene = save.scene
    @route = save.route
    @branch = @sent.size + 1
    @send(:reload(save.number), "reload s{@scene} {save.number} {save.branch}")
  } else {
    way = rng.below(exits[@scene].size)
    exit = exits[@scene][way]
    if exit.is_choice {
      others = some_choices(exits[@scene], @style, edit rng).filter(choice => choice != way)
      @send(:choose(way), "choice s{@scene}", [way] + others)
    }

    @enter(exits, exit.target, edit rng)
  }
}

fn Build.enter(edit self, exits: Exits, scene: Int, edit rng: Rng) {
  @scene = scene
  @send(:enter, "scene s{scene}", some_choices(exits[scene], @style, edit rng))
}

fn Build.send(edit self, act: Act, words: Str, offered: List<Int> = []) {
  number = @sent.size + 1
  line = "{number} {words}{offered.map(choice => " c{choice}").join("")}"
  @route.push(number)
  @sent.push(Sent { number, scene: @scene, act, offered, line, branch: @branch, route: @route })
}

// The game hides some choices, and may show other ones by the time that the tester chooses.
fn some_choices(ways: [Exit], style: Style, edit rng: Rng) -> List<Int> {
  var shown = List<Int>()
  for i, exit in ways {
    if exit.is_choice and rng.below(3) < style.thirds_offered { shown.push(i) }
  }

  shown
}
