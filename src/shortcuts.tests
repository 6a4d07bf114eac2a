// Simulated testers play a build that's ahead of the story, which lacks the scene `s7`, every link
// to it, and each choice `c2`.
import random { Rng }
import ./builds { Exits, Playthrough, Sent, Style }
import ./model
import ./samples { Sample }
import ./state { State }
import ./states { ask, state_after_faulty }

fn is_lacking(exits: Exits, scene: Int, choice: Int) -> Bool {
  choice == 2 or exits[scene][choice].target == 7
}

fn leaves_story(exits: Exits, report: Sent) -> Bool {
  match report.act {
    :reload(_) => false  // It isn't refused.
    :choose(choice) => report.scene == 7 or is_lacking(exits, report.scene, choice)
    :enter | :save => report.scene == 7
  }
}

fn without_shortcuts(sample: Sample) -> Sample {
  (text, _) = sample.text.cut_text("scene s7")
  lines = text.lines().filter(line => not line.ends_with(" s7") and not line.contains(" c2 "))
  Sample { ..sample, text: lines.join("\n") }
}

// The reports arrive in any order, each in a datagram with the reload that it follows.
fn shuffled_state(exits: Exits, playthrough: Playthrough, arrived: [Sent], edit rng: Rng) -> State {
  var datagrams = arrived.map(report => playthrough.datagram_with(report))
  rng.shuffle(edit datagrams)
  state_after_faulty(without_shortcuts(builds.sample_of(exits)), [("ania 1", datagrams)])
}

// This is empty if all that arrived was refused.
fn tree_in(state: State) -> List<Text> {
  ask(state, "TREE losowa ania 1") catch :unknown_playthrough { [] }
}

test "if each report that leaves the story arrives, every inferred scene was really entered" (
  seed: u64,
) {
  var rng = random.new(seed)
  playtest = builds.play(edit rng)
  for playthrough in playtest.playthroughs {
    arrived =
      playthrough.arrived + playthrough.sent.filter(each => leaves_story(playtest.exits, each))
    var inferred = List<Text>()
    for line in tree_in(shuffled_state(playtest.exits, playthrough, arrived, edit rng)) {
      words = line.words().list()
      if words[2] == "inferred" { inferred.push(words[3]) }

      next = playthrough.sent[(words[1].to_int() else continue) - 1]
      entered = next.route.map(number => "s{playthrough.sent[number - 1].scene}")
      expect inferred.all(scene => entered.has(scene))
      inferred.clear()
    }
  }
}

// What a tree should become, once the server learns that those of its lost reports left the story.
fn with_departures(tree: [Text], numbers: [Int]) -> List<Text> {
  var lines = List<Text>(), last = 0, has_left = false, is_blocked = false
  for at, line in tree {
    words = line.words().list()
    if words[2] == "unknown" { is_blocked = has_left }
    if words[2] == "inferred" and is_blocked { continue }
    if words[2] == "jump" and lines.last() == line { continue }
    lines.push(line)

    if words[1].to_int() is some(number) {
      last = number
      is_blocked = false
    } else if words[2] == "lost" and words[3].to_int() is some(count) {
      is_blocked = numbers.any(number => last < number <= last + count)
      has_left = has_left or is_blocked
      next = tree[at + 1].words().list()[2]
      if is_blocked and next is not ("reload" | "unknown") { lines.push("{words[0]} - jump") }
    }
  }

  lines
}

// A jump after `unknown` depends on which scenes are inferred above it, so this leaves those out.
// answers/tree.tests has examples.
fn comparable(tree: [Text]) -> Text {
  var text = tree.join("\n")
  for fate in ["kept", "undone", "unsure"] {
    text = text.replace("unknown\n{fate} - jump", "unknown")
  }

  text
}

test "a report that leaves the story is as if lost, except that its gap is a jump" (
  seed: u64,
  style: Style,
) {
  var rng = random.new(seed)
  playtest = builds.play(edit rng, style)
  for playthrough in playtest.playthroughs {
    left = playthrough.arrived.filter(each => leaves_story(playtest.exits, each))
    others = playthrough.arrived.filter(each => not left.has(each))
    state = shuffled_state(playtest.exits, playthrough, playthrough.arrived, edit rng)
    unaware = shuffled_state(playtest.exits, playthrough, others, edit rng)

    expect comparable(tree_in(state))
      == comparable(with_departures(tree_in(unaware), left.map(each => each.number)))
    for request in ["STORIES", "PLAYTHROUGHS losowa", "CHOICES losowa"] {
      expect ask(state, request) == ask(unaware, request)
    }
  }
}

test "each verdict can be read from the TREE of a tester who left the story" (seed: u64) {
  var rng = random.new(seed)
  playtest = builds.play(edit rng, :rich)
  for playthrough in playtest.playthroughs {
    state = shuffled_state(playtest.exits, playthrough, playthrough.arrived, edit rng)
    tree = tree_in(state)
    for at, line in tree {
      ["undone", number, "choice", scene, choice] = line.words().list() else continue
      expect ask(state, "TAKEBACKS losowa {scene} {choice}")
        .has("ania 1 {number} {model.verdict(tree, playthrough.sent, at)}")
    }
  }
}
