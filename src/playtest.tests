// Compares the server's answers with what simulated testers really did.
import random { Rng }
import sha256
import ./builds { Exits, Playtest, Playthrough, Style, sample_of, true_route }
import ./model
import ./reports
import ./samples { Sample }
import ./state { State }
import ./states { add_playtest, ask, state_after, state_after_faulty, state_with }

// The same testers play a second story too, which mustn't show in any answer about the first.
fn random_playtest(seed: u64, style: Style = :rough) -> (Playtest, State) {
  var rng = random.new(seed)
  playtest = builds.play(edit rng, style)
  other = builds.play(edit rng)
  var state = state_after(sample_of(playtest.exits), playtest.deliveries)
  second = Sample { ..sample_of(other.exits), name: "losowa2" }
  add_playtest(edit state, second, other.deliveries.first_items(20))
  (playtest, state)
}

fn is_a_branch_lost(playthrough: Playthrough) -> Bool {
  playthrough.sent[..playthrough.arrived[playthrough.arrived.size - 1].number].any(
    report => report.act is :reload(_) and not playthrough.arrived.has(report)
  )
}

test "a report is called kept or undone only if it really was" (seed: u64) {
  (playtest, state) = random_playtest(seed)
  for playthrough in playtest.playthroughs {
    for line in ask(state, "TREE losowa {playthrough.id()}") {
      words = line.words().list()
      expect words[2] != "jump"
      number = words[1].to_int() else continue
      match words[0] {
        "kept" => expect true_route(playthrough).has(number)
        "undone" => expect not true_route(playthrough).has(number)
        else => expect is_a_branch_lost(playthrough)
      }
    }
  }
}

test "lost reports are called undone only if they all really were" (seed: u64) {
  (playtest, state) = random_playtest(seed)
  for playthrough in playtest.playthroughs {
    var previous = 0
    for line in ask(state, "TREE losowa {playthrough.id()}") {
      previous = line.words().get(1)?.to_int() else previous
      count = line.strip_prefix("undone - lost ")?.to_int() else continue
      expect not true_route(playthrough).any(number => previous < number <= previous + count)
    }
  }
}

test "an inferred scene was really entered, in that gap and in that order" (seed: u64) {
  (playtest, state) = random_playtest(seed)
  for playthrough in playtest.playthroughs {
    // The route that's shown has to be the true one with some reports left out.
    var rest = true_route(playthrough).map(number => playthrough.sent[number - 1])
    for line in ask(state, "TREE losowa {playthrough.id()}") {
      step = line.trim_suffix(" recovered").strip_prefix("kept ") else continue
      words = step.words().list()
      found = match words {
        ["-", "inferred", scene] =>
          rest.find_where(each => each.act is :enter and "s{each.scene}" == scene)
        ["-", ..] => continue
        else => rest.find_where(each => each.line.starts_with(step))
      }

      at = found else panic("`{step}` isn't on the true route")
      if words[1] is "inferred" | "scene" {
        expect playthrough.arrived.has(rest[at]) == (words[1] == "scene")
      }

      rest.remove_range(0, at + 1)
    }
  }
}

// One long outage loses all but the first few reports and the last reload's datagram.
fn after_outage(playthrough: Playthrough, edit rng: Rng) -> Playthrough? {
  reload = try playthrough.sent.last_where(report => report.act is :reload(_))
  first = playthrough.sent[..rng.below(min(reload.number, 8))]
  Playthrough { ..playthrough, arrived: first + [reload] }
}

test "after an outage, a tree still has each scene that there's no getting around" (seed: u64) {
  var rng = random.new(seed)
  playtest = builds.play(edit rng)
  for whole in playtest.playthroughs {
    playthrough = after_outage(whole, edit rng) else continue
    lines = playthrough.arrived.map(report => report.line).join(";")
    state = state_after(sample_of(playtest.exits), [(whole.id(), [lines])])

    tree = ask(state, "TREE losowa {playthrough.id()}")
    expect tree == model.tree(playtest.exits, playthrough)
    for scene in 0..builds.scene_count {
      around = model.reachable(playtest.exits, [0], scene)
      if playthrough.arrived.any(report => not around.has(report.scene)) {
        expect tree.any(line => line.words().has("s{scene}"))
      }
    }
  }
}

fn count_in(line: Str, label: Str) -> Int {
  line.words().filter_map(word => word.strip_prefix("{label}=")?.to_int())[0]
}

test "choices are counted from the reports that arrived, and kept only on the true route" (
  seed: u64,
) {
  (playtest, state) = random_playtest(seed)
  for line in ask(state, "CHOICES losowa") {
    words = line.words().list()
    var offered = Set<Text>(), kept = Set<Text>(), undone = Set<Text>()
    for playthrough in playtest.playthroughs {
      for report in playthrough.arrived.filter(each => "s{each.scene}" == words[0]) {
        if report.offered.any(choice => "c{choice}" == words[1]) { offered.add(playthrough.tester) }
        if report.act is :choose(choice) and "c{choice}" == words[1] {
          edit testers = if true_route(playthrough).has(report.number) { kept } else { undone }
          testers.add(playthrough.tester)
        }
      }
    }

    unsure = count_in(line, "unsure")
    expect count_in(line, "offered") == offered.size
    expect count_in(line, "taken") == kept.union(undone).size
    expect kept.size - unsure <= count_in(line, "kept") <= kept.size
    expect undone.size - unsure <= count_in(line, "undone") <= undone.size
  }
}

test "reordering and repeating datagrams changes no answer" (seed: u64) {
  (playtest, in_order) = random_playtest(seed)
  var rng = random.new(seed)
  var shuffled = playtest.deliveries + playtest.deliveries.filter(_ => rng.below(3) == 0)
  rng.shuffle(edit shuffled)
  out_of_order = state_after(sample_of(playtest.exits), shuffled)

  for command in ["PLAYTHROUGHS", "CHOICES", "UNDONE", "REGRETS", "SCENES", "UNREACHED"] {
    expect ask(in_order, "{command} losowa") == ask(out_of_order, "{command} losowa")
  }

  for playthrough in playtest.playthroughs {
    request = "TREE losowa {playthrough.id()}"
    expect ask(in_order, request) == ask(out_of_order, request)
  }
}

test "a scene that nobody entered is unreached, and one that somebody reported isn't" (seed: u64) {
  (playtest, state) = random_playtest(seed)
  unreached = ask(state, "UNREACHED losowa")
  for scene in 0..builds.scene_count {
    if unreached.has("s{scene}") {
      expect playtest.playthroughs.all(each => each.arrived.all(report => report.scene != scene))
    } else {
      expect playtest.playthroughs.any(each => each.sent.any(report => report.scene == scene))
    }
  }
}

test "each tree and route is exactly the model's" (seed: u64) {
  (playtest, state) = random_playtest(seed)
  for playthrough in playtest.playthroughs {
    expect ask(state, "TREE losowa {playthrough.id()}") == model.tree(playtest.exits, playthrough)
    expect ask(state, "ROUTE losowa {playthrough.id()}") == model.route(playtest.exits, playthrough)
  }
}

test "each path is exactly the model's" (seed: u64, style: Style) {
  (playtest, state) = random_playtest(seed, style)
  for playthrough in playtest.playthroughs {
    expect ask(state, "PATH losowa {playthrough.id()}")
      == [model.path(model.route(playtest.exits, playthrough))]
  }
}

test "a path is the true route with some scenes left out, and bare names were reported" (
  seed: u64,
) {
  (playtest, state) = random_playtest(seed)
  for playthrough in playtest.playthroughs {
    var rest = true_route(playthrough)
      .map(number => playthrough.sent[number - 1])
      .filter(each => each.act is :enter)
      .map(each => "s{each.scene}{if playthrough.arrived.has(each) { "" } else { " (inferred)" }}")
    for stop in ask(state, "PATH losowa {playthrough.id()}")[0].split_text(" > ") {
      if stop == "?" { continue }
      at = rest.find_where(each => each == stop) else panic("`{stop}` isn't on the true route")
      rest.remove_range(0, at + 1)
    }
  }
}

test "each count is exactly the model's" (seed: u64) {
  (playtest, state) = random_playtest(seed)
  expect ask(state, "PLAYTHROUGHS losowa") == model.playthroughs(playtest)

  choices = model.choices(playtest)
  undone = choices.filter(line => count_in(line, "undone") > 0)
  expect ask(state, "CHOICES losowa") == choices
  expect ask(state, "UNDONE losowa") == undone.sorted_by(line => -count_in(line, "undone"))

  scenes = model.scenes(playtest)
  expect ask(state, "SCENES losowa") == scenes
  expect ask(state, "UNREACHED losowa").map(scene => "{scene} reported=0 inferred=0")
    == scenes.filter(line => line.ends_with(" reported=0 inferred=0"))
}

test "each verdict and each count of them is exactly the model's" (seed: u64, style: Style) {
  (playtest, state) = random_playtest(seed, style)
  for choice, lines in model.takebacks(playtest) {
    expect ask(state, "TAKEBACKS losowa {choice}") == lines
  }

  expect ask(state, "REGRETS losowa")
    == model.regrets(playtest).sorted_by(line => -count_in(line, "changed"))
}

// Every report arrives, up to the latest that did in the playtest.
fn without_losses(playtest: Playtest) -> State {
  state_after(
    sample_of(playtest.exits),
    playtest.playthroughs.map(each => {
      sent = each.sent[..each.arrived[each.arrived.size - 1].number]
      (each.id(), sent.map(report => each.datagram_with(report)))
    }),
  )
}

test "lost reports never turn a verdict into another, except for unclear" (
  seed: u64,
  style: Style,
) {
  (playtest, state) = random_playtest(seed, style)
  whole = without_losses(playtest)
  for row in ask(state, "CHOICES losowa") {
    choice = row.words().list()[..2].join(" ")
    truth = ask(whole, "TAKEBACKS losowa {choice}")
    expect not truth.any(line => line.ends_with(" unclear"))
    expect ask(state, "TAKEBACKS losowa {choice}")
      .all(line => line.ends_with(" unclear") or truth.has(line))
  }
}

// This build sends each report alone, and has a scene that the story lacks. Nothing is lost.
fn tree_from_careless_build(exits: Exits, playthrough: Playthrough, edit rng: Rng) -> List<Text> {
  var lines = playthrough.sent.map(report => report.line.replace(" s7", " obóz"))
  rng.shuffle(edit lines)
  state = state_after_faulty(sample_of(exits), [(playthrough.id(), lines)])
  ask(state, "TREE losowa {playthrough.id()}")
}

test "if every reload arrives, a careless build's reports are marked truly, in any order" (
  seed: u64,
) {
  var rng = random.new(seed)
  playtest = builds.play(edit rng)
  for playthrough in playtest.playthroughs {
    tree = tree_from_careless_build(playtest.exits, playthrough, edit rng)
    usable = playthrough.sent.filter(report => report.scene != 7 or report.act is :reload(_))
    route = usable[usable.size - 1].route
    for report in usable {
      fate = if route.has(report.number) { "kept" } else { "undone" }
      expect tree.any(line => line.starts_with("{fate} {report.number} "))
    }

    expect tree == tree_from_careless_build(playtest.exits, playthrough, edit rng)
  }
}

// The builds write that word for the scene `s7` and for each choice `c2`.
fn state_with_spelling(playtest: Playtest, word: [u8]) -> State {
  var state = state_with(sample_of(playtest.exits))
  for (id, datagrams) in playtest.deliveries {
    for lines in datagrams {
      text = "key losowa {id}\n{lines.replace(";", "\n")}"
      bytes = text.bytes.replace("c2", "s7").replace("s7", word)
      _ = state.add_reports(reports.parse(bytes, sha256.sha256("key")))
    }
  }

  state
}

test "a word that's no name costs a build no more than a name that the story lacks" (
  seed: u64,
  drawn: [u8],
) {
  var rng = random.new(seed)
  playtest = builds.play(edit rng)

  // The `a` keeps 0xb3 from completing a character that was drawn, which could make a valid name.
  flaw = each(concat(["/"]), concat(["\u{1b}"]), concat(["a", [0xb3]]), concat(["x".repeat(101)]))
  word = concat([drawn.first_items(100).filter(byte => not byte.is_space()), flaw])
  (named, misspelled) = (state_with_spelling(playtest, "obóz"), state_with_spelling(playtest, word))

  for command in ["CHOICES", "REGRETS", "SCENES"] {
    expect ask(misspelled, "{command} losowa") == ask(named, "{command} losowa")
  }

  for line in ask(named, "PLAYTHROUGHS losowa") {
    request = "TREE losowa {line.words().list()[..2].join(" ")}"
    expect ask(misspelled, request)
      == ask(named, request).map(step => step.replace("obóz", "(unnamed)"))
  }
}

// This build reports anything, and its reloads name any earlier numbers. A third of it is lost.
fn state_from_lying_build(edit rng: Rng) -> State {
  var lines = List<Text>()
  for number in 1..=12 {
    if number < 12 and rng.below(3) == 0 { continue }
    reports: List<Text> = ["scene a", "scene b", "choice a x", "save a", "save b"]
    if number > 1 and rng.below(4) == 0 {
      save = 1 + rng.below(number - 1)
      lines.push("{number} reload a {save} {rng.below(save)}")
    } else {
      lines.push("{number} {reports[rng.below(reports.size)]}")
    }
  }

  sample = Sample { name: "losowa", text: "scene a\nchoice x b\nscene b\nnext a" }
  datagrams = lines.chunks(1 + rng.below(12)).map(chunk => chunk.join(";"))
  state_after_faulty(sample, [("ania 1", datagrams)])
}

test "whatever a build sends, TREE accounts for each number once" (seed: u64) {
  var rng = random.new(seed), next = 1
  for line in ask(state_from_lying_build(edit rng), "TREE losowa ania 1") {
    match line.words().list() {
      [_, "-", "lost", count] => next += count.to_int() else panic("it's a number")
      [_, "-", ..] => {}
      else => {
        expect line.words().get(1)?.to_int() == next
        next += 1
      }
    }
  }

  expect next == 13
}

test "whatever a build sends, PATH can be read from ROUTE, and isn't empty" (seed: u64) {
  var rng = random.new(seed)
  state = state_from_lying_build(edit rng)
  expected = model.path(ask(state, "ROUTE losowa ania 1"))
  expect ask(state, "PATH losowa ania 1") == [expected] and not expected.is_empty()
}

test "whatever a build sends, each verdict can be read from its TREE" (seed: u64) {
  var rng = random.new(seed), expected = List<Text>()
  state = state_from_lying_build(edit rng)
  tree = ask(state, "TREE losowa ania 1")
  for at, line in tree {
    ["undone", number, "choice", ..] = line.words().list() else continue
    expected.push("ania 1 {number} {model.verdict(tree, [], at)}")
  }

  expect ask(state, "TAKEBACKS losowa a x") == expected
}

// The tests above would pass without trying the hard cases, if the playtests didn't have them.
test "at least a quarter of the playtests have each kind of step" {
  shown = List.filled_by(40, seed => {
    (playtest, state) = random_playtest(u64(seed))
    playtest.playthroughs.flat_map(each => ask(state, "TREE losowa {each.id()}")).join("\n")
  })

  for word in ["undone", "inferred", "recovered", "unsure", "unknown"] {
    expect shown.count(trees => trees.contains(word)) >= 10
  }
}

test "at least a quarter of the rich playtests have each verdict" {
  shown = List.filled_by(40, seed => {
    (playtest, _) = random_playtest(u64(seed), :rich)
    model.takebacks(playtest).values().map(lines => lines.join("\n")).join("\n")
  })

  for word in ["changed", "repeated", "swept", "open", "unclear"] {
    expect shown.count(lines => lines.contains(word)) >= 10
  }
}
