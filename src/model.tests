// The answers that README.md promises, worked out slowly from what simulated testers really did.
// This uses none of the server's code.
import ./builds { Exits, Playtest, Playthrough, Sent, true_route }

// ## One playthrough

// The reports that arrived, and the saves that those reloaded.
fn known(playthrough: Playthrough) -> List<Sent> {
  playthrough.sent.filter(report => {
    playthrough.arrived.any(
      each => each.number == report.number or each.act == :reload(report.number)
    )
  })
}

// Whether this is the first that's known of a branch whose reload was lost.
fn is_adrift(playthrough: Playthrough, report: Sent) -> Bool {
  earlier = known(playthrough).filter(each => each.number < report.number)
  report.act is not :reload(_)
    and not earlier.is_empty()
    and earlier.all(each => each.number < report.branch)
}

// All that came before this report is known, and none of it was a save. These builds only reload
// real saves.
fn is_in_opening(playthrough: Playthrough, report: Sent) -> Bool {
  playthrough.sent[..report.number - 1].all(
    earlier => earlier.act is not :save and playthrough.arrived.has(earlier)
  )
}

fn fate(playthrough: Playthrough, report: Sent) -> Text {
  if is_in_opening(playthrough, report) { return "kept" }

  route = true_route(playthrough)
  is_unsure = known(playthrough).any(later => {
    later.number > report.number and route.has(later.number) and is_adrift(playthrough, later)
  })

  if is_unsure { "unsure" } else if route.has(report.number) { "kept" } else { "undone" }
}

// The reports that were lost between the last that's known and this one.
fn gap(playthrough: Playthrough, report: Sent) -> List<Sent> {
  previous = known(playthrough).last_where(each => each.number < report.number)?.number else 0
  playthrough.sent[previous..report.number - 1]
}

fn gap_fate(playthrough: Playthrough, report: Sent) -> Text {
  next = fate(playthrough, report)
  if is_adrift(playthrough, report) {
    return if next == "undone" { "undone" } else { "unsure" }
  }

  if report.act is :reload(_) {
    return if next == "unsure" { "unsure" } else { "undone" }
  }

  next
}

// Of the scenes that were really entered in a gap, those without which there's no way across it.
fn inferred(exits: Exits, playthrough: Playthrough, report: Sent) -> List<Int> {
  if is_adrift(playthrough, report) { return inferred_adrift(exits, playthrough, report) }
  if report.act is :reload(_) { return [] }
  lost = gap(playthrough, report)
  first = lost.first() else return []
  entries: List<Int> = match playthrough.sent.get(first.number - 2) {
    none => [0]
    some(previous) if previous.act is :choose(choice) => [exits[previous.scene][choice].target]
    some(previous) if previous.scene == report.scene and report.act is not :enter => return []
    some(previous) => exits[previous.scene].map(exit => exit.target)
  }

  var scenes = List<Int>()
  for entered in lost.filter(each => each.act is :enter and report.route.has(each.number)) {
    is_needed = if entered.scene == report.scene {
      report.act is not :enter
    } else {
      not reachable(exits, entries, entered.scene).has(report.scene)
    }

    if is_needed { scenes.push_unique(entered.scene) }
  }

  scenes
}

// Of the scenes that were really entered on the way to a report whose reload was lost, those
// without which there's no way to it from the start or from any scene that's shown earlier.
fn inferred_adrift(exits: Exits, playthrough: Playthrough, report: Sent) -> List<Int> {
  shown = known(playthrough)
    .filter(each => each.number < report.number)
    .flat_map(each => inferred(exits, playthrough, each) + [each.scene])
  if shown.has(report.scene) { return [] }

  var scenes = List<Int>()
  for scene in report.route.map(number => playthrough.sent[number - 1].scene) {
    is_needed = scene == report.scene or not reachable(exits, shown + [0], scene).has(report.scene)
    if is_needed and not shown.has(scene) { scenes.push_unique(scene) }
  }

  scenes
}

pub fn reachable(exits: Exits, entries: [Int], avoided: Int) -> Set<Int> {
  var reached = Set.of(entries)
  for _ in 0..exits.size {
    for scene in reached.keys().filter(each => each != avoided) {
      reached.extend(exits[scene].map(exit => exit.target))
    }
  }

  reached
}

fn steps_to(exits: Exits, playthrough: Playthrough, report: Sent) -> List<Text> {
  var steps = List<Text>()
  if is_adrift(playthrough, report) { steps.push("- unknown") }
  for scene in inferred(exits, playthrough, report) { steps.push("- inferred s{scene}") }

  steps.push(match report.act {
    :enter => "{report.number} scene s{report.scene}"
    :choose(choice) => "{report.number} choice s{report.scene} c{choice}"
    :save if playthrough.arrived.has(report) => "{report.number} save s{report.scene}"
    :save => "{report.number} save s{report.scene} recovered"
    :reload(save) => "{report.number} reload s{report.scene} {save}"
  })

  steps
}

pub fn tree(exits: Exits, playthrough: Playthrough) -> List<Text> {
  known(playthrough).flat_map(report => {
    label = fate(playthrough, report)
    lost = gap(playthrough, report).size
    above: List<Text> = if lost > 0 {
      ["{gap_fate(playthrough, report)} - lost {lost}"]
    } else {
      []
    }

    above + steps_to(exits, playthrough, report).map(step => "{label} {step}")
  })
}

pub fn route(exits: Exits, playthrough: Playthrough) -> List<Text> {
  tree(exits, playthrough)
    .filter(
      line => line.starts_with("kept") and not (line.words().get(2) is some("save" | "reload"))
    )
    .map(line => copy line.trim_prefix("kept "))
}

// Trims ROUTE's lines as a writer would.
pub fn path(route_lines: [Text]) -> Text {
  var parts = List<Text>()
  for line in route_lines {
    match line.words().list() {
      [_, "scene", scene] => parts.push(scene)
      ["-", "inferred", scene] => parts.push("{scene} (inferred)")
      ["-", ..] => parts.push("?")
      else => {}
    }
  }

  var text = parts.join(" > ")
  while text.contains("? > ?") { text = text.replace("? > ?", "?") }

  text
}

// ## Verdicts

// These read a tree's lines as a writer would, and walk each choice's whole way.

fn word(line: Str, at: Int) -> Str { line.words().get(at) else "" }

fn is_choice(line: Str) -> Bool { word(line, 2) == "choice" }

// The line that this one follows: a reload's save, or else the line above.
fn line_before(lines: [Text], at: Int) -> Int {
  if word(lines[at], 2) != "reload" or word(lines[at - 1], 2) == "unknown" { return at - 1 }
  lines.find_where(line => word(line, 1) == word(lines[at], 4)) else panic("a save is in the tree")
}

fn may_hide_choice(lines: [Text], at: Int) -> Bool {
  if word(lines[at], 2) != "lost" { return word(lines[at], 2) == "unknown" }
  filling = lines[at + 1..].find_where(line => word(line, 2) != "inferred")
  word(lines[at], 3).to_int() != filling
}

// The verdict on the undone choice in that line, as TAKEBACKS words it. `sent` has the offers.
pub fn verdict(lines: [Text], sent: [Sent], at: Int) -> Text {
  var way = List<Int>(), fork = at
  while word(lines[fork], 0) != "kept" {
    if word(lines[fork], 0) == "unsure" or word(lines[fork], 2) == "unknown" { return "unclear" }
    way.insert(0, fork)
    fork = line_before(lines, fork)
  }

  earlier = way.filter(each => each < at and is_choice(lines[each]))
  if earlier.last() is some(previous) {
    match word(verdict(lines, sent, previous), 0) {
      "changed" | "swept" => return "swept"
      "open" => return "open"
      "unclear" => return "unclear"
      else => {}
    }
  }

  onward = List
    .filled_by(lines.size, i => i)
    .filter(each => each > fork and word(lines[each], 0) == "kept")
  counterpart = onward.filter(each => is_choice(lines[each])).get(earlier.size)
  passed = way + onward.filter(each => each < (counterpart else lines.size))
  if passed.any(each => may_hide_choice(lines, each)) { return "unclear" }

  other = lines[counterpart else return "open"]
  if word(other, 3) != word(lines[at], 3) { return "swept" }
  if word(other, 4) == word(lines[at], 4) { return "repeated {word(other, 1)} {word(other, 4)}" }
  was_on_offer = sent.any(report => {
    "{report.number}" == word(other, 1)
      and report.offered.any(choice => "c{choice}" == word(lines[at], 4))
  })

  if was_on_offer { "changed {word(other, 1)} {word(other, 4)}" } else { "swept" }
}

// The lines of TAKEBACKS for every choice, each of which is named as "SCENE CHOICE".
pub fn takebacks(playtest: Playtest) -> Map<Text, List<Text>> {
  var found = Map<Text, List<Text>>()
  for scene, ways in playtest.exits {
    for choice, exit in ways {
      if exit.is_choice { found["s{scene} c{choice}"] = [] }
    }
  }

  for each in playtest.playthroughs {
    lines = tree(playtest.exits, each)
    for at, line in lines {
      if word(line, 0) == "undone" and is_choice(line) {
        found["{word(line, 3)} {word(line, 4)}"].push(
          "{each.tester} {each.name} {word(line, 1)} {verdict(lines, each.sent, at)}"
        )
      }
    }
  }

  found
}

fn tester_count(lines: [Text], matches: fn(Str) -> Bool) -> Int {
  Set.of(lines.filter(line => matches(line)).map(line => copy word(line, 0))).size
}

// The lines of REGRETS, still in story order.
pub fn regrets(playtest: Playtest) -> List<Text> {
  all_lines = takebacks(playtest)
  var found = List<Text>()
  for scene, ways in playtest.exits {
    for choice in 0..ways.size {
      lines = all_lines.get("s{scene} c{choice}") else continue
      changes = lines.filter(line => word(line, 3) == "changed")
      if changes.is_empty() { continue }

      taken = taker_count(playtest, scene, choice, ["kept", "undone", "unsure"])
      var text = "s{scene} c{choice} taken={taken}"
      for name in ["changed", "repeated", "swept", "open", "unclear"] {
        text.add(" {name}={tester_count(lines, line => word(line, 3) == name)}")
      }

      regret = (100.0 * F64(tester_count(changes, _ => true)) / F64(taken)).round()
      var instead = List<Text>()
      for count in reverse 1..=taken {
        for other in 0..ways.size {
          if tester_count(changes, line => word(line, 5) == "c{other}") == count {
            instead.push("c{other}:{count}")
          }
        }
      }

      found.push("{text} regret={regret}% instead={instead.join(",")}")
    }
  }

  found
}

// ## A whole playtest

pub fn playthroughs(playtest: Playtest) -> List<Text> {
  playtest.playthroughs.map(each => {
    last = each.arrived[each.arrived.size - 1]
    lost = each.sent[..last.number].count(report => not each.arrived.has(report))
    reloads = each.arrived.count(report => report.act is :reload(_))
    "{each.tester} {each.name} reports={each.arrived.size} lost={lost} reloads={reloads} "
      + "last=s{last.scene}"
  })
}

fn testers_who(playtest: Playtest, did: fn(Playthrough) -> Bool) -> Set<Text> {
  Set.of(playtest.playthroughs.filter_map(each => if did(each) { copy each.tester } else { none }))
}

pub fn choices(playtest: Playtest) -> List<Text> {
  var lines = List<Text>()
  for scene, ways in playtest.exits {
    for choice, exit in ways {
      if exit.is_choice { lines.push(choice_line(playtest, scene, choice)) }
    }
  }

  lines
}

fn choice_line(playtest: Playtest, scene: Int, choice: Int) -> Text {
  offered = testers_who(playtest, each => {
    each.arrived.any(report => report.scene == scene and report.offered.has(choice))
  }).size

  taken = taker_count(playtest, scene, choice, ["kept", "undone", "unsure"])
  kept = taker_count(playtest, scene, choice, ["kept"])
  undone = taker_count(playtest, scene, choice, ["undone"])
  unsure = taker_count(playtest, scene, choice, ["unsure"])
  popularity = if offered == 0 { "-" } else { "{(100.0 * F64(kept) / F64(offered)).round()}%" }
  "s{scene} c{choice} offered={offered} taken={taken} kept={kept} undone={undone} unsure={unsure} "
    + "popularity={popularity}"
}

fn taker_count(playtest: Playtest, scene: Int, choice: Int, fates: [Text]) -> Int {
  testers_who(playtest, each => each.arrived.any(report => {
    report.scene == scene and report.act == :choose(choice) and fates.has(fate(each, report))
  })).size
}

pub fn scenes(playtest: Playtest) -> List<Text> {
  var reported = List.filled(builds.scene_count, Set<Text>()), crossed = copy reported
  for each in playtest.playthroughs {
    for report in each.arrived { reported[report.scene].add(each.tester) }
    for report in known(each) {
      for scene in inferred(playtest.exits, each, report) { crossed[scene].add(each.tester) }
    }
  }

  List.filled_by(builds.scene_count, scene => {
    only_inferred = crossed[scene].difference(reported[scene])
    "s{scene} reported={reported[scene].size} inferred={only_inferred.size}"
  })
}
