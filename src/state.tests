import random { Rng }
import ./samples { datagram_of }
import ./states { state_with }
import ./stories/forest

const ania: PlaythroughId = PlaythroughId { story: "puszcza", tester: "ania", name: "1" }

// Returns the outcomes of the last datagram.
fn outcomes_after(datagrams: [Str]) -> List<Outcome> {
  var state = state_with(forest.sample), outcomes = List<Outcome>()
  for lines in datagrams { outcomes = state.add_reports(datagram_of(lines)) }

  outcomes
}

test "reports are kept in order, once each, and apart from other playthroughs" {
  var state = state_with(forest.sample)
  expect state.add_reports(datagram_of("10 scene most")) == [:saved]
  expect state.add_reports(datagram_of("9 scene las; 10 scene most")) == [:saved, :repeated]
  expect state.add_reports(datagram_of("9 reload las 2 0", each("puszcza ania 10", "puszcza an 1")))
    == [:saved]
  expect state.reports_of(ania) == datagram_of("9 scene las; 10 scene most").reports
}

// Each name begins with the first, and `-` and `.` sort before any letter or digit.
const close_names: List<Name> = ["a", "a-", "a.a", "a0", "aż"]
type NameIndex = Int where 0 <= it < 5

test "each playthrough of a story is listed once, in order" (
  sent: [(NameIndex, NameIndex, NameIndex, Number)],
) {
  var state = State {}, ids = Set<PlaythroughId>()
  for name in close_names { _ = state.add_story(name, forest.sample.story()) }
  for (story, tester, name, number) in sent {
    header = "{close_names[story]} {close_names[tester]} {close_names[name]}"
    datagram = datagram_of("{number} save las", header)
    _ = state.add_reports(datagram)
    ids.add(datagram.playthrough)
  }

  for name in close_names {
    expect state.playthroughs_of(name)
      == ids.keys().filter(id => id.story == name).sorted_by(id => (id.tester[..], id.name[..]))
  }
}

test "a report has to name things that are in the story" {
  expect outcomes_after([
    "1 scene młyn; 2 scene most las; 3 choice most las; 4 choice most walcz las; 5 save most",
  ]) == [:unknown_scene, :unknown_choice, :unknown_choice, :unknown_choice, :saved]

  var state = state_with(forest.sample)
  expect state.add_reports(datagram_of("1 scene las", "młyn ania 1")) == [:unknown_story]
}

test "a report that leaves the story is remembered once, and doesn't take its number" {
  var state = state_with(forest.sample)
  for _ in 0..2 {
    expect state.add_reports(datagram_of("1 save młyn; 2 scene most las; 3 choice most las walcz"))
      == [:unknown_scene, :unknown_choice, :unknown_choice]
  }

  _ = state.add_reports(datagram_of("4 scene młyn", each("puszcza ania 10", "puszcza an 1")))
  expect state.departures_of(ania) == [1, 3] and state.report_count("puszcza") == 0
  expect state.add_reports(datagram_of("1 scene las")) == [:saved]
}

test "a report that leaves the story is remembered even if it follows a refused reload" {
  var state = state_with(forest.sample)
  _ = state.add_reports(datagram_of("5 reload młyn 2 0"))
  expect state.add_reports(datagram_of("5 reload młyn 3 0; 6 scene młyn; 7 scene las"))
    == [:conflict, :skipped, :skipped]
  expect state.departures_of(ania) == [6]
}

test "of two different reports with one number, the first to arrive stands" {
  expect outcomes_after(["1 scene las", "1 scene most", "1 scene las"]) == [:repeated]
  expect outcomes_after(["1 scene las", "1 scene most"]) == [:conflict]
}

test "reports that disagree about the latest reload are saved, and pointed out" {
  expect outcomes_after(["5 reload las 2 0", "6 scene most"]) == [:reload_not_repeated]
  expect outcomes_after(["6 scene most", "5 reload las 2 0"]) == [:reload_not_repeated]
  expect outcomes_after(["8 reload las 2 0", "5 reload las 2 0; 9 scene most"])
    == [:saved, :reload_not_repeated]
  expect outcomes_after(["8 reload las 2 0", "5 reload las 2 0; 7 scene most"]) == [:saved, :saved]
}

test "a report that's repeated without its reload is still a repeat" {
  expect outcomes_after(["5 reload las 2 0; 6 scene most", "6 scene most"]) == [:repeated]
}

test "a report is never saved without the reload that it follows" {
  expect outcomes_after([
    "5 reload las 2 0",
    "5 reload las 3 0; 6 scene most; 7 reload las 2 0; 8 save las",
  ]) == [:conflict, :skipped, :saved, :saved]
}

// Its lines are well formed, but needn't agree with any other datagram's.
fn careless_datagram(edit rng: Rng) -> Datagram {
  var lines = List<Text>(), number = rng.below(12)
  for _ in 0..=rng.below(3) {
    number += 1 + rng.below(3)
    is_reload = number > 2 and rng.below(3) == 0
    lines.push(
      if is_reload { "{number} reload las {1 + rng.below(2)} 0" } else { "{number} save las" }
    )
  }

  datagram_of(lines.join(";"))
}

fn name_their_reloads(saved: [(Number, Report)]) -> Bool {
  saved.all(((number, report)) => {
    reloads = saved.filter(((other, each)) => other <= number and each.event is :reload(_))
    report.latest_reload == reloads.map(each => each.0).max()
  })
}

test "a new report is always saved, and the first to name a wrong reload is pointed out" (
  seed: u64,
) {
  var rng = random.new(seed), state = state_with(forest.sample), saved = List<(Number, Report)>()
  for _ in 0..12 {
    datagram = careless_datagram(edit rng)
    for at, outcome in state.add_reports(datagram) {
      line = datagram.reports[at]
      is_skipped = line.1.event is not :reload(_)
        and datagram.reports[..at].any(
          each => each.0 == line.1.latest_reload and not saved.has(each)
        )
      if is_skipped {
        expect outcome == :skipped
      } else if saved.first_where(each => each.0 == line.0) is some((_, first)) {
        expect outcome == if first.event == line.1.event { :repeated } else { :conflict }
      } else {
        expect outcome is :saved | :reload_not_repeated
        if name_their_reloads(saved) {
          expect (outcome is :saved) == name_their_reloads(saved + [line])
        }

        saved.push(line)
      }
    }
  }

  expect state.reports_of(ania) == saved.sorted_by(each => each.0)
}

test "a server holds a thousand stories, and a retry still succeeds when it's full" {
  var state = State {}
  story = forest.sample.story()
  for i in 0..1_000 { expect state.add_story("s{i}", story) == :loaded }

  expect state.add_story("another", story) == :full and state.add_story("s0", story) == :loaded
}

test "the store's rules refuse to change or remove a story, a report or a departure" {
  var before = state_with(forest.sample)
  _ = before.add_reports(datagram_of("1 scene las; 2 scene młyn"))

  var after = copy before, tx = saved_state.fake_tx("", Moment.epoch())
  key: ReportKey = ("puszcza", "ania", "1", 1)
  match each(0..5) {
    0 => after.stories.remove("puszcza")
    1 => after.stories.put("puszcza", Frozen.of(samples.story_of("scene a")))
    2 => after.reports.remove(key)
    3 => after.departures.remove(("puszcza", "ania", "1", 2))
    else => after.reports.put(key, Report { scene: "most", event: :save })
  }

  saved_state.run_rules(before, after, edit tx)
  expect tx.broken_rule is not none
}
