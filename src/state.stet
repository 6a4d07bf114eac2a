// The saved data, and the rules that every change to it has to follow.
import server/saved_state
import server/store
import ./history { are_some_of, is_history, was_played }
import ./names { Name }
import ./reports { Datagram, Number, PlaythroughId, Report }
import ./story { Story }

const max_stories = 1_000
const max_reports_per_story = 1_000_000
const max_departures_per_story = 1_000_000

// A departure is a refused report that left the story. All that matters of it is its key.
data Departure {}

pub type State {
  pub readonly stories: store.Table<Name, Frozen<Story>> = store.Table(max_rows: max_stories),
  reports: store.Table<ReportKey, Report> = store.Table(),
  departures: store.Table<ReportKey, Departure> = store.Table(),
}

pub State is store.Tables

pub const database = saved_state.Database<State>.new()

pub fn State.new() -> State { State {} }

pub State is saved_state.Stored {
  // This runs after every change, and nothing is saved if a rule is broken.
  fn rules(before: State, after: State, edit tx: saved_state.Tx) {
    stories_are_fixed = after.stories.all_old_rows(before.stories, _ => false)
    kept_stories_are_fixed = tx.keeps_rule("a story is never changed or removed", stories_are_fixed)
    proved require kept_stories_are_fixed

    reports_are_fixed = after.reports.all_old_rows(before.reports, _ => false)
    kept_reports_are_fixed =
      tx.keeps_rule("a report is never changed or removed", reports_are_fixed)
    proved require kept_reports_are_fixed

    departures_are_fixed = after.departures.all_old_rows(before.departures, _ => false)
    kept_departures_are_fixed =
      tx.keeps_rule("a departure is never forgotten", departures_are_fixed)
    proved require kept_departures_are_fixed
  }
}

// ## Keys

// The story, the tester, the playthrough's name and the report's number.
type ReportKey = (Name, Name, Name, Number)

spec fn playthrough_in(key: ReportKey) -> PlaythroughId {
  PlaythroughId { story: key.0, tester: key.1, name: key.2 }
}

fn key_of(id: PlaythroughId, number: Number) -> ReportKey {
  // The claims below use this too, so it mustn't mix up two reports.
  claim playthrough_in(result) == id and result.3 == number

  (id.story, id.tester, id.name, number)
}

// What all of a playthrough's keys begin with.
fn prefix_of(id: PlaythroughId) -> (Name, Name, Name) { (id.story, id.tester, id.name) }

// ## Stories

pub type Loading = loaded | name_taken | full

// Reports only make sense against the graph that their build had, so a story is never replaced.
// Loading the same one again succeeds, which makes it safe to retry.
pub fn State.add_story(edit self, name: Name, story: Story) -> Loading {
  // A writer who's told that a story is loaded can rely on its scenes and its start being the ones
  // that are saved.
  claim if result is :loaded {
    @stories.row(name) is some(saved)
      and saved.scenes == story.scenes
      and saved.scenes.key_at(0) == story.scenes.key_at(0)
  }

  // A story with a new name is loaded while there's room.
  claim if (old @stories).row(name) is none and (old @stories).size() < max_stories {
    result is :loaded
  }

  if @stories.get(name) is some(saved) {
    // `==` ignores the order of scenes, but the first one is the start.
    is_same = saved.scenes == story.scenes and saved.scenes.key_at(0) == story.scenes.key_at(0)
    return if is_same { :loaded } else { :name_taken }
  }

  if @stories.size() >= max_stories { return :full }
  @stories.insert(name, Frozen.of(story))
  :loaded
}

// ## Saved reports

pub spec fn State.report_at(self, id: PlaythroughId, number: Number) -> Report? {
  @reports.row(key_of(id, number))
}

// All that's saved of this playthrough is from that history.
pub spec fn State.agrees_with(self, id: PlaythroughId, played: [Report]) -> Bool {
  is_history(played) and every number: Number {
    if @report_at(id, number) is some(report) { was_played(played, number, report) }
  }
}

// The story has the scene and the choices that the report names. A reload needs neither.
spec fn fits(story: Story, report: Report) -> Bool {
  if report.event is :reload(_) { return true }
  story.scenes.get(report.scene) is some(scene) and match report.event {
    :scene(offered) => every choice in offered { scene.choices.has(choice) }
    :choice(taken, others) => scene.choices.has(taken)
      and every choice in others { scene.choices.has(choice) }
    :save | :reload(_) => true
  }
}

pub fn State.report_count(self, story_name: Name) -> Int { @reports.count_under(story_name) }

// Returns all of a playthrough's reports, in order of their numbers.
pub fn State.reports_of(self, id: PlaythroughId) -> List<(Number, Report)> {
  claim every (number, report) in result { @report_at(id, number) == report }
  claim every number: Number {
    if @report_at(id, number) is some(report) { result.has((number, report)) }
  }

  claim history.is_rising(result)
  claim every played: [Report] {
    if @agrees_with(id, played) { are_some_of(played, result) }
  }

  var found = List<(Number, Report)>()
  for row in @reports.all().under(prefix_of(id)) {
    invariant every number: Number {
      if @report_at(id, number) is some(report) {
        found.has((number, report)) or _rest.rows_left().get(key_of(id, number)) is not none
      }
    }

    invariant history.is_rising(found)
    invariant every (number, report) in found { @report_at(id, number) == report }
    invariant every left: Number {
      if _rest.rows_left().get(key_of(id, left)) is not none {
        every (number, _) in found { number < left }
      }
    }

    key = row.key()
    prove key.0 == id.story
    prove key.1 == id.tester and key.2 == id.name
    found.push((key.3, row.value()))
  }

  found
}

// ## Departures

// A build that's ahead of the story may report a scene or a choice that the story lacks. Such a
// report is refused, but it shows that the tester left the story. So it's remembered as a
// departure, and no scene is inferred across its gap.

// The story lacks the report's scene, or the choice that it takes. What it offers doesn't matter.
fn leaves_story(story: Story, report: Report) -> Bool {
  // A report that the story accepts never leaves it, apart from a reload.
  claim if result and report.event is not :reload(_) { not fits(story, report) }

  scene = story.scenes.get(report.scene) else return true
  report.event is :choice(taken, _) and not scene.choices.has(taken)
}

pub spec fn State.has_departure(self, id: PlaythroughId, number: Number) -> Bool {
  @departures.row(key_of(id, number)) is not none
}

spec fn State.knows_of(self, id: PlaythroughId, number: Number) -> Bool {
  @has_departure(id, number) or @report_at(id, number) is not none
}

spec fn State.has_room_for_departures(self, datagram: Datagram) -> Bool {
  @departures.count_in(:under(datagram.playthrough.story)) + datagram.reports.size
    <= max_departures_per_story
}

// A number that a saved report has is in no gap, so it needn't be remembered.
fn State.add_departure(edit self, id: PlaythroughId, number: Number) {
  key = key_of(id, number)
  if @reports.has(key) or @departures.has(key) { return }
  if @departures.count_under(id.story) < max_departures_per_story {
    @departures.insert(key, Departure {})
  }
}

// Returns the numbers of the refused reports with which a playthrough left the story.
pub fn State.departures_of(self, id: PlaythroughId) -> List<Number> {
  claim every number: Number { result.has(number) == @has_departure(id, number) }

  var found = List<Number>()
  for row in @departures.all().under(prefix_of(id)) {
    invariant every number: Number {
      if @has_departure(id, number) {
        found.has(number) or _rest.rows_left().get(key_of(id, number)) is not none
      }
    }

    key = row.key()
    prove key.0 == id.story
    prove key.1 == id.tester and key.2 == id.name
    found.push(key.3)
  }

  found
}

// ## Saving a datagram

pub type Outcome =
  | saved
  | reload_not_repeated  // It's saved, but it or its neighbor was sent without its reload.
  | repeated             // It had been saved already.
  | unknown_story
  | unknown_scene
  | unknown_choice
  | conflict  // A different report has its number.
  | story_full
  | skipped  // It follows a reload that was refused.

spec fn State.has_room_for(self, datagram: Datagram) -> Bool {
  @stories.row(datagram.playthrough.story) is not none
    and @reports.count_in(:under(datagram.playthrough.story)) + datagram.reports.size
      <= max_reports_per_story
}

spec fn State.can_take(self, datagram: Datagram) -> Bool {
  @has_room_for(datagram)
    and @stories.row(datagram.playthrough.story) is some(story)
    and every (_, report) in datagram.reports { fits(story, report) }
}

pub fn State.add_batch(edit self, batch: [Datagram]) -> List<List<Outcome>> {
  var outcomes = List<List<Outcome>>()
  for datagram in batch {
    invariant every key: ReportKey {
      (old @reports).row(key) is none or identical(@reports.row(key), (old @reports).row(key))
    }

    invariant every key: ReportKey {
      (old @departures).row(key) is none
        or identical(@departures.row(key), (old @departures).row(key))
    }

    outcomes.push(@add_reports(datagram))
  }

  outcomes
}

// Returns an outcome for each of the datagram's reports.
pub fn State.add_reports(edit self, datagram: Datagram) -> List<Outcome> {
  // It only ever adds reports, and only the datagram's.
  claim every key: ReportKey {
    identical(@reports.row(key), (old @reports).row(key))
      or ((old @reports).row(key) is none
        and playthrough_in(key) == datagram.playthrough
        and @reports.row(key) is some(report)
        and datagram.reports.has((key.3, report)))
  }

  // True reports that fit the story are all saved while there's room, whichever others came first.
  // So what's saved doesn't depend on the order of datagrams, or on how often each arrives.
  claim every played: [Report] {
    if (old self).agrees_with(datagram.playthrough, played)
        and are_some_of(played, datagram.reports)
        and (old self).can_take(datagram) {
      every (number, report) in datagram.reports {
        @report_at(datagram.playthrough, number) == report
      }
    }
  }

  // Without its reload, an undone choice would count as kept. So whatever the build has sent, a
  // reload is turned away only for lack of a story or of room, or because its number is taken.
  claim if (old self).has_room_for(datagram) {
    every (number, report) in datagram.reports {
      if report.event is :reload(_) { @report_at(datagram.playthrough, number) is not none }
    }
  }

  // While there's room, a report that leaves the story is remembered as a departure, unless a saved
  // one has its number.
  claim if (old @stories).row(datagram.playthrough.story) is some(story)
      and (old self).has_room_for_departures(datagram) {
    every (number, report) in datagram.reports {
      if leaves_story(story, report) { @knows_of(datagram.playthrough, number) }
    }
  }

  // Nothing else is, and no departure is forgotten.
  claim every key: ReportKey {
    identical(@departures.row(key), (old @departures).row(key))
      or ((old @departures).row(key) is none
        and playthrough_in(key) == datagram.playthrough
        and @stories.row(key.0) is some(story)
        and any (number, report) in datagram.reports {
          number == key.3 and leaves_story(story, report)
        })
  }

  story = @stories.get(datagram.playthrough.story)
    else return datagram.reports.map(_ => Outcome.unknown_story)

  var outcomes = List<Outcome>(), has_reload_failed = false
  for at, (number, report) in datagram.reports {
    invariant @reports.count_in(:under(datagram.playthrough.story))
      <= (old @reports).count_in(:under(datagram.playthrough.story)) + at
    invariant every played: [Report] {
      if (old self).agrees_with(datagram.playthrough, played)
          and are_some_of(played, datagram.reports)
          and (old self).can_take(datagram) {
        not has_reload_failed
          and @agrees_with(datagram.playthrough, played)
          and every (done, saved) in datagram.reports[..at] {
            @report_at(datagram.playthrough, done) == saved
          }
      }
    }

    invariant @departures.count_in(:under(datagram.playthrough.story))
      <= (old @departures).count_in(:under(datagram.playthrough.story)) + at

    is_reload = report.event is :reload(_)
    outcome = if has_reload_failed and not is_reload {
      Outcome.skipped
    } else {
      @add_report(story, datagram.playthrough, number, report)
    }

    if is_reload {
      has_reload_failed = not (outcome is :saved | :reload_not_repeated | :repeated)
    }

    if leaves_story(story, report) { @add_departure(datagram.playthrough, number) }
    outcomes.push(outcome)
  }

  outcomes
}

fn State.add_report(
  edit self,
  story: Story,
  id: PlaythroughId,
  number: Number,
  report: Report,
) -> Outcome {
  claim @reports.differs_only_at(old @reports, key_of(id, number))
  claim if result is :saved | :reload_not_repeated {
    (old self).report_at(id, number) is none and @report_at(id, number) == report
  } else {
    identical(self, old self)
  }

  claim if result is :repeated | :conflict {
    @report_at(id, number) is some(saved)
      and (result is :repeated) == (saved.scene == report.scene and saved.event == report.event)
  }

  claim (result is :unknown_scene | :unknown_choice) == not fits(story, report)
  claim if result is :story_full { @reports.count_in(:under(id.story)) >= max_reports_per_story }
  claim if result is :conflict | :reload_not_repeated {
    every played: [Report] {
      not ((old self).agrees_with(id, played) and was_played(played, number, report))
    }
  }

  claim not (result is :unknown_story | :skipped)

  // A reload undoes choices wherever it leads, so it's kept even if the story lacks its scene.
  if report.event is not :reload(_) {
    scene = story.scenes.get(report.scene) else return :unknown_scene
    if not report.event.offered().all(choice => scene.choices.has(choice)) {
      return :unknown_choice
    }
  }

  key = key_of(id, number)
  if @reports.get(key) is some(saved) {
    is_same = saved.scene == report.scene and saved.event == report.event
    return if is_same { :repeated } else { :conflict }
  }

  if @report_count(id.story) >= max_reports_per_story { return :story_full }

  is_consistent = @agrees_with_neighbors(id, number, report)
  @reports.insert(key, report)
  if is_consistent { :saved } else { :reload_not_repeated }
}

// A build that doesn't repeat its reloads does no harm until one is lost, and then nothing shows
// it. This gives it away sooner.
fn State.agrees_with_neighbors(self, id: PlaythroughId, number: Number, report: Report) -> Bool {
  claim every played: [Report] {
    if @agrees_with(id, played) and was_played(played, number, report) { result }
  }

  key = key_of(id, number)
  playthrough = prefix_of(id)
  earlier = @reports.all().under(playthrough).before(key).reversed().limit(1).to_list()
  later = @reports.all().under(playthrough).after(key).limit(1).to_list()
  if earlier is [(at, other)] and not agree(number, report, at.3, other) { return false }
  if later is [(at, other)] and not agree(number, report, at.3, other) { return false }
  true
}

// If a build repeats its reloads, two reports name the same latest one, unless one of them names a
// reload that came after the other.
fn agree(number: Number, report: Report, other_number: Number, other: Report) -> Bool {
  claim every played: [Report] {
    if is_history(played)
        and was_played(played, number, report)
        and was_played(played, other_number, other) {
      result
    }
  } by {
    history.compare_reloads(played, min(number, other_number), max(number, other_number))
  }

  report.latest_reload == other.latest_reload
    or max(report.latest_reload else 0, other.latest_reload else 0) > min(number, other_number)
}

// ## Playthroughs

pub fn State.has_playthrough(self, id: PlaythroughId) -> Bool {
  not @reports.all().under(prefix_of(id)).limit(1).keys().is_empty()
}

type ByTester = Map<Name, List<PlaythroughId>>

pub fn State.playthroughs_by_tester(self, story_name: Name) -> ByTester {
  // No tester is split in two, or mixed with another.
  claim every tester, ids in result {
    every id in ids { id.story == story_name and id.tester == tester }
  }

  claim every id in @playthroughs_of(story_name) {
    result.get(id.tester) is some(ids) and ids.has(id)
  }

  @playthroughs_of(story_name).group_by(id => copy id.tester)
}

// Returns a story's playthroughs, sorted by tester and then by name. It skips from each to the
// next, which a proof can't follow, so state.tests compares it with a plain list.
pub fn State.playthroughs_of(self, story_name: Name) -> List<PlaythroughId> {
  claim every id in result { id.story == story_name }

  var found = List<PlaythroughId>(), next = @reports.all().under(story_name).limit(1).keys()
  while next is [(_, tester, name, _)] {
    id = PlaythroughId { story: story_name, tester, name }
    end = key_of(id, reports.max_number)
    found.push(id)
    next = @reports.all().under(story_name).after(end).limit(1).keys()
  }

  found
}
