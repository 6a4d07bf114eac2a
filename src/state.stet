// The saved data, and the rules that every change to it has to follow.
import server/saved_state
import server/store
import ./names { Name }
import ./reports { Datagram, Number, PlaythroughId, Report }
import ./story { Story }

const max_stories = 1_000
const max_reports_per_story = 1_000_000

// The story, the tester, the playthrough's name and the report's number.
type ReportKey = (Name, Name, Name, Number)

pub type State {
  pub readonly stories: store.Table<Name, Frozen<Story>> = store.Table(max_rows: max_stories),
  reports: store.Table<ReportKey, Report> = store.Table(),
}

pub State is store.Tables

pub const database = saved_state.Database<State>.new()

pub fn State.new() -> State { State {} }

pub State is saved_state.Stored {
  // This runs after every change, and nothing is saved if a rule is broken.
  fn rules(before: State, after: State, edit tx: saved_state.Tx) {
    stories_are_fixed = after.stories.all_old_rows(before.stories, _ => false)
    tx.guard_rule("a story is never changed or removed", stories_are_fixed)

    reports_are_fixed = after.reports.all_old_rows(before.reports, _ => false)
    tx.guard_rule("a report is never changed or removed", reports_are_fixed)
  }
}

// ## Stories

pub type Loading = loaded | name_taken | full

// Reports only make sense against the graph that their build had, so a story is never replaced.
// Loading the same one again succeeds, which makes it safe to retry.
pub fn State.add_story(edit self, name: Name, story: Story) -> Loading {
  if @stories.get(name) is some(saved) {
    // `==` ignores the order of scenes, but the first one is the start.
    is_same = saved.scenes == story.scenes and saved.scenes.key_at(0) == story.scenes.key_at(0)
    return if is_same { :loaded } else { :name_taken }
  }

  if @stories.size() >= max_stories { return :full }
  @stories.insert(name, Frozen.of(story))
  :loaded
}

// ## Reports

pub type Outcome =
  | saved
  | repeated  // It had been saved already.
  | unknown_story
  | unknown_scene
  | unknown_choice
  | conflict  // It contradicts a report that was saved earlier.
  | story_full
  | skipped  // It follows a reload that was refused.

// Returns an outcome for each of the datagram's reports.
pub fn State.add_reports(edit self, datagram: Datagram) -> List<Outcome> {
  story = @stories.get(datagram.playthrough.story)
    else return datagram.reports.map(_ => Outcome.unknown_story)

  var outcomes = List<Outcome>(), has_reload_failed = false
  for (number, report) in datagram.reports {
    is_reload = report.event is :reload(_)
    outcome = if has_reload_failed and not is_reload {
      Outcome.skipped
    } else {
      @add_report(story, datagram.playthrough, number, report)
    }

    if is_reload { has_reload_failed = not (outcome is :saved | :repeated) }
    outcomes.push(outcome)
  }

  outcomes
}

fn State.add_report(
  edit self,
  story: Story,
  id: PlaythroughId,
  number: Number,
  report: Report,
) -> Outcome {
  scene = story.scenes.get(report.scene) else return :unknown_scene
  if not report.event.offered().all(choice => scene.choices.has(choice)) { return :unknown_choice }

  key: ReportKey = (id.story, id.tester, id.name, number)
  if @reports.get(key) is some(saved) {
    return if saved == report { :repeated } else { :conflict }
  }

  playthrough = (id.story, id.tester, id.name)
  earlier = @reports.all().under(playthrough).before(key).reversed().limit(1).values()
  later = @reports.all().under(playthrough).after(key).limit(1).values()
  if not can_follow(report, earlier.first()?.latest_reload) { return :conflict }
  if later is [next] and not can_follow(next, report.latest_reload) { return :conflict }

  if @report_count(id.story) >= max_reports_per_story { return :story_full }
  @reports.insert(key, report)
  :saved
}

// Neighboring reports have to agree on the latest reload, unless the second one is a new reload.
// So a gap can hide a reload only if it ends at another.
fn can_follow(report: Report, latest_reload: Number?) -> Bool {
  report.event is :reload(_) or report.latest_reload == latest_reload
}

pub fn State.report_count(self, story_name: Name) -> Int { @reports.count_under(story_name) }

// The reports are in order of their numbers.
pub fn State.reports_of(self, id: PlaythroughId) -> List<(Number, Report)> {
  @reports.all().under((id.story, id.tester, id.name)).map(row => (row.key().3, row.value()))
}

// Returns a story's playthroughs, sorted by tester and then by name.
pub fn State.playthroughs_of(self, story_name: Name) -> List<PlaythroughId> {
  var found = List<PlaythroughId>(), next = @reports.all().under(story_name).limit(1).keys()
  while next is [(_, tester, name, _)] {
    found.push(PlaythroughId { story: story_name, tester, name })
    end: ReportKey = (story_name, tester, name, reports.max_number)
    next = @reports.all().under(story_name).after(end).limit(1).keys()
  }

  found
}
