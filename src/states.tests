// Fills a state with reports and asks it questions, without running the server.
import ./queries
import ./reports { Number, PlaythroughId }
import ./samples { Play, Sample }
import ./state { State }

pub fn ask(state: State, request: Str) -> List<Text> {
  queries.answer(state, queries.parse(request))
}

pub fn state_with(sample: Sample) -> State { state_after(sample, []) }

pub fn state_after(sample: Sample, plays: [Play]) -> State {
  var state = State.new()
  add_playtest(edit state, sample, plays)
  state
}

// Loads a story, and expects each report to be saved the first time that it's sent.
pub fn add_playtest(edit state: State, sample: Sample, plays: [Play]) {
  expect state.add_story(sample.name, sample.story()) == :loaded

  var sent = Set<(PlaythroughId, Number)>()
  for datagram in sample.datagrams_of(plays) {
    for at, outcome in state.add_reports(datagram) {
      is_new = sent.add((datagram.playthrough, datagram.reports[at].0))
      expect outcome == if is_new { :saved } else { :repeated }
    }
  }
}

// This is for builds that are careless or ahead of the story, whose reports may be refused.
pub fn state_after_faulty(sample: Sample, plays: [Play]) -> State {
  var state = state_with(sample)
  _ = state.add_batch(sample.datagrams_of(plays))
  state
}
