// Reads one playthrough from the saved reports, as a tree, as steps or as a path.
import ./choices { ChoiceId }
import ./history
import ./paths { Stop }
import ./reports { Number, PlaythroughId, Report }
import ./state { State }
import ./steps { Step }
import ./story { Story }
import ./tree { Fate, Tree }

pub fn tree_of(state: State, id: PlaythroughId) -> Tree {
  // A choice counts as kept only if it was really taken on the final route, and as undone only if
  // it was really taken off that route.
  claim every played: [Report] {
    if state.agrees_with(id, played) and state.reports_of(id).last() is some((last, _)) {
      every choice: ChoiceId {
        every fate: Fate {
          if fate is not :unsure and choices.has_taking(result, choice, fate) {
            any at in 0..played.size {
              choices.shows_taking(played[at], choice)
                and history.is_on_route(played, at + 1, last) == (fate is :kept)
            }
          }
        }
      }
    }
  }

  // The tree has each departure that's remembered, unless one of its nodes has that number.
  claim every number: Number {
    result.departures.has(number)
      == (state.has_departure(id, number) and every node in result.nodes { node.number != number })
  }

  tree.grow(state.reports_of(id), state.departures_of(id))
}

pub fn steps_of(state: State, story: Story, id: PlaythroughId) -> List<(Fate, Step)> {
  steps.of(story, story.links(), tree_of(state, id))
}

pub fn path_of(state: State, story: Story, id: PlaythroughId) -> List<Stop> {
  // A scene is shown as reported only if the tester really entered it on the final route, and not
  // just on a branch that a reload undid.
  claim every played: [Report] {
    if state.agrees_with(id, played) and state.reports_of(id).last() is some((last, _)) {
      every stop in result {
        if stop is :reported(scene) {
          any at in 0..played.size {
            played[at].scene == scene
              and played[at].event is :scene(_)
              and history.is_on_route(played, at + 1, last)
          }
        }
      }
    }
  }

  paths.of(steps_of(state, story, id))
}
