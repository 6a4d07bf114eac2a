// The saved data, and the rules that every change to it has to follow.
import server/saved_state
import server/store
import ./names { Name }
import ./story { Story }

const max_stories = 1_000

pub type State {
  pub readonly stories: store.Table<Name, Frozen<Story>> = store.Table(max_rows: max_stories),
}

pub State is store.Tables

pub const database = saved_state.Database<State>.new()

pub State is saved_state.Stored {
  // This runs after every change, and nothing is saved if a rule is broken.
  fn rules(before: State, after: State, edit tx: saved_state.Tx) {
    stories_are_fixed = after.stories.all_old_rows(before.stories, _ => false)
    tx.guard_rule("a story is never changed or removed", stories_are_fixed)
  }
}

pub type Loading = loaded | name_taken | full

// Reports only make sense against the graph that their build had, so a story is never replaced.
// Loading the same one again succeeds, which makes it safe to retry.
pub fn State.add_story(edit self, name: Name, story: Story) -> Loading {
  if @stories.get(name) is some(saved) {
    // `==` ignores the order of scenes, but the first one is the start.
    is_same = saved.scenes == story.scenes and saved.scenes.key_at(0) == story.scenes.key_at(0)
    return if is_same { :loaded } else { :name_taken }
  }

  if @stories.size() >= max_stories { return :full }
  @stories.insert(name, Frozen.of(story))
  :loaded
}
