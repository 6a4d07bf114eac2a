// Words the lines of answers. paths.stet words a path.
import ./coverage
import ./names { Name }
import ./popularity
import ./regrets
import ./reports { Number, PlaythroughId, Report }
import ./steps { Step }
import ./story { Story }
import ./tree { Fate, Node, Tree }
import ./verdicts { Verdict }

// ## Listings

pub fn story_line(name: Name, story: Story, report_count: Int) -> Text {
  "{name} scenes={story.scenes.size} reports={report_count}"
}

pub fn playthrough_line(id: PlaythroughId, reported: [(Number, Report)]) -> Text {
  (last_number, last) = reported.last() else panic("a playthrough is known by its reports")
  reloads = reported.count(((_, report)) => report.event is :reload(_))
  "{id.tester} {id.name} reports={reported.size} lost={last_number - reported.size} "
    + "reloads={reloads} last={last.scene}"
}

pub fn takeback_line(id: PlaythroughId, grown: Tree, number: Number, verdict: Verdict) -> Text {
  "{id.tester} {id.name} {number} {describe_verdict(grown, verdict)}"
}

fn describe_verdict(grown: Tree, verdict: Verdict) -> Text {
  match verdict {
    :changed(other) => "changed {grown.nodes[other.at].number} {other.choice}"
    :repeated(other) => "repeated {grown.nodes[other.at].number} {other.choice}"
    :swept => "swept"
    :open => "open"
    :unclear => "unclear"
  }
}

// ## One playthrough

pub fn tree_lines(played: [(Fate, Step)]) -> List<Text> {
  played.map(((fate, step)) => "{fate.name} {describe_step(step)}")
}

pub fn route_lines(played: [(Fate, Step)]) -> List<Text> {
  played.filter_map(((fate, step)) => {
    if fate is :kept and not is_save_or_reload(step) { describe_step(step) } else { none }
  })
}

fn is_save_or_reload(step: Step) -> Bool {
  step is :known(node) and node.report.event is :save | :reload(_)
}

fn describe_step(step: Step) -> Text {
  // An inferred scene is labeled, and only a known step begins with a number.
  claim result.starts_with("- inferred ") == (step is :inferred(_))
  claim result.size > 0 and result[0].is_digit() == (step is :known(_))

  match step {
    :known(node) => describe_node(node)
    :lost(count) => "- lost {count}"
    :inferred(scene) => "- inferred {scene}"
    :jump => "- jump"
    :unknown => "- unknown"
  }
}

fn describe_node(node: Node) -> Text {
  scene = node.report.scene
  match node.report.event {
    :scene(_) => "{node.number} scene {scene}"
    :choice(taken, _) => "{node.number} choice {scene} {taken}"
    :save if node.is_recovered => "{node.number} save {scene} recovered"
    :save => "{node.number} save {scene}"
    :reload(save) => "{node.number} reload {scene} {save.number}"
  }
}

// ## Counts

pub fn choice_line(row: popularity.Row) -> Text {
  counts = row.counts
  percent = if counts.popularity() is some(number) { "{number}%" } else { "-" }
  "{row.scene} {row.choice} offered={counts.offered} taken={counts.taken} kept={counts.kept} "
    + "undone={counts.undone} unsure={counts.unsure} popularity={percent}"
}

pub fn regret_line(row: regrets.Row) -> Text {
  regret = popularity.percentage(row.changed, row.taken)
  instead = row.instead.map(((other, count)) => "{other}:{count}").join(",")
  "{row.scene} {row.choice} taken={row.taken} changed={row.changed} "
    + "repeated={row.repeated} swept={row.swept} open={row.open} "
    + "unclear={row.unclear} regret={regret}% instead={instead}"
}

pub fn scene_line(row: coverage.Row) -> Text {
  "{row.scene} reported={row.counts.reported} inferred={row.counts.inferred}"
}
