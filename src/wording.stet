// Words the lines of answers. README.md shows each kind.
import ./popularity
import ./steps { Step }
import ./tree { Fate, Node }

// ## One playthrough

pub fn tree_lines(played: [(Fate, Step)]) -> List<Text> {
  played.map(((fate, step)) => "{fate.name} {describe_step(step)}")
}

pub fn route_lines(played: [(Fate, Step)]) -> List<Text> {
  played.filter_map(((fate, step)) => {
    if fate is :kept and not is_save_or_reload(step) { describe_step(step) } else { none }
  })
}

fn is_save_or_reload(step: Step) -> Bool {
  step is :known(node) and node.report.event is :save | :reload(_)
}

fn describe_step(step: Step) -> Text {
  // An inferred scene is labeled, and only a known step begins with a number.
  claim result.starts_with("- inferred ") == (step is :inferred(_))
  claim result.size > 0 and result[0].is_digit() == (step is :known(_))

  match step {
    :known(node) => describe_node(node)
    :lost(count) => "- lost {count}"
    :inferred(scene) => "- inferred {scene}"
    :jump => "- jump"
    :unknown => "- unknown"
  }
}

fn describe_node(node: Node) -> Text {
  scene = node.report.scene
  match node.report.event {
    :scene(_) => "{node.number} scene {scene}"
    :choice(taken, _) => "{node.number} choice {scene} {taken}"
    :save if node.is_recovered => "{node.number} save {scene} recovered"
    :save => "{node.number} save {scene}"
    :reload(save) => "{node.number} reload {scene} {save.number}"
  }
}

// ## Counts

pub fn choice_line(row: popularity.Row) -> Text {
  counts = row.counts
  percent = if counts.popularity() is some(number) { "{number}%" } else { "-" }
  "{row.scene} {row.choice} offered={counts.offered} taken={counts.taken} kept={counts.kept} "
    + "undone={counts.undone} unsure={counts.unsure} popularity={percent}"
}
