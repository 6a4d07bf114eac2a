// A playthrough's final route as just its scenes, for writers to paste as one line.
import ./names { Name }
import ./steps { Step }
import ./tree { Fate }

pub type Stop =
  | reported(Name)
  | inferred(Name)
  | missing  // The route breaks here, with one or more `lost`, `jump` or `unknown` steps.

pub fn of(played: [(Fate, Step)]) -> List<Stop> {
  var path = List<Stop>()
  for (fate, step) in played {
    if fate is not :kept { continue }
    match step {
      :known(node) => if node.report.event is :scene(_) { path.push(:reported(node.report.scene)) }
      :inferred(scene) => path.push(:inferred(scene))
      :lost(_) | :jump | :unknown => if path.last() != :missing { path.push(:missing) }
    }
  }

  path
}

pub fn line(path: [Stop]) -> Text { path.map(describe).join(" > ") }

// No name has a space or a `?`, so neither an inferred scene nor a break passes for a reported one.
fn describe(stop: Stop) -> Text {
  match stop {
    :reported(scene) => scene
    :inferred(scene) => "{scene} (inferred)"
    :missing => "?"
  }
}
