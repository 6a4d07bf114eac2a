// A playthrough's final route as just its scenes, for writers to paste as one line.
import ./names { Name }
import ./steps { Step }
import ./tree { Fate }

pub type Stop =
  | reported(Name)
  | inferred(Name)
  | missing  // The route breaks here, with one or more `lost`, `jump` or `unknown` steps.

pub fn of(played: [(Fate, Step)]) -> List<Stop> {
  // The path has just the scenes of the kept steps, in order, and each is reported or inferred as
  // its step is.
  claim result.filter(stop => stop is not :missing) == played.filter_map(each => kept_scene(each))

  // Breaks with no scene between them make one.
  claim every at in 1..result.size { result[at - 1] is not :missing or result[at] is not :missing }

  var path = List<Stop>()
  for (fate, step) in played {
    if fate is not :kept { continue }
    match step {
      :known(node) => if node.report.event is :scene(_) { path.push(:reported(node.report.scene)) }
      :inferred(scene) => path.push(:inferred(scene))
      :lost(_) | :jump | :unknown => if path.last() != :missing { path.push(:missing) }
    }
  }

  path
}

spec fn kept_scene(each: (Fate, Step)) -> Stop? {
  match each {
    (:kept, :known(node)) if node.report.event is :scene(_) => :reported(node.report.scene)
    (:kept, :inferred(scene)) => :inferred(scene)
    else => none
  }
}

pub fn line(path: [Stop]) -> Text { path.map(describe).join(" > ") }

// No name has a space or a `?`, so neither an inferred scene nor a break passes for a reported one.
fn describe(stop: Stop) -> Text {
  // An inferred scene is always labeled.
  claim if stop is :inferred(scene) {
    result.starts_with(scene) and result.ends_with(" (inferred)")
  }

  match stop {
    :reported(scene) => scene
    :inferred(scene) => "{scene} (inferred)"
    :missing => "?"
  }
}
