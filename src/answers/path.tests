// PATH.
import ../samples { Sample }
import ../states { ask, state_after }
import ../stories/example
import ../stories/forest
import ../stories/manor
import ../stories/stronghold

fn path_after(lines: Str) -> Text {
  [line] = ask(state_after(forest.sample, [("ania 1", [lines])]), "PATH puszcza ania 1")
    else panic("it's one line")
  line
}

test "an inferred scene in a path is labeled, until its own report arrives" {
  expect path_after("1 scene karczma; 2 choice karczma las; 4 scene most")
    == "karczma > ? > las (inferred) > most"
  expect path_after("1 scene karczma; 2 choice karczma las; 3 scene las; 4 scene most")
    == "karczma > las > most"
  expect path_after("9 reload most 5 0") == "? > karczma (inferred) > most (inferred)"
}

test "breaks make one ? unless there's a scene between them" {
  expect path_after("1 scene karczma; 3 save karczma; 5 choice karczma las; 6 scene wieża")
    == "karczma > ? > wieża"
  expect path_after("1 scene karczma; 2 choice karczma las; 4 save las; 6 save las")
    == "karczma > ? > las (inferred) > ?"
}

test "a choice, a save or a reload adds no scene to a path, even as its only report" {
  expect path_after(each("1 choice karczma las", "1 save karczma", "2 reload obóz 1 0")) == "?"
}

test "a path has a scene twice in a row if it was entered twice" {
  circle = Sample { name: "koło", text: "scene a\nnext a" }
  state = state_after(circle, [("ania 1", ["1 scene a; 2 scene a"])])
  expect ask(state, "PATH koło ania 1") == ["a > a"]
}

test "a path has no scene and no break from a branch that's undone or unsure" {
  begins = "1 scene karczma; 2 save karczma; 3 choice karczma las; 5 scene most; 6 scene skarbiec"
  expect path_after("{begins}; 9 reload karczma 2 0; 10 choice karczma rzeka; 11 scene rzeka")
    == "karczma > rzeka"
  expect path_after("{begins}; 12 reload karczma 11 10") == "karczma > ?"
}

test "PATH gives the scenes of the final route on one line" {
  state = state_after(manor.sample, manor.playtest)
  expect ask(state, "PATH dwór gosia 1") == ["brama > sień > piwnica > sala"]
  expect ask(state, "PATH dwór ewa 1") == ["brama > sień > sala"]
  expect ask(state, "PATH dwór janek 1") == ["brama > sień"]
  expect ask(state, "PATH dwór lena 1") == ["brama"]
  expect ask(state, "PATH dwór kasia 1") == ["brama > sień > sala"]
  expect ask(state, "PATH dwór hela 1") == ["brama > ? > sień (inferred) > sala"]
}

test "late reports close a break in a path" {
  expect ask(state_after(manor.sample, [("marta 1", [manor.marta[0]])]), "PATH dwór marta 1")
    == ["brama > sień > ? > sala"]
  expect ask(state_after(manor.sample, [("marta 1", manor.marta)]), "PATH dwór marta 1")
    == ["brama > sień > piwnica > sala"]
}

test "a debug jump is a break in a path, and makes one with the gap before it" {
  expect ask(state_after(manor.sample, [("nina 1", manor.nina)]), "PATH dwór nina 1")
    == ["? > wieża > ogród > ? > wieża"]
}

test "a path may end with a break" {
  expect ask(state_after(example.sample, example.playtest), "PATH zamek celina 1")
    == ["karczma > ?"]
}

test "a path has no inferred scene where the build reported another" {
  expect stronghold.ask_after("piotr", stronghold.piotr, "PATH gród piotr 1")
    == "karczma > most > ? > skarbiec"
}

test "taking a choice that the story lacks leaves it, and being offered one doesn't" {
  expect stronghold.ask_after("renata", stronghold.renata[..1], "PATH gród renata 1")
    == "karczma > most > ? > loch (inferred) > skarbiec"
  expect stronghold.ask_after("renata", stronghold.renata, "PATH gród renata 1")
    == "karczma > most > ? > skarbiec"
  expect stronghold.ask_after("staś", stronghold.stas, "PATH gród staś 1")
    == "karczma > most > ? > loch (inferred) > skarbiec"
}
