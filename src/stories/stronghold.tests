// A story whose only way from the bridge to the treasury is through the dungeon, and what is sent
// by builds that have scenes or choices which it lacks.
import ../samples { Play, Sample }
import ../states { ask, state_after_faulty }

pub const sample: Sample = Sample { name: "gród", text }
pub const second_copy: Sample = Sample { name: "zamek2", text }

const text: Text = """
  scene karczma
    choice walcz most
    choice uciekaj las
  scene most
    next loch
  scene loch
    next skarbiec
  scene las
  scene skarbiec
  """

pub const at_inn: Text = "1 scene karczma walcz uciekaj"
const to_bridge: Text = "{at_inn}; 2 choice karczma walcz uciekaj; 3 scene most"

// She saves in a scene that has no valid name, and reloads it to undo a choice.
pub const olga: List<Text> = [
  at_inn,
  "2 scene tunel/a; 3 save tunel/a",
  "4 scene karczma walcz uciekaj; 5 choice karczma walcz uciekaj",
  "6 reload tunel/a 3 0; 7 scene karczma walcz uciekaj; 8 choice karczma uciekaj walcz",
]

// He goes around the dungeon, by a scene that the story lacks.
pub const piotr: List<Text> = ["{to_bridge}; 4 scene tunel; 5 scene skarbiec"]

// She takes a choice that the story lacks, and its report is late.
pub const renata: List<Text> = ["{to_bridge}; 5 scene skarbiec", "4 choice most skrót"]

// He's only offered one.
pub const stas: List<Text> = ["{to_bridge}; 4 scene loch nowy/2; 5 scene skarbiec"]

// She leaves the story, and then reloads.
pub const tola: List<Text> = [
  "{at_inn}; 2 save karczma; 3 choice karczma walcz uciekaj; 4 scene tunel; 5 reload karczma 2 0",
]

// She leaves it before a reload that's lost, and that report arrives first.
pub const ula: List<Text> = ["2 scene tunel", "{at_inn}; 9 reload most 8 7"]

// She has saved in two scenes that the story lacks, and Zosia twice in one.
pub const wanda: List<Text> = ["{at_inn}; 6 reload tunel 3 0; 7 reload grota 5 0"]
pub const zosia: List<Text> = ["{at_inn}; 6 reload tunel 3 0; 7 reload tunel 5 0"]

// He chooses the forest and reloads, and his last report leaves the story.
pub const cezary: List<Text> = [
  "{at_inn}; 2 save karczma; 3 choice karczma uciekaj walcz; 5 reload karczma 2 0; 6 scene tunel",
]

pub const playtest: List<Play> = [
  ("olga 1", olga),
  ("piotr 1", piotr),
  ("renata 1", renata),
  ("staś 1", stas),
  ("tola 1", tola),
  ("ula 1", ula),
  ("wanda 1", wanda),
  ("zosia 1", zosia),
  ("cezary 1", cezary),
]

// Asks about a story that just this tester has played. Semicolons separate the answer's lines.
pub fn ask_after(tester: Str, datagrams: [Text], request: Str) -> Text {
  ask(state_after_faulty(sample, [("{tester} 1", datagrams.list())]), request).join("; ")
}
