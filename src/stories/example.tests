// The story in README.md's example, and what its testers send.
import ../samples { Play, Sample }
import ../state { State }
import ../states { state_after }

pub const sample: Sample = Sample { name: "zamek", text }

const text: Text = """
  scene karczma
    choice walcz most
    choice uciekaj las
  scene most
    next loch
  scene loch
  scene las
  scene skarbiec
  """

pub const lucja: List<Text> = [
  "1 scene karczma walcz uciekaj; 2 save karczma; 3 choice karczma walcz uciekaj; 6 save loch; "
    + "7 reload karczma 2 0; 8 choice karczma uciekaj walcz; 9 scene las",
]

pub const ania: List<Text> = [
  "1 scene karczma walcz uciekaj; 2 choice karczma walcz uciekaj; 3 scene most; 4 save most",
  "5 scene loch",
  "9 reload most 7 6; 10 scene loch",
]

pub const celina: List<Text> = [
  "1 scene karczma walcz uciekaj; 2 save karczma; 3 choice karczma walcz uciekaj",
  "7 reload karczma 2 0; 8 choice karczma uciekaj walcz",
]

pub const basia: List<Text> = [
  "1 scene karczma walcz uciekaj; 3 choice karczma walcz uciekaj; 4 scene most",
  "8 reload most 7 6",
]

pub const dorota: List<Text> = [
  "1 scene karczma walcz uciekaj; 2 choice karczma walcz uciekaj; 4 reload karczma 1 0",
]

pub const playtest: List<Play> = [
  ("łucja 1", lucja),
  ("ania 1", ania + ["12 reload most 4 0"]),
  ("basia 1", basia),
  ("celina 1", celina + ["12 reload karczma 11 10"]),
  ("dorota 1", dorota),
]

// README.md's playthrough, and then some datagrams from another tester.
pub fn state_with_tester(tester: Str, datagrams: List<Text>) -> State {
  state_after(sample, [("łucja 1", lucja), ("{tester} 1", datagrams)])
}
