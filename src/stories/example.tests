// The story in README.md's example, and what its testers send.
import ../samples { Sample }

pub const sample: Sample = Sample { name: "zamek", text }

const text: Text = """
  scene karczma
    choice walcz most
    choice uciekaj las
  scene most
    next loch
  scene loch
  scene las
  scene skarbiec
  """

pub const lucja: List<Text> = [
  "1 scene karczma walcz uciekaj; 2 save karczma; 3 choice karczma walcz uciekaj; 6 save loch; "
    + "7 reload karczma 2 0; 8 choice karczma uciekaj walcz; 9 scene las",
]
