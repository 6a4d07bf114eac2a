// The story in README.md's example.
import ../samples { Sample }

pub const sample: Sample = Sample { name: "zamek", text }

const text: Text = """
  scene karczma
    choice walcz most
    choice uciekaj las
  scene most
    next loch
  scene loch
  scene las
  scene skarbiec
  """
