// A story whose only way from the bridge to the treasury is through the dungeon, for builds that
// have another.
import ../samples { Sample }

pub const sample: Sample = Sample { name: "gród", text }

const text: Text = """
  scene karczma
    choice walcz most
    choice uciekaj las
  scene most
    next loch
  scene loch
    next skarbiec
  scene las
  scene skarbiec
  """
