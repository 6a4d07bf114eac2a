// The story that most tests use. Both ways through the forest lead to the bridge, and only the
// bridge leads to the gate.
import ../samples { Sample }

pub const sample: Sample = Sample { name: "puszcza", text }

const text: Text = """
  scene karczma
    choice las las
    choice rzeka rzeka
  scene las
    next most
  scene rzeka
    next most
  scene most
    choice zapłać brama
    choice walcz loch
    choice przekup brama
  scene loch
    next karczma
  scene brama
    next wieża
  scene wieża
  scene skarbiec
  """
