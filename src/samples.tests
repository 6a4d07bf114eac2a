// A small story, and short ways to write reports, for the other tests.
import sha256
import ./reports { Datagram }
import ./story { Story }

// Both ways through the forest lead to the bridge, and only the bridge leads to the gate.
pub const castle_text: Str = """
  scene karczma
    choice las las
    choice rzeka rzeka
  scene las
    next most
  scene rzeka
    next most
  scene most
    choice zapłać brama
    choice walcz loch
    choice przekup brama
  scene loch
    next karczma
  scene brama
    next wieża
  scene wieża
  scene skarbiec
  """

pub fn story_of(text: Str) -> Story { story.parse(text.lines().map(line => copy line)) }

pub fn castle() -> Story { story_of(castle_text) }

// The reports are separated by semicolons.
pub fn datagram_of(lines: Str, header: Str = "zamek ania 1") -> Datagram {
  reports.parse("key {header}\n{lines.replace(";", "\n")}", sha256.sha256("key"))
}
