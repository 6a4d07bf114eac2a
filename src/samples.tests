// Short ways to write stories and reports, for the other tests.
import sha256
import ./names { Name }
import ./reports { Datagram }
import ./story { Story }

// A story, and the name that it's loaded under. Those that several tests use are in stories/.
pub data Sample { name: Name, text: Text }

pub fn story_of(text: Str) -> Story { story.parse(text.lines().map(line => copy line)) }

pub fn Sample.story(self) -> Story { story_of(@text) }

// The reports are separated by semicolons.
pub fn datagram_of(lines: Str, header: Str = "puszcza ania 1") -> Datagram {
  reports.parse("key {header}\n{lines.replace(";", "\n")}", sha256.sha256("key"))
}

// A playthrough, as "TESTER PLAYTHROUGH", and the reports in each of its datagrams.
pub type Play = (Text, List<Text>)

pub fn Sample.datagrams_of(self, plays: [Play]) -> List<Datagram> {
  plays.flat_map(((id, datagrams)) => datagrams.map(lines => datagram_of(lines, "{@name} {id}")))
}
