// Reads what a writer sends, a request at a time. A request is one line, except for a LOAD.
import server/listener

const max_line_bytes = 1_024
const max_story_lines = 200_000
const max_story_bytes = 16 << 20

pub type Request =
  | blank
  | load(name: Text, lines: List<Text>)
  | unfinished_load  // The writer stopped sending, or ran out of time, before its END.
  | status
  | question(line: Text)  // This is any other line, even one that's no command.

// Fails with a listener.EndReason if the connection is to end with no request to reply to.
pub fn read(edit connection: listener.Connection) -> Request {
  match read_input(edit connection) {
    :line(line) => match line.words().list() {
      [] => :blank
      ["LOAD", name] => read_load(edit connection, name)
      ["STATUS"] => :status
      else => :question(line)
    }

    // A LOAD has begun even if its first line never ends.
    :stalled(begun) if begun.words().first() == "LOAD" => :unfinished_load
    :stalled(_) => fail listener.EndReason.idle
    :closed => fail listener.EndReason.closed
  }
}

// Reads through the line "END", so that the connection is still usable if the story has a mistake.
fn read_load(edit connection: listener.Connection, name: Str) -> Request {
  var lines = List<Text>(), size = 0
  loop {
    :line(line) = read_input(edit connection) else return :unfinished_load
    if line.trim() == "END" { return :load(name, lines) }
    size += line.size
    if lines.size >= max_story_lines or size > max_story_bytes { fail listener.EndReason.too_long }
    lines.push(line)
  }
}

// ## Lines

type Input =
  | line(Text)
  | stalled(begun: Text)  // Time ran out, with this much of a line received.
  | closed

fn read_input(edit connection: listener.Connection) -> Input {
  line = read_line(edit connection) catch reason {
    return match reason {
      :idle => :stalled(connection.buffered().utf8_lossy())
      :closed => :closed
      else => fail reason
    }
  }

  :line(line)
}

// Bytes that aren't UTF-8 become a character that no name may have.
pub fn read_line(edit connection: listener.Connection) -> Text {
  line = connection.read_line(max_line_bytes) catch :closed { read_last_line(edit connection) }
  line.utf8_lossy()
}

// Once the writer has closed their sending side, what's left counts without a line end.
fn read_last_line(edit connection: listener.Connection) -> List<u8> {
  // The longest line may have a CR after it, and it takes one more byte to show that one is longer.
  line = connection.read_some(max_line_bytes + "\r".size + 1)
  if (line.strip_suffix("\r") else line).size > max_line_bytes { fail listener.EndReason.too_long }
  line
}
