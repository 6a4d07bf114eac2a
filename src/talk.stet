// Handles one writer's connection: it reads each command, and sends the reply.
import cores
import net
import server/auth_throttle
import server/config
import server/listener
import server/rules
import server/saved_state
import ./collector { Counters }
import ./names
import ./queries
import ./state { database }
import ./story

const max_line_bytes = 1_024
const max_story_lines = 200_000
const max_story_bytes = 16 << 20
const max_piece_bytes = 128 << 10

pub const options: listener.Options = listener.Options {
  files_per_connection: 0,
  idle_timeout: 10m,
  request_read_timeout: 60s,
  shutdown_timeout: 4s,
}

pub fn handle_connection(edit connection: listener.Connection, writers: config.Tokens) {
  // Nothing is read or changed for a client until its token has been accepted, so no reply to a
  // stranger can depend on a story or a report.
  claim before run_commands(_) {
    any auth_throttle.verify_token_text(_, _, tokens) returned outcome {
      outcome is :valid(_) and identical(tokens, writers)
    }
  }

  claim never uses saved_state.Store except [run_commands]
  claim never uses Counters except [run_commands]

  connection.mark_idle()
  line = read_line(edit connection)
  token = parse_token(line) else return connection.send("ERR sign_in_first\n")

  match auth_throttle.verify_token_text(connection.socket, token, writers) {
    :valid(_) => {
      connection.send("OK\n")
      run_commands(edit connection)
    }
    :invalid => connection.send("ERR bad_token\n")
    :try_later => connection.send("ERR try_later\n")
  }
}

// The token is all that follows AUTH, without the spaces at either end.
fn parse_token(line: Str) -> Str? {
  ["AUTH", _, ..] = line.words().list() else return none
  line.trim().trim_prefix("AUTH").trim()
}

expect parse_token(each("AUTH a  b", "  AUTH  a  b ", "AUTH\ta  b\t")) == "a  b"
expect parse_token(each("", "AUTH", "AUTH  ", "AUTHa b", "auth a")) is none

fn run_commands(edit connection: listener.Connection) {
  loop {
    // A reply that's held back would wait for a long answer, or be lost if memory ran out.
    connection.flush()
    connection.mark_idle()  // A shutdown doesn't wait for a connection that is between requests.
    line = read_line(edit connection) catch :idle {
      // A LOAD has begun even if its first line never ends.
      is_load = connection.buffered().utf8_lossy().words().first() == "LOAD"
      if is_load { return connection.send("ERR unfinished\n") }
      fail listener.EndReason.idle
    }

    words = line.words().list()
    match words {
      [] => {}
      ["LOAD", name] => {
        lines = read_story_lines(edit connection) catch :closed | :idle {
          return connection.send("ERR unfinished\n")
        }

        connection.send("{load(name, lines)}\n")
      }
      ["STATUS"] => send_listing(edit connection, Counters.lines())
      [command, ..] => {
        lines = answer(command, words[1..]) catch queries.Refusal(refusal) {
          connection.send("ERR {refusal.name}\n")

          // If this was a mistyped LOAD, the story's lines mustn't run as commands.
          if refusal is :unknown_command { return }
          continue
        }

        send_listing(edit connection, lines)
      }
    }
  }
}

// The answer comes from one snapshot, and reports go on being collected while it's worked out.
fn answer(command: Str, words: [Str]) -> List<Text> {
  query = queries.parse(command, words)
  snapshot = database.state()
  cores.compute(() => queries.answer(snapshot, query)) else fail listener.EndReason.aborted
}

// If the connection's task ends partway through an answer, nothing may be sent after it, or the
// writer would read it as part of the answer.
unique type BegunAnswer { socket: net.ConnId } cleanup net.reset(socket)

fn send_listing(edit connection: listener.Connection, lines: [Text]) {
  // The memory for sending is taken first, while running out of it can still get its own reply.
  var piece = "OK {lines.size}\n"
  piece.reserve(min(lines.sum(line => line.size + 1), max_piece_bytes))

  begun = BegunAnswer { socket: connection.socket }
  for line in lines {
    if piece.size + line.size >= max_piece_bytes {
      connection.send(piece)
      piece.clear()
    }

    // A path may be 100 MB long, and isn't copied.
    if line.size >= max_piece_bytes { connection.send(line) } else { piece.add(line) }
    piece.push('\n')
  }

  connection.send(piece)
  connection.flush()
  begun.cancel_cleanup()
}

// Bytes that aren't UTF-8 become a character that no name may have.
fn read_line(edit connection: listener.Connection) -> Text {
  line = connection.read_line(max_line_bytes) catch :closed { read_last_line(edit connection) }
  line.utf8_lossy()
}

// Once the writer has closed their sending side, what's left counts without a line end.
fn read_last_line(edit connection: listener.Connection) -> List<u8> {
  line = connection.read_some(max_line_bytes + 2)
  if (line.strip_suffix("\r") else line).size > max_line_bytes { fail listener.EndReason.too_long }
  line
}

// Reads through the line "END", so that the connection is still usable if the story has a mistake.
fn read_story_lines(edit connection: listener.Connection) -> List<Text> {
  var lines = List<Text>(), size = 0
  loop {
    line = read_line(edit connection)
    if line.trim() == "END" { return lines }
    size += line.size
    if lines.size >= max_story_lines or size > max_story_bytes { fail listener.EndReason.too_long }
    lines.push(line)
  }
}

// Replies once the story is on disk.
fn load(word: Str, lines: [Text]) -> Text {
  name = names.parse(word) else return "ERR bad_name"
  parsed = story.parse(lines) catch mistake {
    return "ERR {mistake.problem.name} line={mistake.line_number}"
  }

  loading = database.change(
    rules.no_caller(),
    (state, _) => state.add_story(name, parsed),
  ) catch e {
    Log.line("can't save a story: {e}")
    return "ERR try_later"
  }

  match loading {
    :loaded => "OK"
    :name_taken => "ERR name_taken"
    :full => "ERR too_many_stories"
  }
}

pub fn send_goodbye(socket: net.Conn, reason: listener.EndReason) {
  match reason {
    :full => _ = Net.write(socket, "ERR try_later\n")
    :too_long => _ = Net.write(socket, "ERR too_long\n")
    :stopped(:memory) => send_before_reset(socket, "ERR out_of_memory\n")
    :draining | :idle | :stopped(_) | :closed | :aborted => {}
  }
}

// The listener resets a connection whose task was stopped, and that can lose what the writer hasn't
// read. So this waits for them to hang up, for as long as the listener lets it.
fn send_before_reset(socket: net.Conn, reply: Str) {
  _ = Net.write(socket, reply)
  Net.shutdown(socket)

  var unwanted = List<u8>()
  while Net.read(socket, edit unwanted, 16 << 10) is :ok(_) { unwanted.clear() }
}
