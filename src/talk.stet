// Handles one writer's connection: it signs them in, and then runs each of their commands.
import cores
import server/auth_throttle
import server/config
import server/listener
import server/rules
import server/saved_state
import ./collector { Counters }
import ./names
import ./queries
import ./replies
import ./requests
import ./state { database }
import ./story

pub const options: listener.Options = listener.Options {
  files_per_connection: 0,
  idle_timeout: 10m,
  request_read_timeout: 60s,
  shutdown_timeout: 4s,
}

pub fn handle_connection(edit connection: listener.Connection, writers: config.Tokens) {
  // Nothing is read or changed for a client until its token has been accepted, so no reply to a
  // stranger can depend on a story or a report.
  claim before run_commands(_) {
    any auth_throttle.verify_token_text(_, _, tokens) returned outcome {
      outcome is :valid(_) and identical(tokens, writers)
    }
  }

  claim never uses saved_state.Store except [run_commands]
  claim never uses Counters except [run_commands]

  connection.mark_idle()
  line = requests.read_line(edit connection)
  token = parse_token(line) else return connection.send("ERR sign_in_first\n")

  match auth_throttle.verify_token_text(connection.socket, token, writers) {
    :valid(_) => {
      connection.send("OK\n")
      run_commands(edit connection)
    }
    :invalid => connection.send("ERR bad_token\n")
    :try_later => connection.send("ERR try_later\n")
  }
}

// The token is all that follows AUTH, without the spaces at either end.
fn parse_token(line: Str) -> Str? {
  ["AUTH", _, ..] = line.words().list() else return none
  line.trim().trim_prefix("AUTH").trim()
}

expect parse_token(each("AUTH a  b", "  AUTH  a  b ", "AUTH\ta  b\t")) == "a  b"
expect parse_token(each("", "AUTH", "AUTH  ", "AUTHa b", "auth a")) is none

fn run_commands(edit connection: listener.Connection) {
  loop {
    // A reply that's held back would wait for a long answer, or be lost if memory ran out.
    connection.flush()
    connection.mark_idle()  // A shutdown doesn't wait for a connection that is between requests.
    match requests.read(edit connection) {
      :blank => {}
      :load(name, lines) => connection.send("{load(name, lines)}\n")
      :unfinished_load => return connection.send("ERR unfinished\n")
      :status => replies.send_listing(edit connection, Counters.lines())
      :question(line) => {
        lines = answer(line) catch queries.Refusal(refusal) {
          connection.send("ERR {refusal.name}\n")

          // If this was a mistyped LOAD, the story's lines mustn't run as commands.
          if refusal is :unknown_command { return }
          continue
        }

        replies.send_listing(edit connection, lines)
      }
    }
  }
}

// The answer comes from one snapshot, and reports go on being collected while it's worked out.
fn answer(line: Str) -> List<Text> {
  query = queries.parse(line)
  snapshot = database.state()
  cores.compute(() => queries.answer(snapshot, query)) else fail listener.EndReason.aborted
}

// Replies once the story is on disk.
fn load(word: Str, lines: [Text]) -> Text {
  name = names.parse(word) else return "ERR bad_name"
  parsed = story.parse(lines) catch mistake {
    return "ERR {mistake.problem.name} line={mistake.line_number}"
  }

  loading = database.change(
    rules.no_caller(),
    (state, _) => state.add_story(name, parsed),
  ) catch e {
    Log.line("can't save a story: {e}")
    return "ERR try_later"
  }

  match loading {
    :loaded => "OK"
    :name_taken => "ERR name_taken"
    :full => "ERR too_many_stories"
  }
}
