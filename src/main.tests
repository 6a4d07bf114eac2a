// These tests run the real main on a simulated network, disk and clock.
import tasks
import server/scenarios { close, power_loss, start, write_bytes }

with scenarios

const writer_token = "a-writer-token-for-tests"

fn with_server(scenario: fn()) {
  scenarios.run(
    main,
    settings: ["--writers", "127.0.0.1:8090", "WRITER_TOKENS=ola:{writer_token}"],
    scenario,
  )
}

// Signs in on a new connection, and sends a request. Returns the reply, which is empty if there
// wasn't one.
fn ask(request: Str, connection: Str = "ola") -> Text {
  is_signed_in = write_bytes(connection, "AUTH {writer_token}\n", 10s).bytes() == "OK\n"
  if not is_signed_in { return "" }
  reply = write_bytes(connection, "{request}\n", 10s)
  if not reply.is_closed() { close(connection) }
  reply.bytes().utf8_lossy().trim_end()
}

// ## Signing in

test "nothing runs for a client that hasn't signed in" {
  with_server(() => {
    (greeting, expected) = each(
      ("", "ERR sign_in_first\n"),
      ("AUTH\n", "ERR sign_in_first\n"),
      ("AUTH someone-elses-long-token\n", "ERR bad_token\n"),
    )
    reply = write_bytes("stranger", "{greeting}LOAD demo\nscene theirs\nEND\n", 10s)
    expect reply.bytes() == expected and reply.is_closed()
    expect ask("LOAD demo\nscene ours\nEND") == "OK"
  })
}

// ## Loading stories

test "a loaded story survives a power failure, and is never replaced" {
  with_server(() => {
    expect ask("LOAD demo\r\nscene a\r\nscene b\r\nEND\r") == "OK"
    power_loss()
    start([])
    expect ask("LOAD demo\nscene a\nEND") == "ERR name_taken"
    expect ask("LOAD demo\nscene b\nscene a\nEND") == "ERR name_taken"
    expect ask("LOAD demo\nscene a\nscene b\nEND") == "OK"
  })
}

test "a story with a mistake isn't saved, and the writer can try again" {
  with_server(() => {
    expect ask("LOAD demo\nscene a\nnext b\nEND") == "ERR unknown_scene line=2"
    expect ask("LOAD de/mo\nscene b\nEND\nLOAD demo\nscene a\nEND") == "ERR bad_name\nOK"
  })
}

test "when two writers load different stories under one name, only one succeeds" {
  with_server(() => {
    replies = simulate(only: [], () => {
      tasks.map_index(2, i => ask("LOAD demo\nscene s{i}\nEND", "writer-{i}"))
    })

    expect replies.sorted() == ["ERR name_taken", "OK"]
  })
}

test "a line that's too long or isn't a command closes the connection" {
  with_server(() => {
    (line, expected) =
      each(("HELLO", "ERR unknown_command\n"), ("x".repeat(1_025), "ERR too_long\n"))
    expect write_bytes("ola", "AUTH {writer_token}\n", 10s).bytes() == "OK\n"
    reply = write_bytes("ola", "{line}\nLOAD demo\nscene a\nEND\n", 10s)
    expect reply.bytes() == expected and reply.is_closed()
  })
}
