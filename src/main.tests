// These tests run the real main on a simulated network, disk and clock.
import tasks
import server/scenarios { power_loss, start, write_bytes }

with scenarios

fn with_server(scenario: fn()) {
  scenarios.run(main, settings: ["--writers", "127.0.0.1:8090"], scenario)
}

// Sends a request on the named connection, which stays open. Returns the reply, which is empty if
// there wasn't one.
fn ask(connection: Str, request: Str) -> Text {
  write_bytes(connection, "{request}\n", 10s).bytes().utf8_lossy().trim_end()
}

// ## Loading stories

test "a loaded story survives a power failure, and is never replaced" {
  with_server(() => {
    expect ask("before", "LOAD demo\r\nscene a\r\nscene b\r\nEND\r") == "OK"
    power_loss()
    start([])
    expect ask("after", "LOAD demo\nscene a\nEND") == "ERR name_taken"
    expect ask("after", "LOAD demo\nscene b\nscene a\nEND") == "ERR name_taken"
    expect ask("after", "LOAD demo\nscene a\nscene b\nEND") == "OK"
  })
}

test "a story with a mistake isn't saved, and the writer can try again" {
  with_server(() => {
    expect ask("ola", "LOAD demo\nscene a\nnext b\nEND") == "ERR unknown_scene line=2"
    expect ask("ola", "LOAD de/mo\nscene a\nEND") == "ERR bad_name"
    expect ask("ola", "LOAD demo\nscene a\nEND") == "OK"
  })
}

test "when two writers load different stories under one name, only one succeeds" {
  with_server(() => {
    replies = simulate(only: [], () => {
      tasks.map_index(2, i => ask("writer-{i}", "LOAD demo\nscene s{i}\nEND"))
    })

    expect replies.sorted() == ["ERR name_taken", "OK"]
  })
}

test "a line that's too long or isn't a command closes the connection" {
  with_server(() => {
    (line, expected) =
      each(("HELLO", "ERR unknown_command\n"), ("x".repeat(1_025), "ERR too_long\n"))
    reply = write_bytes("ola", "{line}\nLOAD demo\nscene a\nEND\n", 10s)
    expect reply.bytes() == expected and reply.is_closed()
  })
}
