// These tests run the real main on a simulated network, disk and clock. They cover connections,
// collecting and restarts. What each answer says is tested in answers/.
import net
import tasks
import server/scenarios {
  HostProcess, close, power_loss, send_sigterm, set_disk_fault, start, start_command,
  udp_connect_to, wait, write_bytes,
}
import ./queries
import ./samples { Play, Sample }
import ./state { State }
import ./states
import ./stories/example
import ./stories/forest
import ./stories/manor
import ./stories/stronghold

with scenarios

const writer_token = "a-writer-token-for-tests"
const build_key = "a-build-key-for-tests"
const sign_in: Text = "AUTH {writer_token}\n"

fn with_server(scenario: fn()) {
  scenarios.run(
    main,
    settings: [
      "--writers",
      "127.0.0.1:8090",
      "--builds",
      "127.0.0.1:8091",
      "WRITER_TOKENS=ola:{writer_token}",
      "BUILD_KEY={build_key}",
    ],
    scenario,
  )
}

// Signs in on a new connection, and sends a request. Returns the reply, which is empty if there
// wasn't one.
fn ask(request: Str, connection: Str = "ola") -> Text {
  is_signed_in = write_bytes(connection, sign_in, 10s).bytes() == "OK\n"
  if not is_signed_in { return "" }
  reply = write_bytes(connection, "{request}\n", 10s)
  if not reply.is_closed() { close(connection) }
  reply.bytes().utf8_lossy().trim_end()
}

fn load(sample: Sample) { expect ask("LOAD {sample.name}\n{sample.text}\nEND") == "OK" }

fn with_story(sample: Sample, scenario: fn()) {
  with_server(() => {
    load(sample)
    scenario()
  })
}

// Nothing is ever sent back.
fn send_datagram(sender: Str, text: Str) {
  udp_connect_to(sender, 8091)
  expect write_bytes(sender, text, 100ms).bytes().is_empty()
}

// Sends reports from a tester's first playthrough of the forest. They're separated by semicolons.
fn report(tester: Str, lines: Str) { send_play(forest.sample, ("{tester} 1", [copy lines])) }

fn send_play(sample: Sample, play: Play) {
  (id, datagrams) = play
  for lines in datagrams {
    send_datagram(
      id.replace(" ", "-"),
      "{build_key} {sample.name} {id}\n{lines.replace(";", "\n")}",
    )
  }
}

// ## Signing in

test "nothing runs for a client that hasn't signed in" {
  with_server(() => {
    (greeting, expected) = each(
      ("", "ERR sign_in_first\n"),
      ("AUTH\n", "ERR sign_in_first\n"),
      ("AUTH someone-elses-long-token\n", "ERR bad_token\n"),
    )
    reply = write_bytes("stranger", "{greeting}LOAD demo\nscene theirs\nEND\n", 10s)
    expect reply.bytes() == expected and reply.is_closed()
    expect ask("LOAD demo\nscene ours\nEND") == "OK"
  })
}

test "a stranger gets the same reply whether or not a story and its reports exist" {
  with_server(() => {
    (greeting, expected) = each(
      ("", "ERR sign_in_first\n"),
      ("AUTH {build_key}\n", "ERR bad_token\n"),
      ("AUTH {writer_token}x\n", "ERR bad_token\n"),
    )
    if each(false, true) {
      load(forest.sample)
      report("ania", "1 scene karczma")
    }

    for i, request in [
      "STATUS",
      "STORIES",
      "SCENES puszcza",
      "TREE puszcza ania 1",
      "ROUTE puszcza ania 1",
      "PATH puszcza ania 1",
      "REGRETS puszcza",
      "TAKEBACKS puszcza karczma las",
    ] {
      reply = write_bytes("stranger-{i}", "{greeting}{request}\n", 10s)
      expect reply.bytes() == expected and reply.is_closed()
    }
  })
}

test "a report is saved only if it has the builds' key" {
  with_story(forest.sample, () => {
    key = each("", "{writer_token}", "{build_key}x", "{build_key[1..]}")
    send_datagram("stranger", "{key} puszcza ania 1\n1 scene las")
    report("ania", "1 scene karczma")
    expect ask("TREE puszcza ania 1") == "OK 1\nkept 1 scene karczma"
  })
}

// ## Secrets

const addresses = "--writers 127.0.0.1:8090 --builds 127.0.0.1:8091"

// The scenario starts the server itself.
fn with_secrets(token: Str, key: Str, scenario: fn()) {
  settings: [Str] = ["WRITER_TOKENS=ola kowalska:{token}", "BUILD_KEY={key}"]
  scenarios.run(main, autostart: false, settings: settings, scenario)
}

fn expect_refusal(server: HostProcess, setting: Str, secret: Str) {
  expect server.wait_for_exit(10s) == 2
  expect server.stderr().contains(setting) and not server.stderr().contains(secret)
}

test "the server doesn't start with a key that has a space" {
  key = "a key for this demo"
  with_secrets(writer_token, key, () => expect_refusal(start_command(addresses), "BUILD_KEY", key))
}

test "a token may have spaces" {
  with_secrets("a token for this demo", build_key, () => {
    _ = start_command(addresses).wait_for_exit(1s)
    expect write_bytes("ola", "AUTH a token for this demo\n", 10s).bytes() == "OK\n"
    expect write_bytes("part", "AUTH a token\n", 10s).bytes() == "ERR bad_token\n"
    expect write_bytes("none", "AUTH\n", 10s).bytes() == "ERR sign_in_first\n"
  })
}

// A secret with any ASCII character, or other text that might confuse a reader, at each place.
fn each_secret() -> Text {
  pieces = List.filled_by(127, i => "{Char(u8(i + 1))}") + ["  ", " AUTH ", "\u{a0}", "z\u{307}"]
  piece = pieces[each(0..pieces.size)]
  each("{piece}a-secret-for-tests", "a-secret{piece}for-tests", "a-secret-for-tests{piece}")
}

fn expect_key_works_or_is_refused(key: Str) {
  with_secrets(writer_token, key, () => {
    server = start_command(addresses)
    if server.wait_for_exit(1s) is not none { return expect_refusal(server, "BUILD_KEY", key) }

    expect ask("LOAD z\nscene a\nEND") == "OK"
    send_datagram("build", "{key} z t 1\n1 save a")
    expect ask("STATUS") == "OK 1\nreports saved count=1 latest=z/t/1/1"
  })
}

test "if the server starts, a build can report with its key" {
  expect_key_works_or_is_refused(each_secret())
}

test "if the server starts with a very long key, a build can report with it" {
  expect_key_works_or_is_refused("k".repeat(each(8_177, 8_178, 9_000)))
}

test "if the server starts, a writer can sign in with their token" {
  token = each_secret()
  with_secrets(token, build_key, () => {
    server = start_command(addresses)
    if server.wait_for_exit(1s) is not none {
      return expect_refusal(server, "WRITER_TOKENS", token)
    }

    expect write_bytes("ola", "AUTH {token}\n", 10s).bytes() == "OK\n"
  })
}

// ## Loading stories

test "a loaded story survives a power failure, and is never replaced" {
  with_server(() => {
    expect ask("LOAD demo\r\nscene a\r\nscene b\r\nEND\r") == "OK"
    power_loss()
    start([])
    expect ask("LOAD demo\nscene a\nEND") == "ERR name_taken"
    expect ask("LOAD demo\nscene b\nscene a\nEND") == "ERR name_taken"
    expect ask("LOAD demo\nscene a\nscene b\nEND") == "OK"
  })
}

test "a story is the same with its choices or later scenes reordered, but not its `next` lines" {
  with_server(() => {
    expect ask("LOAD staw\nscene a\nchoice x b\nchoice y c\nscene b\nnext a\nnext c\nscene c\nEND")
      == "OK"
    expect ask("LOAD staw\nscene a\nchoice y c\nchoice x b\nscene c\nscene b\nnext a\nnext c\nEND")
      == "OK"
    expect ask("LOAD staw\nscene a\nchoice x b\nchoice y c\nscene b\nnext c\nnext a\nscene c\nEND")
      == "ERR name_taken"
    expect ask("UNREACHED staw") == "OK 3\na\nb\nc"
  })
}

test "a story with a mistake isn't saved, and the writer can try again" {
  with_server(() => {
    expect ask("LOAD demo\nscene a\nnext b\nEND") == "ERR unknown_scene line=2"
    expect ask("LOAD de/mo\nscene b\nEND\nLOAD demo\nscene a\nEND") == "ERR bad_name\nOK"
  })
}

test "when two writers load different stories under one name, only one succeeds" {
  with_server(() => {
    replies = simulate(only: [], () => {
      tasks.map_index(2, i => ask("LOAD demo\nscene s{i}\nEND", "writer-{i}"))
    })

    expect replies.sorted() == ["ERR name_taken", "OK"]
  })
}

test "a writer isn't told OK for a story that the disk couldn't take" {
  with_server(() => {
    set_disk_fault(:full)
    expect ask("LOAD demo\nscene a\nEND\nSTORIES") == "ERR try_later\nOK 0"

    set_disk_fault(:ok)
    expect ask("LOAD demo\nscene b\nEND\nUNREACHED demo") == "OK\nOK 1\nb"
  })
}

// ## What closes a connection

test "a line that's too long or isn't a command closes the connection" {
  with_server(() => {
    (line, expected) =
      each(("HELLO", "ERR unknown_command\n"), ("x".repeat(1_025), "ERR too_long\n"))
    expect write_bytes("ola", sign_in, 10s).bytes() == "OK\n"
    reply = write_bytes("ola", "{line}\nLOAD demo\nscene a\nEND\n", 10s)
    expect reply.bytes() == expected and reply.is_closed()
  })
}

test "a question with the wrong arguments leaves the connection open, but STATUS or LOAD doesn't" {
  with_server(() => {
    line = each("STATUS x", "LOAD", "LOAD a b", "choices staw")
    reply = write_bytes("ola", "{sign_in}\nCHOICES\n{line}\nSTORIES\n", 10s)
    expect reply.bytes() == "OK\nERR bad_arguments\nERR unknown_command\n" and reply.is_closed()
  })
}

test "ten idle minutes close a writer's connection" {
  with_server(() => {
    expect write_bytes("ola", sign_in, 10s).bytes() == "OK\n"
    wait(590s)
    expect write_bytes("ola", "STORIES\n", 10s).bytes() == "OK 0\n"
    wait(610s)
    expect write_bytes("ola", "", 1s).is_closed()
  })
}

test "a web page's request gets no reply" {
  with_server(() => expect send_and_close("POST / HTTP/1.1\r\n\r\n{sign_in}STORIES") == "")
}

// ## Requests that are cut short

// Sends that and no more. Returns all that arrives until the server closes the connection.
fn send_only(bytes: [u8], closes: Bool) -> Text {
  socket = net.connect("127.0.0.1", 8090)
  expect Net.write(socket, bytes) is :sent
  if closes { Net.shutdown(socket) }

  var reply = List<u8>()
  while Net.read(socket, edit reply, 4_096) is :ok(_) {}

  reply.utf8_lossy()
}

fn send_and_close(text: Str) -> Text { send_only(text, closes: true) }

test "a last line counts without a line end" {
  with_server(() => {
    expect send_and_close("{sign_in}LOAD chata\nscene izba\nEND") == "OK\nOK\n"
    expect ask("STORIES") == "OK 1\nchata scenes=1 reports=0"
    expect send_and_close("{sign_in}SCENES chata") == "OK\nOK 1\nizba reported=0 inferred=0\n"
  })
}

test "a LOAD that has no END when its writer stops sending is unfinished" {
  with_server(() => {
    expect send_and_close("{sign_in}LOAD młyn\nscene koło\n") == "OK\nERR unfinished\n"
    expect ask("STORIES") == "OK 0"
  })
}

test "a LOAD that has no END after 60 s is unfinished, though lines keep coming" {
  with_server(() => {
    expect write_bytes("ola", "{sign_in}LOAD młyn\n", 10s).bytes() == "OK\n"
    for i in 0..11 {
      expect write_bytes("ola", "scene s{i}\n", 5s).bytes().is_empty()
    }

    reply = write_bytes("ola", "scene koło\n", 6s)
    expect reply.bytes() == "ERR unfinished\n" and reply.is_closed()
    expect ask("STORIES", "reader") == "OK 0"
  })
}

test "wherever a LOAD stops, it gets one reply, and is loaded just if that's OK" {
  with_server(() => {
    request = "LOAD młyn\r\nscene koło\n\nEND\r\n".bytes
    sent = request[..each("LOAD m".size..=request.size)]
    closes = each(true, false)
    (earlier, earlier_reply) = each(("", ""), ("LOAD a\nEND\n", "ERR no_scenes line=1\n"))

    is_whole = sent == request or (closes and sent.contains("END"))
    began = Clock.monotonic()
    expect send_only(concat([sign_in, earlier, sent]), closes)
      == "OK\n{earlier_reply}{if is_whole { "OK" } else { "ERR unfinished" }}\n"
    if not is_whole and not closes { expect 60s <= Clock.monotonic() - began < 61s }
    expect ask("STORIES") == if is_whole { "OK 1\nmłyn scenes=1 reports=0" } else { "OK 0" }
  })
}

test "a question that has no line end after 60 s closes the connection, with no reply" {
  with_server(() => {
    began = Clock.monotonic()
    expect send_only("{sign_in}CHOICES sta", closes: false) == "OK\n"
    expect 60s <= Clock.monotonic() - began < 61s
  })
}

test "any last line gets the same reply with no line end as with one" {
  with_server(() => {
    text = each(
      "AUTH {writer_token}",
      "AUTH someone-elses-long-token",
      "STORIES",
      "{sign_in}STATUS",
      "{sign_in}STORIES\r",
      "{sign_in}LOAD",
      "{sign_in}HELLO",
      "{sign_in} ",
      "{sign_in}{"x".repeat(each(1_024, 1_025, 1_026))}",
      "{sign_in}{"x".repeat(each(1_024, 1_025))}\r",
    )
    expect send_and_close(text) == send_and_close("{text}\n")
  })
}

// ## Collecting reports

test "STATUS shows what became of each datagram" {
  with_story(forest.sample, () => {
    report("ania", "1 scene karczma; 2 scene młyn")
    report("ania", "1 scene karczma; 3 save las")
    report("ania", "four scene las")
    report("ania", "4 scene las{" ".repeat(9_000)}")
    send_datagram("stranger", "{writer_token} puszcza ania 1\n5 scene las")
    expect ask("STATUS") == """
      OK 5
      datagrams bad_key count=1
      datagrams malformed count=2
      reports repeated count=1 latest=puszcza/ania/1/1
      reports saved count=2 latest=puszcza/ania/1/3
      reports unknown_scene count=1 latest=puszcza/ania/1/2
      """
  })
}

test "STATUS gives away a build that doesn't repeat its reloads" {
  with_story(forest.sample, () => {
    report("ania", "4 reload karczma 2 0")
    report("ania", "5 choice karczma las")
    expect ask("STATUS") == """
      OK 2
      reports reload_not_repeated count=1 latest=puszcza/ania/1/5
      reports saved count=1 latest=puszcza/ania/1/4
      """
  })
}

test "STATUS shows the reports that name a scene or a choice which the story lacks" {
  with_story(stronghold.sample, () => {
    send_play(stronghold.sample, ("olga 1", stronghold.olga))
    expect ask("STATUS") == """
      OK 2
      reports saved count=6 latest=gród/olga/1/8
      reports unknown_scene count=2 latest=gród/olga/1/3
      """

    send_play(stronghold.sample, ("piotr 1", stronghold.piotr))
    expect ask("STATUS") == """
      OK 2
      reports saved count=10 latest=gród/piotr/1/5
      reports unknown_scene count=3 latest=gród/piotr/1/4
      """

    send_play(stronghold.sample, ("renata 1", stronghold.renata))
    send_play(stronghold.sample, ("staś 1", stronghold.stas))
    expect ask("STATUS") == """
      OK 3
      reports saved count=18 latest=gród/staś/1/5
      reports unknown_choice count=2 latest=gród/staś/1/4
      reports unknown_scene count=3 latest=gród/piotr/1/4
      """
  })
}

test "a name is the same however its accents are typed, but not in another case" {
  with_story(manor.sample, () => {
    send_datagram(
      "edyta",
      "{build_key} dwo\u{301}r edyta 1\n1 scene brama wejdz\u{301}\n2 choice brama wejdz\u{301}\n"
        + "3 scene sien\u{301}",
    )
    expect ask("PATH {each("dwór", "dwo\u{301}r")} edyta 1") == "OK 1\nbrama > sie\u{144}"
    expect ask("PATH dwór Edyta 1") == "ERR unknown_playthrough"
  })
}

test "a shutdown saves the reports that are waiting for the disk" {
  with_story(forest.sample, () => {
    set_disk_fault(:slow(500ms))
    for number in 1..=3 { report("ania", "{number} save las") }

    send_sigterm()
    set_disk_fault(:ok)
    start([])
    report("ania", "1 save las; 2 save las; 3 save las")
    expect ask("STATUS") == "OK 1\nreports repeated count=3 latest=puszcza/ania/1/3"
  })
}

test "a full disk loses reports openly, and collecting goes on once there's room" {
  with_story(forest.sample, () => {
    set_disk_fault(:full)
    report("ania", "1 scene karczma")
    expect ask("STATUS") == "OK 1\ndatagrams save_failed count=1"

    set_disk_fault(:ok)
    report("ania", "1 scene karczma")
    expect ask("STATUS").ends_with("reports saved count=1 latest=puszcza/ania/1/1")
  })
}

test "whatever fails, a datagram is saved whole or not at all, and what a writer saw stays" {
  with_story(forest.sample, () => {
    seen = simulate(() => {
      report("ania", "1 scene karczma; 2 choice karczma las")
      ask("ROUTE puszcza ania 1")
    })

    whole = "OK 2\n1 scene karczma\n2 choice karczma las"
    afterward = ask("ROUTE puszcza ania 1", "reader")
    expect afterward == whole or (afterward == "ERR unknown_playthrough" and seen != whole)
  })
}

test "after a power failure, a late report still joins the branch that it was made on" {
  with_story(forest.sample, () => {
    report("ania", "4 reload karczma 2 0; 5 choice karczma rzeka las")
    seen = ask("TREE puszcza ania 1")
    power_loss()
    start([])
    expect ask("TREE puszcza ania 1") == seen

    report("ania", "1 scene karczma; 3 choice karczma las")
    expect ask("TREE puszcza ania 1") == """
      OK 5
      kept 1 scene karczma
      kept 2 save karczma recovered
      undone 3 choice karczma las
      kept 4 reload karczma 2
      kept 5 choice karczma rzeka
      """
  })
}

test "testers who report at once, while a writer reads, are all counted" {
  with_story(forest.sample, () => {
    _ = simulate(
      only: [],
      () => tasks.all(
        () => tasks.map_index(
          3,
          i => report("tester-{i}", "2 choice karczma las; 3 reload karczma 1 0"),
        ),
        () => expect ask("UNDONE puszcza").starts_with("OK"),
      ),
    )
    expect ask("UNDONE puszcza")
      == "OK 1\nkarczma las offered=3 taken=3 kept=0 undone=3 unsure=0 popularity=0%"
  })
}

// ## Sending answers

// Each command about the story and about that playthrough, with refusals in between.
fn every_request(sample: Sample, id: Str) -> List<Text> {
  var requests: List<Text> = ["STORIES"]
  for command in ["PLAYTHROUGHS", "CHOICES", "UNDONE", "REGRETS", "SCENES", "UNREACHED"] {
    requests += ["{command} nie", "{command} {sample.name}"]
  }

  for command in ["TREE", "ROUTE", "PATH"] {
    requests += ["{command} nie {id}", "{command} {sample.name}", "{command} {sample.name} nikt 1"]
    requests.push("{command} {sample.name} {id}")
  }

  for name, scene in sample.story().scenes {
    requests += ["TAKEBACKS {sample.name} {name}", "TAKEBACKS {sample.name} {name} nic"]
    for choice, _ in scene.choices { requests.push("TAKEBACKS {sample.name} {name} {choice}") }
  }

  requests
}

// Sends them all on one connection.
fn expect_answers_from(state: State, requests: [Text]) {
  replies = requests.map(request => {
    lines = states.ask(state, request) catch queries.Refusal(refusal) {
      return "ERR {refusal.name}"
    }

    (["OK {lines.size}"] + lines).join("\n")
  })

  expect ask(requests.join("\n")) == replies.join("\n")
}

test "a writer gets the answers that the reports so far give, even after a power failure" {
  (sample, plays) = each(
    (example.sample, example.playtest),
    (manor.sample, manor.playtest + [("marta 1", manor.marta), ("nina 1", manor.nina)]),
    (stronghold.sample, stronghold.playtest),
  )
  with_story(sample, () => {
    var state = states.state_with(sample)
    for (id, datagrams) in plays {
      for lines in datagrams {
        send_play(sample, (id, [lines]))
        _ = state.add_batch(sample.datagrams_of([(id, [lines])]))
        expect_answers_from(state, every_request(sample, id))
      }
    }

    power_loss()
    start([])
    for (id, _) in plays { expect_answers_from(state, every_request(sample, id)) }
  })
}
