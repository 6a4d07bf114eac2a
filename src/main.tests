// These tests run the real main on a simulated network, disk and clock.
import net
import tasks
import server/scenarios {
  HostProcess, close, power_loss, send_sigterm, set_disk_fault, start, start_command,
  udp_connect_to, wait, write_bytes,
}
import ./samples { Sample }
import ./stories/example
import ./stories/forest
import ./stories/manor
import ./stories/stronghold

with scenarios

const writer_token = "a-writer-token-for-tests"
const build_key = "a-build-key-for-tests"

fn with_server(scenario: fn()) {
  scenarios.run(
    main,
    settings: [
      "--writers",
      "127.0.0.1:8090",
      "--builds",
      "127.0.0.1:8091",
      "WRITER_TOKENS=ola:{writer_token}",
      "BUILD_KEY={build_key}",
    ],
    scenario,
  )
}

// Signs in on a new connection, and sends a request. Returns the reply, which is empty if there
// wasn't one.
fn ask(request: Str, connection: Str = "ola") -> Text {
  is_signed_in = write_bytes(connection, "AUTH {writer_token}\n", 10s).bytes() == "OK\n"
  if not is_signed_in { return "" }
  reply = write_bytes(connection, "{request}\n", 10s)
  if not reply.is_closed() { close(connection) }
  reply.bytes().utf8_lossy().trim_end()
}

fn load(sample: Sample) { expect ask("LOAD {sample.name}\n{sample.text}\nEND") == "OK" }

fn with_story(sample: Sample, scenario: fn()) {
  with_server(() => {
    load(sample)
    scenario()
  })
}

// Nothing is ever sent back.
fn send_datagram(sender: Str, text: Str) {
  udp_connect_to(sender, 8091)
  expect write_bytes(sender, text, 100ms).bytes().is_empty()
}

// Sends reports from a tester's playthrough. They're separated by semicolons.
fn report(tester: Str, lines: Str, story_name: Str = "puszcza", playthrough: Str = "1") {
  send_datagram(
    tester,
    "{build_key} {story_name} {tester} {playthrough}\n{lines.replace(";", "\n")}",
  )
}

// ## Signing in

test "nothing runs for a client that hasn't signed in" {
  with_server(() => {
    (greeting, expected) = each(
      ("", "ERR sign_in_first\n"),
      ("AUTH\n", "ERR sign_in_first\n"),
      ("AUTH someone-elses-long-token\n", "ERR bad_token\n"),
    )
    reply = write_bytes("stranger", "{greeting}LOAD demo\nscene theirs\nEND\n", 10s)
    expect reply.bytes() == expected and reply.is_closed()
    expect ask("LOAD demo\nscene ours\nEND") == "OK"
  })
}

test "a stranger gets the same reply whether or not a story and its reports exist" {
  with_server(() => {
    (greeting, expected) = each(
      ("", "ERR sign_in_first\n"),
      ("AUTH {build_key}\n", "ERR bad_token\n"),
      ("AUTH {writer_token}x\n", "ERR bad_token\n"),
    )
    if each(false, true) {
      load(forest.sample)
      report("ania", "1 scene karczma")
    }

    for i, request in [
      "STATUS",
      "STORIES",
      "SCENES puszcza",
      "TREE puszcza ania 1",
      "PATH puszcza ania 1",
      "REGRETS puszcza",
      "TAKEBACKS puszcza karczma las",
    ] {
      reply = write_bytes("stranger-{i}", "{greeting}{request}\n", 10s)
      expect reply.bytes() == expected and reply.is_closed()
    }
  })
}

test "a report is saved only if it has the builds' key" {
  with_story(forest.sample, () => {
    key = each("", "{writer_token}", "{build_key}x", "{build_key[1..]}")
    send_datagram("stranger", "{key} puszcza ania 1\n1 scene las")
    report("ania", "1 scene karczma")
    expect ask("TREE puszcza ania 1") == "OK 1\nkept 1 scene karczma"
  })
}

// ## Secrets

const addresses = "--writers 127.0.0.1:8090 --builds 127.0.0.1:8091"

// The scenario starts the server itself.
fn with_secrets(token: Str, key: Str, scenario: fn()) {
  settings: [Str] = ["WRITER_TOKENS=ola kowalska:{token}", "BUILD_KEY={key}"]
  scenarios.run(main, autostart: false, settings: settings, scenario)
}

fn expect_refusal(server: HostProcess, setting: Str, secret: Str) {
  expect server.wait_for_exit(10s) == 2
  expect server.stderr().contains(setting) and not server.stderr().contains(secret)
}

test "the server doesn't start with a key that has a space" {
  key = "a key for this demo"
  with_secrets(writer_token, key, () => expect_refusal(start_command(addresses), "BUILD_KEY", key))
}

test "a token may have spaces" {
  with_secrets("a token for this demo", build_key, () => {
    _ = start_command(addresses).wait_for_exit(1s)
    expect write_bytes("ola", "AUTH a token for this demo\n", 10s).bytes() == "OK\n"
    expect write_bytes("part", "AUTH a token\n", 10s).bytes() == "ERR bad_token\n"
    expect write_bytes("none", "AUTH\n", 10s).bytes() == "ERR sign_in_first\n"
  })
}

// A secret with any ASCII character, or other text that might confuse a reader, at each place.
fn each_secret() -> Text {
  pieces = List.filled_by(127, i => "{Char(u8(i + 1))}") + ["  ", " AUTH ", "\u{a0}", "z\u{307}"]
  piece = pieces[each(0..pieces.size)]
  each("{piece}a-secret-for-tests", "a-secret{piece}for-tests", "a-secret-for-tests{piece}")
}

fn expect_key_works_or_is_refused(key: Str) {
  with_secrets(writer_token, key, () => {
    server = start_command(addresses)
    if server.wait_for_exit(1s) is not none { return expect_refusal(server, "BUILD_KEY", key) }

    expect ask("LOAD z\nscene a\nEND") == "OK"
    send_datagram("build", "{key} z t 1\n1 save a")
    expect ask("STATUS") == "OK 1\nreports saved count=1 latest=z/t/1/1"
  })
}

test "if the server starts, a build can report with its key" {
  expect_key_works_or_is_refused(each_secret())
}

test "if the server starts with a very long key, a build can report with it" {
  expect_key_works_or_is_refused("k".repeat(each(8_177, 8_178, 9_000)))
}

test "if the server starts, a writer can sign in with their token" {
  token = each_secret()
  with_secrets(token, build_key, () => {
    server = start_command(addresses)
    if server.wait_for_exit(1s) is not none {
      return expect_refusal(server, "WRITER_TOKENS", token)
    }

    expect write_bytes("ola", "AUTH {token}\n", 10s).bytes() == "OK\n"
  })
}

// ## Loading stories

test "a loaded story survives a power failure, and is never replaced" {
  with_server(() => {
    expect ask("LOAD demo\r\nscene a\r\nscene b\r\nEND\r") == "OK"
    power_loss()
    start([])
    expect ask("LOAD demo\nscene a\nEND") == "ERR name_taken"
    expect ask("LOAD demo\nscene b\nscene a\nEND") == "ERR name_taken"
    expect ask("LOAD demo\nscene a\nscene b\nEND") == "OK"
  })
}

test "a story with a mistake isn't saved, and the writer can try again" {
  with_server(() => {
    expect ask("LOAD demo\nscene a\nnext b\nEND") == "ERR unknown_scene line=2"
    expect ask("LOAD de/mo\nscene b\nEND\nLOAD demo\nscene a\nEND") == "ERR bad_name\nOK"
  })
}

test "when two writers load different stories under one name, only one succeeds" {
  with_server(() => {
    replies = simulate(only: [], () => {
      tasks.map_index(2, i => ask("LOAD demo\nscene s{i}\nEND", "writer-{i}"))
    })

    expect replies.sorted() == ["ERR name_taken", "OK"]
  })
}

test "a line that's too long or isn't a command closes the connection" {
  with_server(() => {
    (line, expected) =
      each(("HELLO", "ERR unknown_command\n"), ("x".repeat(1_025), "ERR too_long\n"))
    expect write_bytes("ola", "AUTH {writer_token}\n", 10s).bytes() == "OK\n"
    reply = write_bytes("ola", "{line}\nLOAD demo\nscene a\nEND\n", 10s)
    expect reply.bytes() == expected and reply.is_closed()
  })
}

test "a writer isn't told OK for a story that the disk couldn't take" {
  with_server(() => {
    set_disk_fault(:full)
    expect ask("LOAD demo\nscene a\nEND\nSTORIES") == "ERR try_later\nOK 0"

    set_disk_fault(:ok)
    expect ask("LOAD demo\nscene b\nEND\nUNREACHED demo") == "OK\nOK 1\nb"
  })
}

test "ten idle minutes close a writer's connection" {
  with_server(() => {
    expect write_bytes("ola", "AUTH {writer_token}\n", 10s).bytes() == "OK\n"
    wait(590s)
    expect write_bytes("ola", "STORIES\n", 10s).bytes() == "OK 0\n"
    wait(610s)
    expect write_bytes("ola", "", 1s).is_closed()
  })
}

// ## Requests that are cut short

// Sends that and no more. Returns all that arrives until the server closes the connection.
fn send_only(bytes: [u8], closes: Bool) -> Text {
  socket = net.connect("127.0.0.1", 8090)
  expect Net.write(socket, bytes) is :sent
  if closes { Net.shutdown(socket) }

  var reply = List<u8>()
  while Net.read(socket, edit reply, 4_096) is :ok(_) {}

  reply.utf8_lossy()
}

fn send_and_close(text: Str) -> Text { send_only(text, closes: true) }

const sign_in: Text = "AUTH {writer_token}\n"

test "a last line counts without a line end" {
  with_server(() => {
    expect send_and_close("{sign_in}LOAD chata\nscene izba\nEND") == "OK\nOK\n"
    expect ask("STORIES") == "OK 1\nchata scenes=1 reports=0"
    expect send_and_close("{sign_in}SCENES chata") == "OK\nOK 1\nizba reported=0 inferred=0\n"
  })
}

test "a LOAD that has no END when its writer stops sending is unfinished" {
  with_server(() => {
    expect send_and_close("{sign_in}LOAD młyn\nscene koło\n") == "OK\nERR unfinished\n"
    expect ask("STORIES") == "OK 0"
  })
}

test "a LOAD that has no END after 60 s is unfinished, though lines keep coming" {
  with_server(() => {
    expect write_bytes("ola", "{sign_in}LOAD młyn\n", 10s).bytes() == "OK\n"
    for i in 0..11 {
      expect write_bytes("ola", "scene s{i}\n", 5s).bytes().is_empty()
    }

    reply = write_bytes("ola", "scene koło\n", 6s)
    expect reply.bytes() == "ERR unfinished\n" and reply.is_closed()
    expect ask("STORIES", "reader") == "OK 0"
  })
}

test "wherever a LOAD stops, it gets one reply, and is loaded just if that's OK" {
  with_server(() => {
    request = "LOAD młyn\r\nscene koło\n\nEND\r\n".bytes
    sent = request[..each("LOAD m".size..=request.size)]
    closes = each(true, false)
    (earlier, earlier_reply) = each(("", ""), ("LOAD a\nEND\n", "ERR no_scenes line=1\n"))

    is_whole = sent == request or (closes and sent.contains("END"))
    began = Clock.monotonic()
    expect send_only(concat([sign_in, earlier, sent]), closes)
      == "OK\n{earlier_reply}{if is_whole { "OK" } else { "ERR unfinished" }}\n"
    if not is_whole and not closes { expect 60s <= Clock.monotonic() - began < 61s }
    expect ask("STORIES") == if is_whole { "OK 1\nmłyn scenes=1 reports=0" } else { "OK 0" }
  })
}

test "any last line gets the same reply with no line end as with one" {
  with_server(() => {
    text = each(
      "AUTH {writer_token}",
      "AUTH someone-elses-long-token",
      "STORIES",
      "{sign_in}STATUS",
      "{sign_in}STORIES\r",
      "{sign_in}LOAD",
      "{sign_in}HELLO",
      "{sign_in} ",
      "{sign_in}{"x".repeat(each(1_024, 1_025, 1_026))}",
      "{sign_in}{"x".repeat(each(1_024, 1_025))}\r",
    )
    expect send_and_close(text) == send_and_close("{text}\n")
  })
}

test "a web page's request gets no reply" {
  with_server(() => expect send_and_close("POST / HTTP/1.1\r\n\r\n{sign_in}STORIES") == "")
}

// ## Collecting reports

test "STATUS shows what became of each datagram" {
  with_story(forest.sample, () => {
    report("ania", "1 scene karczma; 2 scene młyn")
    report("ania", "1 scene karczma; 3 save las")
    report("ania", "four scene las")
    report("ania", "4 scene las{" ".repeat(9_000)}")
    send_datagram("stranger", "{writer_token} puszcza ania 1\n5 scene las")
    expect ask("STATUS") == """
      OK 5
      datagrams bad_key count=1
      datagrams malformed count=2
      reports repeated count=1 latest=puszcza/ania/1/1
      reports saved count=2 latest=puszcza/ania/1/3
      reports unknown_scene count=1 latest=puszcza/ania/1/2
      """
  })
}

test "STATUS gives away a build that doesn't repeat its reloads" {
  with_story(forest.sample, () => {
    report("ania", "4 reload karczma 2 0")
    report("ania", "5 choice karczma las")
    expect ask("STATUS") == """
      OK 2
      reports reload_not_repeated count=1 latest=puszcza/ania/1/5
      reports saved count=1 latest=puszcza/ania/1/4
      """
  })
}

test "a shutdown saves the reports that are waiting for the disk" {
  with_story(forest.sample, () => {
    set_disk_fault(:slow(500ms))
    for number in 1..=3 { report("ania", "{number} save las") }

    send_sigterm()
    set_disk_fault(:ok)
    start([])
    report("ania", "1 save las; 2 save las; 3 save las")
    expect ask("STATUS") == "OK 1\nreports repeated count=3 latest=puszcza/ania/1/3"
  })
}

test "a full disk loses reports openly, and collecting goes on once there's room" {
  with_story(forest.sample, () => {
    set_disk_fault(:full)
    report("ania", "1 scene karczma")
    expect ask("STATUS") == "OK 1\ndatagrams save_failed count=1"

    set_disk_fault(:ok)
    report("ania", "1 scene karczma")
    expect ask("STATUS").ends_with("reports saved count=1 latest=puszcza/ania/1/1")
  })
}

// ## Reading

test "a late report takes the place of an inferred scene" {
  with_story(forest.sample, () => {
    report("ania", "1 scene karczma; 2 choice karczma las; 4 scene most")
    expect ask("ROUTE puszcza ania 1")
      == "OK 5\n1 scene karczma\n2 choice karczma las\n- lost 1\n- inferred las\n4 scene most"

    report("ania", "3 scene las")
    expect ask("ROUTE puszcza ania 2\nROUTE puszcza ania 1")
      == "ERR unknown_playthrough\nOK 4\n1 scene karczma\n2 choice karczma las\n3 scene las\n4 scene most"
  })
}

test "whatever fails, a datagram is saved whole or not at all, and what a writer saw stays" {
  with_story(forest.sample, () => {
    seen = simulate(() => {
      report("ania", "1 scene karczma; 2 choice karczma las")
      ask("ROUTE puszcza ania 1")
    })

    whole = "OK 2\n1 scene karczma\n2 choice karczma las"
    afterward = ask("ROUTE puszcza ania 1", "reader")
    expect afterward == whole or (afterward == "ERR unknown_playthrough" and seen != whole)
  })
}

test "after a power failure, a late report still joins the branch that it was made on" {
  with_story(forest.sample, () => {
    report("ania", "4 reload karczma 2 0; 5 choice karczma rzeka las")
    seen = ask("TREE puszcza ania 1")
    power_loss()
    start([])
    expect ask("TREE puszcza ania 1") == seen

    report("ania", "1 scene karczma; 3 choice karczma las")
    expect ask("TREE puszcza ania 1") == """
      OK 5
      kept 1 scene karczma
      kept 2 save karczma recovered
      undone 3 choice karczma las
      kept 4 reload karczma 2
      kept 5 choice karczma rzeka
      """
  })
}

test "testers who report at once, while a writer reads, are all counted" {
  with_story(forest.sample, () => {
    _ = simulate(
      only: [],
      () => tasks.all(
        () => tasks.map_index(
          3,
          i => report("tester-{i}", "2 choice karczma las; 3 reload karczma 1 0"),
        ),
        () => expect ask("UNDONE puszcza").starts_with("OK"),
      ),
    )
    expect ask("UNDONE puszcza")
      == "OK 1\nkarczma las offered=3 taken=3 kept=0 undone=3 unsure=0 popularity=0%"
  })
}

// ## Choices that were taken back

test "REGRETS and TAKEBACKS reply and refuse on one connection" {
  with_story(example.sample, () => {
    enter = "1 scene karczma walcz uciekaj"
    fight = "choice karczma walcz uciekaj"
    flee = "7 reload karczma 2 0; 8 choice karczma uciekaj walcz"
    report("łucja", "{enter}; 2 save karczma; 3 {fight}; 6 save loch; {flee}; 9 scene las", "zamek")
    report("ania", "{enter}; 2 {fight}; 3 scene most; 4 save most; 5 scene loch", "zamek")
    report("ania", "9 reload most 7 6; 10 scene loch; 12 reload most 4 0", "zamek")
    report("basia", "{enter}; 3 {fight}; 4 scene most; 8 reload most 7 6", "zamek")
    report("celina", "{enter}; 2 save karczma; 3 {fight}; {flee}; 12 reload karczma 11 10", "zamek")
    report("dorota", "{enter}; 2 {fight}; 4 reload karczma 1 0", "zamek")

    expect ask("""
      REGRETS zamek
      TAKEBACKS zamek karczma walcz
      TAKEBACKS zamek karczma uciekaj
      TAKEBACKS zamek las walcz
      TAKEBACKS zamek wieża walcz
      TAKEBACKS zamek karczma
      REGRETS nie
      """)
      == """
        OK 1
        karczma walcz taken=5 changed=1 repeated=0 swept=0 open=0 unclear=0 regret=20% instead=uciekaj:1
        OK 1
        łucja 1 3 changed 8 uciekaj
        OK 0
        ERR unknown_choice
        ERR unknown_choice
        ERR bad_arguments
        ERR unknown_story
        """
  })
}

test "REGRETS ranks the choices that were changed, and is the same after a restart" {
  with_story(manor.sample, () => {
    playthroughs: List<(Text, Text, List<Text>)> = [
      ("ewa", "1", manor.ewa),
      ("filip", "1", manor.filip),
      ("gosia", "1", manor.gosia),
      ("hela", "1", manor.hela),
      ("iwo", "1", manor.iwo + [manor.knock_again]),
      ("janek", "1", manor.janek),
      ("kasia", "1", manor.kasia_1),
      ("kasia", "2", manor.kasia_2),
      ("lena", "1", manor.lena),
    ]
    for (tester, name, datagrams) in playthroughs {
      for lines in datagrams { report(tester, lines, "dwór", name) }
    }

    expected = """
      OK 3
      sala kłam taken=7 changed=4 repeated=0 swept=2 open=0 unclear=1 regret=57% instead=milcz:3,wyznaj:2
      brama pukaj taken=7 changed=1 repeated=5 swept=0 open=0 unclear=0 regret=14% instead=wejdź:1
      brama wejdź taken=3 changed=1 repeated=0 swept=0 open=0 unclear=0 regret=33% instead=pukaj:1
      """
    expect ask("REGRETS dwór") == expected
    power_loss()
    start([])
    expect ask("REGRETS dwór") == expected
  })
}

// ## Paths

test "PATH gives the scenes of the final route on one line" {
  with_story(manor.sample, () => {
    paths: List<(Text, List<Text>, Text)> = [
      ("gosia", manor.gosia, "brama > sień > piwnica > sala"),
      ("ewa", manor.ewa, "brama > sień > sala"),
      ("janek", manor.janek, "brama > sień"),
      ("lena", manor.lena, "brama"),
      ("kasia", manor.kasia_1, "brama > sień > sala"),
      ("hela", manor.hela, "brama > ? > sień (inferred) > sala"),
    ]
    for (tester, datagrams, expected) in paths {
      for lines in datagrams { report(tester, lines, "dwór") }

      expect ask("PATH dwór {tester} 1") == "OK 1\n{expected}"
    }
  })
}

test "late reports close a break in a path" {
  with_story(manor.sample, () => {
    begins = "1 scene brama pukaj wejdź; 2 choice brama pukaj wejdź; 3 scene sień"
    report("marta", "{begins}; 6 scene sala kłam wyznaj milcz", "dwór")
    expect ask("PATH dwór marta 1") == "OK 1\nbrama > sień > ? > sala"

    report("marta", "4 scene piwnica szukaj; 5 choice piwnica szukaj", "dwór")
    expect ask("PATH dwór marta 1") == "OK 1\nbrama > sień > piwnica > sala"
  })
}

test "a debug jump is a break in a path, and makes one with the gap before it" {
  with_story(manor.sample, () => {
    enter = "scene wieża skacz czekaj"
    report("nina", "1 {enter}; 2 choice wieża skacz czekaj; 3 scene ogród; 5 {enter}", "dwór")
    expect ask("PATH dwór nina 1") == "OK 1\n? > wieża > ogród > ? > wieża"
  })
}

test "a path may end with a break, and is the same after a restart" {
  with_story(example.sample, () => {
    report(
      "celina",
      "1 scene karczma walcz uciekaj; 2 save karczma; 3 choice karczma walcz uciekaj",
      "zamek",
    )
    report("celina", "7 reload karczma 2 0; 8 choice karczma uciekaj walcz", "zamek")
    report("celina", "12 reload karczma 11 10", "zamek")
    expect ask("ROUTE zamek celina 1") == "OK 2\n1 scene karczma\n- unknown"
    expect ask("PATH zamek celina 1") == "OK 1\nkarczma > ?"

    power_loss()
    start([])
    expect ask("PATH zamek celina 1") == "OK 1\nkarczma > ?"
  })
}

test "PATH refuses what ROUTE does, with the same replies" {
  with_story(manor.sample, () => {
    for lines in manor.ewa { report("ewa", lines, "dwór") }

    command = each("PATH", "ROUTE")
    expect ask("{command} dwór ewa 2\n{command} nie ewa 1\n{command} dwór ewa")
      == "ERR unknown_playthrough\nERR unknown_story\nERR bad_arguments"
    expect write_bytes("stranger", "{command} dwór ewa 1\n", 10s).bytes() == "ERR sign_in_first\n"
  })
}

// ## Builds that leave the story

const at_inn: Text = "1 scene karczma walcz uciekaj"

// The lines that follow `OK n`, separated by semicolons.
fn listing(request: Str) -> Text {
  reply = ask(request)
  lines = reply.lines()
  expect lines[0] == "OK {lines.size - 1}"
  lines[1..].join("; ")
}

test "a reload undoes a choice even if its scene has no valid name" {
  with_story(stronghold.sample, () => {
    for lines in [
      at_inn[..],
      "2 scene tunel/a; 3 save tunel/a",
      "4 scene karczma walcz uciekaj; 5 choice karczma walcz uciekaj",
      "6 reload tunel/a 3 0; 7 scene karczma walcz uciekaj; 8 choice karczma uciekaj walcz",
    ] {
      report("olga", lines, "gród")
    }

    expect listing("CHOICES gród")
      == "karczma walcz offered=1 taken=1 kept=0 undone=1 unsure=0 popularity=0%; "
        + "karczma uciekaj offered=1 taken=1 kept=1 undone=0 unsure=0 popularity=100%"
    expect listing("TREE gród olga 1")
      == "kept 1 scene karczma; kept - lost 1; kept - jump; kept 3 save (unnamed) recovered; "
        + "undone - jump; undone 4 scene karczma; undone 5 choice karczma walcz; "
        + "kept 6 reload (unnamed) 3; kept - jump; kept 7 scene karczma; "
        + "kept 8 choice karczma uciekaj"
    expect listing("STATUS")
      == "reports saved count=6 latest=gród/olga/1/8; "
        + "reports unknown_scene count=2 latest=gród/olga/1/3"
  })
}

const to_bridge: Text = "{at_inn}; 2 choice karczma walcz uciekaj; 3 scene most"

test "no scene is inferred where the build reported another, even after a restart" {
  with_story(stronghold.sample, () => {
    report("piotr", "{to_bridge}; 4 scene tunel; 5 scene skarbiec", "gród")
    expect listing("STATUS")
      == "reports saved count=4 latest=gród/piotr/1/5; "
        + "reports unknown_scene count=1 latest=gród/piotr/1/4"
    if each(false, true) {
      power_loss()
      start([])
    }

    expect listing("ROUTE gród piotr 1")
      == "1 scene karczma; 2 choice karczma walcz; 3 scene most; - lost 1; - jump; 5 scene skarbiec"
    expect listing("PATH gród piotr 1") == "karczma > most > ? > skarbiec"
    expect listing("PLAYTHROUGHS gród") == "piotr 1 reports=4 lost=1 reloads=0 last=skarbiec"
    expect listing("UNREACHED gród") == "loch; las"
  })
}

test "taking a choice that the story lacks leaves it, and being offered one doesn't" {
  with_story(stronghold.sample, () => {
    report("renata", "{to_bridge}; 5 scene skarbiec", "gród")
    expect listing("PATH gród renata 1") == "karczma > most > ? > loch (inferred) > skarbiec"
    report("renata", "4 choice most skrót", "gród")
    expect listing("PATH gród renata 1") == "karczma > most > ? > skarbiec"

    report("staś", "{to_bridge}; 4 scene loch nowy/2; 5 scene skarbiec", "gród")
    expect listing("STATUS").ends_with("reports unknown_choice count=2 latest=gród/staś/1/4")
    expect listing("PATH gród staś 1") == "karczma > most > ? > loch (inferred) > skarbiec"
  })
}

test "leaving the story adds no jump before a reload or unknown, and starts no playthrough" {
  with_story(stronghold.sample, () => {
    fight = "2 save karczma; 3 choice karczma walcz uciekaj"
    report("tola", "{at_inn}; {fight}; 4 scene tunel; 5 reload karczma 2 0", "gród")
    expect listing("TREE gród tola 1")
      == "kept 1 scene karczma; kept 2 save karczma; undone 3 choice karczma walcz; "
        + "undone - lost 1; kept 5 reload karczma 2"

    report("ula", "2 scene tunel", "gród")
    expect ask("TREE gród ula 1") == "ERR unknown_playthrough"
    report("ula", "{at_inn}; 9 reload most 8 7", "gród")
    expect listing("TREE gród ula 1")
      == "kept 1 scene karczma; unsure - lost 6; kept - unknown; kept 8 save most recovered; "
        + "kept 9 reload most 8"
  })
}

test "the way from one scene that the story lacks to another is a jump" {
  with_story(stronghold.sample, () => {
    report("wanda", "{at_inn}; 6 reload tunel 3 0; 7 reload grota 5 0", "gród")
    expect listing("TREE gród wanda 1")
      == "kept 1 scene karczma; kept - lost 1; kept - jump; kept 3 save tunel recovered; "
        + "kept - lost 1; kept - jump; kept 5 save grota recovered; undone 6 reload tunel 3; "
        + "kept 7 reload grota 5"
    expect listing("ROUTE gród wanda 1") == "1 scene karczma; - lost 1; - jump; - lost 1; - jump"

    report("zosia", "{at_inn}; 6 reload tunel 3 0; 7 reload tunel 5 0", "gród")
    expect listing("ROUTE gród zosia 1") == "1 scene karczma; - lost 1; - jump; - lost 1"
  })
}
