fn read_datagram(bytes: [u8]) -> Datagram { parse(bytes, sha256.sha256("key")) }

fn read_reports(lines: Str) -> List<(Number, Report)> {
  read_datagram("key demo łucja 1\n{lines}").reports
}

test "a datagram names its playthrough, and each report follows the reload above it" {
  datagram = read_datagram(
    "key demo łucja 1\r\n3 save las\r\n7 reload las 3 2\r\n9 choice las idź śpij idź\r\n10 scene most b a\r\n"
  )
  expect datagram.playthrough == PlaythroughId { story: "demo", tester: "łucja", name: "1" }
  expect datagram.reports.map(((number, _)) => number) == [3, 7, 9, 10]
  expect datagram.reports.map(((_, report)) => report) == [
    Report { scene: "las", event: :save },
    Report { scene: "las", event: :reload(Save { number: 3, latest_reload: 2 }), latest_reload: 7 },
    Report { scene: "las", event: :choice("idź", ["śpij"]), latest_reload: 7 },
    Report { scene: "most", event: :scene(["a", "b"]), latest_reload: 7 },
  ]
}

test "a datagram needs the whole key" {
  key = each("", "ke", "keyy", "KEY")
  expect read_datagram("{key} demo ola 1\n1 scene las") fails :bad_key
}

test "a key is usable unless it has a space or leaves no room for a report" {
  expect is_usable_key(each("k", "żółty\u{a0}klucz", "k".repeat(8_177)))
  expect not is_usable_key(each("a key", "k a a a\n1 scene", "k".repeat(8_178)))
}

test "one bad line spoils a datagram" {
  line = each(
    "5 scene las",  // The numbers have to rise.
    "1000001 scene las",
    "+6 scene las",
    "6 scene",
    "",
    "6 choice las",
    "6 save las 1",
    "6 reload stary las 4 0",
    "6 reload las",
    "6 reload las 0 0",
    "6 reload las 6 0",
    "6 reload las 4",
    "6 reload las 4 4",
    "6 quit las",
  )
  expect read_reports("5 scene las\n{line}\n") fails :malformed
}

test "a scene or a choice that has no valid name is unnamed" {
  expect read_reports("1 scene l@s; 2 scene las a,b c; 3 choice las a/ b".replace(";", "\n"))
      .map(((_, report)) => report)
    == [
      Report { scene: "(unnamed)", event: :scene([]) },
      Report { scene: "las", event: :scene(["(unnamed)", "c"]) },
      Report { scene: "las", event: :choice("(unnamed)", ["b"]) },
    ]
  expect read_datagram(concat(["key demo ola 1\n1 save a", [0xb3]])).reports
    == [(1, Report { scene: "(unnamed)", event: :save })]
}

test "a byte that spoils a name by itself doesn't when it completes a character" {
  (bytes, scene) = each((concat([[0xb3]]), "(unnamed)"), (concat([[0xc3, 0xb3]]), "ó"))
  expect read_datagram(concat(["key demo ola 1\n1 save ", bytes])).reports[0].1.scene == scene
}

test "a datagram needs a header of valid names, and a report" {
  expect read_datagram(
    each("key", "key ", "key demo ola 1", "key demo ola\n1 save a", "key demo o/a 1\n1 save a")
  ) fails :malformed
  expect read_datagram(concat(["key demo ola 1", [0xb3], "\n1 save a"])) fails :malformed
}

test "a datagram may be as large as the limits, and no larger" {
  lines = List.filled_by(65, i => "{i + 1} save a")
  expect read_reports(lines[..64].join("\n")).size == 64
  expect read_reports(lines.join("\n")) fails :malformed

  expect read_datagram("key demo ola 1\n1000000 save a".pad_end(8_192)).reports.size == 1
  expect read_datagram("key demo ola 1\n1000000 save a".pad_end(8_193)) fails :malformed
}

test "no damage to a datagram causes a panic" (edits: [(u8, u8)]) {
  var bytes =
    copy "key demo ola 1\n3 save las\n7 reload las 3 0\n9 choice las a b\n10 scene most a".bytes
  for (at, byte) in edits { bytes[at % bytes.size] = byte }

  _ = read_datagram(bytes) catch _ {}
}
