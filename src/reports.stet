// The reports that test builds send, and the datagrams that carry them.
must not panic  // Anyone can send a datagram, and a panic here would stop the server.

import sha256
import ./history { are_some_of, is_history, is_well_sent }
import ./names { Name }

part proofs/reports

const max_datagram_bytes = 8_192
const max_reports_per_datagram = 64
pub const max_number = 1_000_000

// A playthrough's reports are numbered from 1, and a reload doesn't turn the count back.
pub type Number = Int where 1 <= it <= max_number

// What a save file remembers of its own report, which is enough to rebuild that report if it's
// lost or refused.
pub data Save { number: Number, latest_reload: Number? = none }

pub type Event =
  | scene(offered: List<Name>)               // The tester entered the scene.
  | choice(taken: Name, others: List<Name>)  // `others` were on offer too.
  | save
  | reload(Save)

// `latest_reload` is the last reload up to and including this report. With it, a gap that hides
// only steps forward can be told from one that hides a reload.
pub data Report { scene: Name, event: Event, latest_reload: Number? = none }

pub data PlaythroughId { story: Name, tester: Name, name: Name }

pub data Datagram { playthrough: PlaythroughId, reports: List<(Number, Report)> }

pub type Unreadable = bad_key | malformed

// The choices that this event shows the tester was offered.
pub fn Event.offered(self) -> List<Name> {
  match self {
    :scene(offered) => offered
    :choice(taken, others) => others + [taken]
    :save | :reload(_) => []
  }
}

// The first line is "KEY STORY TESTER PLAYTHROUGH", and each other line is a report. A build
// repeats its latest reload in every datagram, so a report never arrives without the reload that it
// follows.
pub fn parse(bytes: [u8], key_hash: [u8; 32]) -> Datagram fails Unreadable {
  // Only a test build can report.
  claim if succeeds { sha256.sha256(bytes[..bytes.find_or_end(' ')]) == key_hash }

  // If the build repeats its reloads, each report is given the one that it really followed.
  claim if succeeds {
    every played: [Report] {
      if is_history(played) and is_well_sent(played, result.reports) {
        are_some_of(played, result.reports)
      }
    }
  }

  (key, rest) = bytes.cut(' ')
  if not sha256.constant_time_eq(sha256.sha256(key), key_hash) { fail :bad_key }
  if bytes.size > max_datagram_bytes { fail :malformed }

  // Bytes that aren't UTF-8 become a character that no name may have.
  parse_text(rest?.utf8_lossy() else fail :malformed) else fail :malformed
}

// Tries the key in the shortest datagram that a build could send.
pub fn is_usable_key(key: Str) -> Bool {
  _ = parse("{key} a a a\n1 save a", sha256.sha256(key)) catch _ { return false }
  true
}

fn parse_text(text: Str) -> Datagram? {
  claim if result is some(datagram) { follow_reloads_above(datagram.reports) }

  lines = text.lines()
  [story_name, tester, name] = try parse_names((try lines.first()).words().list()) else return none
  if not 1 <= lines.size - 1 <= max_reports_per_datagram { return none }

  var reports = List<(Number, Report)>(), latest_reload: Number? = none
  for line in lines[1..] {
    invariant follow_reloads_above(reports) and latest_reload == reload_above(reports, reports.size)

    words = line.words().list()
    [digits, kind, scene, ..] = words else return none
    number = try parse_number(digits)
    if reports.last() is some((previous, _)) and previous >= number { return none }

    event = try parse_event(kind, words[3..])
    if event is :reload(save) {
      if save.number >= number { return none }
      latest_reload = number
    }

    reports.push((number, Report { scene: name_in_report(scene), event, latest_reload }))
  }

  Datagram { playthrough: PlaythroughId { story: story_name, tester, name }, reports }
}

fn parse_event(kind: Str, words: [Str]) -> Event? {
  match (kind, words) {
    ("scene", _) => :scene(parse_offers(words))
    ("choice", [word, ..]) => {
      taken = name_in_report(word)
      :choice(taken, parse_offers(words).filter(name => name != taken))
    }
    ("save", []) => :save
    ("reload", [save, reload]) => :reload(try parse_save(save, reload))
    else => none
  }
}

fn parse_save(save: Str, reload: Str) -> Save? {
  number = try parse_number(save)
  if reload == "0" { return Save { number } }
  latest_reload = try parse_number(reload)
  if latest_reload < number { Save { number, latest_reload } } else { none }
}

// These are sorted, so that two copies of a report are equal however their choices were listed.
fn parse_offers(words: [Str]) -> List<Name> {
  var offers = words.map(word => name_in_report(word)).sorted()
  offers.dedup()
  offers
}

// A badly spelled scene or choice is just one that the story lacks. Dropping its datagram could
// lose a reload.
fn name_in_report(word: Str) -> Name { names.parse(word) else names.unnamed }

fn parse_names(words: [Str]) -> List<Name>? {
  var parsed = List<Name>()
  for word in words { parsed.push(try names.parse(word)) }

  parsed
}

fn parse_number(digits: Str) -> Number? { Number.of(try digits.parse_digits(10)) }
