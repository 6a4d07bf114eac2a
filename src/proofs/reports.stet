// Why the reload above a report in its datagram is the one that it really followed.
part of reports

spec fn follow_reloads_above(lines: [(Number, Report)]) -> Bool {
  every at, (number, report) in lines {
    (every earlier in 0..at { lines[earlier].0 < number })
      and report.latest_reload
        == if report.event is :reload(_) { some(number) } else { reload_above(lines, at) }
  }
}

spec fn reload_above(lines: [(Number, Report)], at: Int) -> Number? {
  if 0 < at <= lines.size { lines[at - 1].1.latest_reload } else { none }
}

proof fn lines_were_played(played: [Report], lines: [(Number, Report)]) {
  about is_well_sent(played, lines), follow_reloads_above(lines)

  require is_history(played), is_well_sent(played, lines), follow_reloads_above(lines)

  claim are_some_of(played, lines)

  prove every at in 0..lines.size { history.was_played(played, lines[at].0, lines[at].1) } by {
    line_was_played(played, lines, at)
  }
}

proof fn line_was_played(played: [Report], lines: [(Number, Report)], at: Int) {
  require is_history(played), is_well_sent(played, lines), follow_reloads_above(lines)
  require 0 <= at < lines.size
  decreases at
  claim history.was_played(played, lines[at].0, lines[at].1)

  if at == 0 {
    history.compare_reloads(played, 1, lines[at].0)
  } else {
    line_was_played(played, lines, at - 1)
    history.compare_reloads(played, lines[at - 1].0, lines[at].0)
  }
}
