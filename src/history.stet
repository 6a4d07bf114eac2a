// What really happened in a playthrough, for claims to compare the server's answers with. A history
// is every report that a build made, whether or not it arrived, so report N is at position N - 1.
// Nothing here runs, and it uses none of the server's code.
import ./names { Name }
import ./reports { Number, Report, Save }

// Each report knows the latest reload, and each reload names a save that was really made.
pub spec fn is_history(played: [Report]) -> Bool {
  every at in 0..played.size { is_truthful(played, at) }
}

pub spec fn is_truthful(played: [Report], at: Int) -> Bool {
  report = played.get(at) else return false
  :reload(save) = report.event else return report.latest_reload == played.get(at - 1)?.latest_reload
  report.latest_reload is some(own)
    and own == at + 1
    and save.number <= at
    and was_played(played, save.number, Report {
      scene: report.scene,
      event: :save,
      latest_reload: save.latest_reload,
    })
}

pub spec fn was_played(played: [Report], number: Int, report: Report) -> Bool {
  1 <= number <= played.size and played[number - 1] == report
}

// Any of the history's reports may be missing, and the rest are in order.
pub spec fn are_some_of(played: [Report], arrived: [(Number, Report)]) -> Bool {
  (every (number, report) in arrived { was_played(played, number, report) }) and is_rising(arrived)
}

pub spec fn is_rising(arrived: [(Number, Report)]) -> Bool {
  every later in 0..arrived.size {
    every earlier in 0..later { arrived[earlier].0 < arrived[later].0 }
  }
}

// What a build owes the server: a datagram's lines are reports that it made, and each comes with
// the latest reload before it. A line doesn't carry `latest_reload`, so this says nothing of that
// field.
pub spec fn is_well_sent(played: [Report], lines: [(Number, Report)]) -> Bool {
  every (number, line) in lines {
    played.get(number - 1) is some(report)
      and report.scene == line.scene
      and report.event == line.event
      and if report.latest_reload is some(reload) {
        any (other, _) in lines { other == reload }
      } else {
        true
      }
  }
}

// Whether a report was on the tester's route when they made report `last`. Each report follows the
// one before it, except that a reload follows its save.
pub spec fn is_on_route(played: [Report], number: Int, last: Int) -> Bool {
  decreases max(last, 0)

  if last <= number or last < 1 { return last == number }
  if played.get(last - 1) is some(report) and report.event is :reload(save) and save.number < last {
    return is_on_route(played, number, save.number)
  }

  is_on_route(played, number, last - 1)
}

pub spec fn is_reload(played: [Report], number: Int) -> Bool {
  1 <= number <= played.size and played[number - 1].event is :reload(_)
}

// The tester went from one report to the other without reloading.
pub spec fn goes_straight(played: [Report], from: Int, to: Int) -> Bool {
  every number in from + 1..=to { not is_reload(played, number) }
}

// Each report between the two is one of entering a scene.
pub spec fn only_enters(played: [Report], from: Int, to: Int) -> Bool {
  every at in from..to - 1 { played.get(at)?.event is some(:scene(_)) }
}

// The numbers of the choices on the tester's route when they made report `last`, in the order
// played.
pub spec fn choices_to(played: [Report], last: Int) -> [Int] {
  decreases max(last, 0)

  report = played.get(last - 1) else return []
  match report.event {
    :reload(save) if save.number < last => choices_to(played, save.number)
    :choice(_, _) => choices_to(played, last - 1) + [last]
    else => choices_to(played, last - 1)
  }
}

// The two lists have the same choices in the same scenes, as far as the shorter goes.
pub spec fn run_alike(played: [Report], first: [Int], second: [Int]) -> Bool {
  every i in 0..min(first.size, second.size) {
    choice_in(played, first[i]) == choice_in(played, second[i])
  }
}

// The scene and the choice of that report.
pub spec fn choice_in(played: [Report], number: Int) -> (Name, Name)? {
  report = played.get(number - 1) else return none
  if report.event is :choice(taken, _) { (report.scene, taken) } else { none }
}

// If a slip above ruled out every history with a reload, the claims about histories would say
// nothing.
pub proof fn an_undone_choice_is_a_history(played: [Report], scene: Name, choice: Name) {
  require played == [
    Report { scene, event: :save },
    Report { scene, event: :choice(choice, []) },
    Report { scene, event: :reload(Save { number: 1 }), latest_reload: 3 },
    Report { scene, event: :choice(choice, []), latest_reload: 3 },
  ]
  claim is_history(played)
  claim every number in 1..=4 { is_on_route(played, number, 4) == (number != 2) }
}

// ## Lemmas

// If two reports agree on the latest reload, the tester went straight from one to the other. If
// they don't, the second names a reload that came after the first.
pub proof fn compare_reloads(played: [Report], from: Int, to: Int) {
  require is_history(played), 1 <= from <= to <= played.size
  decreases to
  claim if played[from - 1].latest_reload == played[to - 1].latest_reload {
    every number in 1..=from {
      is_on_route(played, number, to) == is_on_route(played, number, from)
    }
  } else {
    played[to - 1].latest_reload is some(reload)
      and from < reload <= to
      and is_reload(played, reload)
  }

  if from < to {
    reload_is_earlier(played, from)
    compare_reloads(played, from, to - 1)
  }
}

pub proof fn same_reload_goes_straight(played: [Report], from: Int, to: Int) {
  require is_history(played), 1 <= from <= to <= played.size
  require played[from - 1].latest_reload == played[to - 1].latest_reload
  decreases to
  claim goes_straight(played, from, to)

  if from < to {
    reload_is_earlier(played, from)
    same_reload_goes_straight(played, from, to - 1)
  }
}

pub proof fn straight_keeps_reload(played: [Report], from: Int, to: Int) {
  require is_history(played), 1 <= from <= to <= played.size, goes_straight(played, from, to)
  claim played[from - 1].latest_reload == played[to - 1].latest_reload

  compare_reloads(played, from, to)
}

pub spec fn begins_with(whole: [Int], part: [Int]) -> Bool {
  part.size <= whole.size and every i in 0..part.size { whole[i] == part[i] }
}

pub proof fn straight_adds_choices(played: [Report], from: Int, to: Int) {
  require 1 <= from <= to <= played.size, goes_straight(played, from, to)
  decreases to
  claim begins_with(choices_to(played, to), choices_to(played, from))
  claim if only_enters(played, from, to + 1) { choices_to(played, to) == choices_to(played, from) }

  if from < to { straight_adds_choices(played, from, to - 1) }
}

pub proof fn route_keeps_choices(played: [Report], number: Int, last: Int) {
  require 1 <= number, last <= played.size, is_on_route(played, number, last)
  decreases max(last, 0)
  claim begins_with(choices_to(played, last), choices_to(played, number))

  if last <= number { return }
  if played[last - 1].event is :reload(save) and save.number < last {
    route_keeps_choices(played, number, save.number)
  } else {
    route_keeps_choices(played, number, last - 1)
  }
}

proof fn reload_is_earlier(played: [Report], number: Int) {
  require is_history(played), 1 <= number <= played.size
  decreases number
  claim if played[number - 1].latest_reload is some(reload) { reload <= number }

  if number > 1 { reload_is_earlier(played, number - 1) }
}
