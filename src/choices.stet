// What reports and trees say about a choice.
import ./names { Name }
import ./reports { Report }
import ./tree { Fate, Tree }

// A scene, and the name of one of its choices.
pub type ChoiceId = (Name, Name)

// The choice that a report makes, if it makes one.
pub fn taken_in(report: Report) -> ChoiceId? {
  :choice(taken, _) = report.event else return none
  (report.scene, taken)
}

pub spec fn shows_offer(report: Report, choice: ChoiceId) -> Bool {
  report.scene == choice.0 and match report.event {
    :scene(offered) => offered.has(choice.1)
    :choice(taken, others) => taken == choice.1 or others.has(choice.1)
    :save | :reload(_) => false
  }
}

pub spec fn shows_taking(report: Report, choice: ChoiceId) -> Bool {
  report.scene == choice.0 and report.event is :choice(taken, _) and taken == choice.1
}

pub spec fn has_taking(tree: Tree, choice: ChoiceId, fate: Fate) -> Bool {
  any at in 0..tree.nodes.size {
    tree.fates[at] == fate and shows_taking(tree.nodes[at].report, choice)
  }
}
