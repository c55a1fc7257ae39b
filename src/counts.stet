// How many answers are unresolved at and below a branch.
import ./tree { Place }

// The unresolved answers that wait at exactly this place.
pub data Backlog { place: Place, answers: Size }

// `children` is by code, and leaves out those that have no backlog.
pub data Counts { total: Int = 0, own: Int = 0, children: Map<Text, Int> = Map() }

pub spec fn unresolved_under(backlogs: [Backlog], branch: [Text]) -> Int {
  backlogs.sum(backlog => if branch.is_prefix_of(backlog.place) { backlog.answers } else { 0 })
}

pub spec fn unresolved_at(backlogs: [Backlog], branch: [Text]) -> Int {
  backlogs.sum(backlog => if backlog.place == branch { backlog.answers } else { 0 })
}

pub fn tally(backlogs: [Backlog], branch: Place) -> Counts {
  claim result.total == result.own + result.children.values().sum()
  claim result.total == unresolved_under(backlogs, branch)
  claim result.own == unresolved_at(backlogs, branch)

  // A child's count here is the total that it has when it's asked for itself.
  claim every child: Text {
    (result.children.get(child) else 0) == unresolved_under(backlogs, branch + [child])
  }

  var counts = Counts {}
  for backlog in backlogs {
    if not backlog.place.starts_with(branch) { continue }
    counts.total += backlog.answers
    if backlog.place.get(branch.size) is some(child) {
      counts.children.get_or_insert(child, 0) += backlog.answers
    } else {
      counts.own += backlog.answers
    }
  }

  counts
}
