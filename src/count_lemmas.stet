// Why backlogs can be added up a place at a time, or a child at a time.
part of counts

// `totals` has each place of `parts` once, with the sum of all of the parts at that place.
pub spec fn are_totals_of(totals: [Backlog], parts: [Backlog]) -> Bool {
  totals.all_distinct(total => total.place)
    and (every total in totals { total.answers == unresolved_at(parts, total.place) })
    and every backlog in parts { totals.any(total => total.place == backlog.place) }
}

pub proof fn totals_count_as_their_parts(totals: [Backlog], parts: [Backlog], branch: [Text]) {
  require are_totals_of(totals, parts)
  claim unresolved_under(totals, branch) == unresolved_under(parts, branch)
  claim unresolved_at(totals, branch) == unresolved_at(parts, branch)

  some_totals_count_as_their_parts(totals, parts, place => branch.is_prefix_of(place))

  // The second claim is the same fact, about just one place.
  some_totals_count_as_their_parts(totals, parts, place => place == branch)
}

proof fn some_totals_count_as_their_parts(
  totals: [Backlog],
  parts: [Backlog],
  is_counted: fn(Place) -> Bool,
) {
  require totals.all_distinct(total => total.place)
  require every total in totals { total.answers == unresolved_at(parts, total.place) }
  claim totals.sum(total => if is_counted(total.place) { total.answers } else { 0 })
    == parts.sum(backlog => {
      has_total = totals.any(total => total.place == backlog.place)
      if has_total and is_counted(backlog.place) { backlog.answers } else { 0 }
    })

  if not totals.is_empty() {
    some_totals_count_as_their_parts(totals[..totals.size - 1], parts, is_counted)
  }
}

// Whatever waits below a branch is under just one of its children.
pub proof fn children_add_up(backlogs: [Backlog], branch: [Text], children: [Text]) {
  require children.all_distinct(child => child)
  require every backlog in backlogs {
    if branch.is_prefix_of(backlog.place) and backlog.place.size > branch.size {
      children.has(backlog.place[branch.size])
    }
  }

  claim unresolved_under(backlogs, branch)
    == unresolved_at(backlogs, branch)
      + children.sum(child => unresolved_under(backlogs, branch + [child]))

  some_children_add_up(backlogs, branch, children)
}

proof fn some_children_add_up(backlogs: [Backlog], branch: [Text], children: [Text]) {
  require children.all_distinct(child => child)
  claim children.sum(child => unresolved_under(backlogs, branch + [child]))
    == backlogs.sum(backlog => {
      is_below = branch.is_prefix_of(backlog.place) and backlog.place.size > branch.size
      if is_below and children.has(backlog.place[branch.size]) { backlog.answers } else { 0 }
    })

  if not children.is_empty() {
    some_children_add_up(backlogs, branch, children[..children.size - 1])
  }
}
