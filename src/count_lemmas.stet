// What the claims of `counts_for` mean, and why they hold. None of this runs.
part of reports

// Each phrase has a backlog of its own, which is empty if it's coded, and one of the answers that a
// split has yet to move out of it.
spec fn unresolved(state: State) -> [Backlog] {
  own = state.phrases.entries().map(((_, phrase)) => {
    status = phrase.status()
    Backlog { place: status.place(), answers: if status is :coded(_) { 0 } else { phrase.answers } }
  })

  leaving = state.phrases.entries().map(((_, phrase)) => {
    status = phrase.status()
    Backlog {
      place: if status is :coded(_) { [] } else { status.place() },
      answers: phrase.leaving(),
    }
  })

  own + leaving
}

spec fn unresolved_with_code(backlogs: [Backlog], code: Str) -> Int {
  backlogs.sum(each => if tree.code_at(each.place) == code { each.answers } else { 0 })
}

// A proof can't tell what `sum_by` adds up, so the claims suppose this, and it's tested.
spec fn index_is_right(state: State) -> Bool {
  every (code, _) in state.nodes.entries() {
    state.phrases.sum_by(it => it.backlog, code) == unresolved_with_code(unresolved(state), code)
  }
}

// `totals` has a backlog for each code in turn, with the index's total for that code.
spec fn are_from_index(totals: [Backlog], state: State) -> Bool {
  rows = state.nodes.entries()
  totals.size == rows.size and every at, total in totals {
    total.place == rows[at].1.place
      and total.answers == state.phrases.sum_by(it => it.backlog, rows[at].0)
  }
}

// The totals under a branch are its own plus its children's. If the index is right, each of those
// is the phrases' real unresolved answers.
proof fn totals_give_true_counts(state: State, totals: [Backlog], branch: Place, children: [Text]) {
  require are_from_index(totals, state), children.all_distinct(child => child)
  require if state.is_valid() {
    every code: Text {
      if branches.is_child_of(state, code, tree.code_at(branch)) { children.has(code) }
    }
  }

  claim if state.is_valid() {
    unresolved_under(totals, branch)
      == unresolved_at(totals, branch)
        + children.sum(child => unresolved_under(totals, branch + [child]))
  }

  claim if state.is_valid() and index_is_right(state) {
    unresolved_at(totals, branch) == unresolved_at(unresolved(state), branch)
      and unresolved_under(totals, branch) == unresolved_under(unresolved(state), branch)
      and every child in children {
        unresolved_under(totals, branch + [child])
          == unresolved_under(unresolved(state), branch + [child])
      }
  }

  if state.is_valid() {
    index_has_the_totals(state, totals)
    children_add_up(totals, branch, children)
    if index_is_right(state) {
      totals_count_as_their_parts(totals, unresolved(state), branch)
      prove every child in children {
        unresolved_under(totals, branch + [child])
          == unresolved_under(unresolved(state), branch + [child])
      } by {
        totals_count_as_their_parts(totals, unresolved(state), branch + [child])
      }
    }
  }
}

// The index goes by codes, and the claims by places. Every phrase is on the tree, so those agree.
proof fn index_has_the_totals(state: State, totals: [Backlog]) {
  require state.is_valid(), are_from_index(totals, state)
  claim every total in totals {
    state.nodes.row(tree.code_at(total.place))?.place == total.place
  }

  claim if index_is_right(state) { are_totals_of(totals, unresolved(state)) }

  prove every (_, phrase) in state.phrases.entries() {
    state.nodes.row(tree.code_at(phrase.status().place()))?.place == phrase.status().place()
  } by {
    rounds.status_is_on_tree(phrase.round, state.nodes.contents())
  }

  prove every each in unresolved(state) {
    state.nodes.row(tree.code_at(each.place))?.place == each.place
  }

  prove every (code, node) in state.nodes.entries() {
    unresolved_with_code(unresolved(state), code) == unresolved_at(unresolved(state), node.place)
  }
}

// `totals` has each place of `parts` once, with the sum of all of the parts at that place.
spec fn are_totals_of(totals: [Backlog], parts: [Backlog]) -> Bool {
  totals.all_distinct(total => total.place)
    and (every total in totals { total.answers == unresolved_at(parts, total.place) })
    and every backlog in parts { totals.any(total => total.place == backlog.place) }
}

proof fn totals_count_as_their_parts(totals: [Backlog], parts: [Backlog], branch: [Text]) {
  require are_totals_of(totals, parts)
  claim unresolved_under(totals, branch) == unresolved_under(parts, branch)
  claim unresolved_at(totals, branch) == unresolved_at(parts, branch)

  some_totals_count_as_their_parts(totals, parts, place => branch.is_prefix_of(place))

  // The second claim is the same fact, about just one place.
  some_totals_count_as_their_parts(totals, parts, place => place == branch)
}

proof fn some_totals_count_as_their_parts(
  totals: [Backlog],
  parts: [Backlog],
  is_counted: fn(Place) -> Bool,
) {
  require totals.all_distinct(total => total.place)
  require every total in totals { total.answers == unresolved_at(parts, total.place) }
  claim totals.sum(total => if is_counted(total.place) { total.answers } else { 0 })
    == parts.sum(backlog => {
      has_total = totals.any(total => total.place == backlog.place)
      if has_total and is_counted(backlog.place) { backlog.answers } else { 0 }
    })

  if not totals.is_empty() {
    some_totals_count_as_their_parts(totals[..totals.size - 1], parts, is_counted)
  }
}

// Whatever waits below a branch is under just one of its children.
proof fn children_add_up(backlogs: [Backlog], branch: [Text], children: [Text]) {
  require children.all_distinct(child => child)
  require every backlog in backlogs {
    if branch.is_prefix_of(backlog.place) and backlog.place.size > branch.size {
      children.has(backlog.place[branch.size])
    }
  }

  claim unresolved_under(backlogs, branch)
    == unresolved_at(backlogs, branch)
      + children.sum(child => unresolved_under(backlogs, branch + [child]))

  some_children_add_up(backlogs, branch, children)
}

proof fn some_children_add_up(backlogs: [Backlog], branch: [Text], children: [Text]) {
  require children.all_distinct(child => child)
  claim children.sum(child => unresolved_under(backlogs, branch + [child]))
    == backlogs.sum(backlog => {
      is_below = branch.is_prefix_of(backlog.place) and backlog.place.size > branch.size
      if is_below and children.has(backlog.place[branch.size]) { backlog.answers } else { 0 }
    })

  if not children.is_empty() {
    some_children_add_up(backlogs, branch, children[..children.size - 1])
  }
}
