// The analysts' reports on the tree.
import error
import json { Json }
import server/http { Request }
import server/verbs { Verbs }
import ./access { Analyst }
import ./branches
import ./counts { Backlog, unresolved_at, unresolved_under }
import ./paging { Top }
import ./rounds
import ./state { database, State }
import ./tree { Place, Titles }

pub fn add_routes(edit router: http.Router<Text>) {
  router.read("GET /counts/:code", show_counts)
  router.read("GET /confusion", show_confusion)
}

data ChildCount is Json { code: Text, title: Titles, count: Int }

data CountsView is Json {
  code: Text,
  title: Titles,
  count: Int,
  own: Int,
  children: List<ChildCount>,
}

fn show_counts(_: Analyst, request: Request, code: Str) -> CountsView {
  database.read(request, state => counts_for(state, code))
}

// Each phrase has a backlog of its own, which is empty if it's coded, and one of the answers that a
// split has yet to move out of it.
spec fn unresolved(state: State) -> [Backlog] {
  own = state.phrases.entries().map(((_, phrase)) => {
    status = phrase.status()
    Backlog { place: status.place(), answers: if status is :coded(_) { 0 } else { phrase.answers } }
  })

  leaving = state.phrases.entries().map(((_, phrase)) => {
    status = phrase.status()
    Backlog {
      place: if status is :coded(_) { [] } else { status.place() },
      answers: phrase.leaving(),
    }
  })

  own + leaving
}

spec fn unresolved_with_code(backlogs: [Backlog], code: Str) -> Int {
  backlogs.sum(each => if tree.code_at(each.place) == code { each.answers } else { 0 })
}

// A proof can't tell what `sum_by` adds up, so the claims below suppose this, and it's tested.
spec fn index_is_right(state: State) -> Bool {
  every (code, _) in state.nodes.entries() {
    state.phrases.sum_by(it => it.backlog, code) == unresolved_with_code(unresolved(state), code)
  }
}

fn counts_for(state: State, code: Str) -> CountsView {
  claim succeeds == (state.nodes.row(code) is not none)

  // This doesn't depend on the index's totals.
  claim if succeeds and state.is_valid() {
    result.count == result.own + result.children.sum(child => child.count)
  }

  claim if succeeds and state.is_valid() and index_is_right(state) {
    state.nodes.row(code) is some(branch)
      and result.own == unresolved_at(unresolved(state), branch.place)
      and result.count == unresolved_under(unresolved(state), branch.place)
      and every child in result.children {
        child.count == unresolved_under(unresolved(state), branch.place + [child.code])
      }
  }

  node = error.found(branches.view(state, code))
  totals = backlogs(state)
  found = counts.tally(totals, node.path)
  children = node.children.map(child => {
    ChildCount {
      code: child.code,
      title: child.title,
      count: found.children.get(child.code) else 0,
    }
  })

  proof {
    if state.is_valid() {
      codes = node.children.map(child => child.code)
      prove every total in totals {
        if node.path.is_prefix_of(total.place) and total.place.size > node.path.size {
          codes.has(total.place[node.path.size])
        }
      } by {
        next_is_a_child(state, node.path, total.place)
      }

      counts.children_add_up(totals, node.path, codes)
      if index_is_right(state) {
        counts.totals_count_as_their_parts(totals, unresolved(state), node.path)
        prove every child in children {
          child.count == unresolved_under(unresolved(state), node.path + [child.code])
        } by {
          counts.totals_count_as_their_parts(totals, unresolved(state), node.path + [child.code])
        }
      }
    }
  }

  CountsView { code, title: node.title, count: found.total, own: found.own, children }
}

proof fn next_is_a_child(state: State, branch: Place, below: Place) {
  require state.is_valid(), state.nodes.row(tree.code_at(below))?.place == below
  require branch.is_prefix_of(below), branch.size < below.size
  claim branches.is_child_of(state, below[branch.size], tree.code_at(branch))
}

fn backlogs(state: State) -> List<Backlog> {
  claim if state.is_valid() {
    every total in result {
      state.nodes.row(tree.code_at(total.place))?.place == total.place
    }
  }

  claim if state.is_valid() and index_is_right(state) {
    counts.are_totals_of(result, unresolved(state))
  }

  totals = state.nodes.all().keys().map(code => {
    place = state.nodes.read(code, node => copy node.place) else panic("the code was just listed")
    Backlog { place, answers: state.phrases.sum_by(it => it.backlog, code) }
  })

  spec rows = state.nodes.entries()
  prove totals.size == rows.size and every at, total in totals {
    total.place == rows[at].1.place
      and total.answers == state.phrases.sum_by(it => it.backlog, rows[at].0)
  }

  proof {
    if state.is_valid() {
      prove every (_, phrase) in state.phrases.entries() {
        state.nodes.row(tree.code_at(phrase.status().place()))?.place == phrase.status().place()
      } by {
        rounds.status_is_on_tree(phrase.round, state.nodes.contents())
      }

      prove every (_, phrase) in state.phrases.entries() {
        tree.has_branch_at(state.nodes.contents(), phrase.round.start)
          and tree.has_branch_at(state.nodes.contents(), [])
      }

      prove every each in unresolved(state) {
        state.nodes.row(tree.code_at(each.place))?.place == each.place
      }

      prove every (code, node) in state.nodes.entries() {
        unresolved_with_code(unresolved(state), code)
          == unresolved_at(unresolved(state), node.place)
      } by {
        prove every each in unresolved(state) {
          (tree.code_at(each.place) == code) == (each.place == node.place)
        }
      }
    }
  }

  totals
}

// `phrases` have ever been disputed at exactly this branch, and `answers` is how many they have.
data Confusion is Json {
  code: Text,
  title: Titles,
  phrases: Int,
  answers: Int,
  still_disputed: Int,
}

data Ranking is Json { branches: List<Confusion> }

// Settled disagreements still count, since they show where the classification is hard to use.
fn show_confusion(_: Analyst, request: Request, top: Top) -> Ranking {
  database.read(request, state => {
    var confused = List<Confusion>()
    for row in state.nodes.all() {
      code = row.key()
      phrases = state.phrases.count_by(it => it.parted, code)
      if phrases == 0 { continue }
      confused.push(Confusion {
        code,
        title: row.value().title,
        phrases,
        answers: state.phrases.sum_by(it => it.parted, code),
        still_disputed: state.phrases.count_by(it => it.disputed, code),
      })
    }

    confused.sort_by(branch => (-branch.phrases, -branch.answers))
    Ranking { branches: confused.first_items(top.limit) }
  })
}
