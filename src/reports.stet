// The analysts' reports on the tree: where coders disagree, and where answers wait.
part count_lemmas

import error
import json { Json }
import server/http { Request }
import server/verbs { Verbs }
import ./access { Analyst }
import ./branches
import ./counts { Backlog, unresolved_at, unresolved_under }
import ./paging { Top }
import ./rounds
import ./state { database, State }
import ./tree { Place, Titles }

pub fn add_routes(edit router: http.Router<Text>) {
  router.read("GET /counts/:code", show_counts)
  router.read("GET /confusion", show_confusion)
}

// `phrases` have ever been disputed at exactly this branch, and `answers` is how many they have.
data Confusion is Json {
  code: Text,
  title: Titles,
  phrases: Int,
  answers: Int,
  still_disputed: Int,
}

data Ranking is Json { branches: List<Confusion> }

// Settled disagreements still count, since they show where the classification is hard to use.
fn show_confusion(_: Analyst, request: Request, top: Top) -> Ranking {
  database.read(request, state => {
    var confused = List<Confusion>()
    for row in state.nodes.all() {
      code = row.key()
      phrases = state.phrases.count_by(it => it.parted, code)
      if phrases == 0 { continue }
      confused.push(Confusion {
        code,
        title: row.value().title,
        phrases,
        answers: state.phrases.sum_by(it => it.parted, code),
        still_disputed: state.phrases.count_by(it => it.disputed, code),
      })
    }

    confused.sort_by(branch => (-branch.phrases, -branch.answers))
    Ranking { branches: confused.first_items(top.limit) }
  })
}

data ChildCount is Json { code: Text, title: Titles, count: Int }

data CountsView is Json {
  code: Text,
  title: Titles,
  count: Int,
  own: Int,
  children: List<ChildCount>,
}

fn show_counts(_: Analyst, request: Request, code: Str) -> CountsView {
  database.read(request, state => counts_for(state, code))
}

fn counts_for(state: State, code: Str) -> CountsView {
  claim succeeds == (state.nodes.row(code) is not none)

  // This doesn't depend on the index's totals.
  claim if succeeds and state.is_valid() {
    result.count == result.own + result.children.sum(child => child.count)
  }

  claim if succeeds and state.is_valid() and index_is_right(state) {
    state.nodes.row(code) is some(branch)
      and result.own == unresolved_at(unresolved(state), branch.place)
      and result.count == unresolved_under(unresolved(state), branch.place)
      and every child in result.children {
        child.count == unresolved_under(unresolved(state), branch.place + [child.code])
      }
  }

  node = error.found(branches.view(state, code))
  totals = backlogs(state)
  found = counts.tally(totals, node.path)
  children = node.children.map(child => {
    ChildCount {
      code: child.code,
      title: child.title,
      count: found.children.get(child.code) else 0,
    }
  })

  proof totals_give_true_counts(state, totals, node.path, node.children.map(child => child.code))
  CountsView { code, title: node.title, count: found.total, own: found.own, children }
}

// Returns the unresolved answers at each code, as the index has added them up.
fn backlogs(state: State) -> List<Backlog> {
  claim are_from_index(result, state)

  state.nodes.all().keys().map(code => {
    place = state.nodes.read(code, node => copy node.place) else panic("the code was just listed")
    Backlog { place, answers: state.phrases.sum_by(it => it.backlog, code) }
  })
}
