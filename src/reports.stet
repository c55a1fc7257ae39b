// The analysts' reports on the tree.
import error
import json { Json }
import server/http { Request }
import server/verbs { Verbs }
import ./access { Analyst }
import ./branches
import ./counts { Backlog }
import ./paging { Top }
import ./state { database, State }
import ./tree { Titles }

pub fn add_routes(edit router: http.Router<Text>) {
  router.read("GET /counts/:code", show_counts)
  router.read("GET /confusion", show_confusion)
}

data ChildCount is Json { code: Text, title: Titles, count: Int }

data CountsView is Json {
  code: Text,
  title: Titles,
  count: Int,
  own: Int,
  children: List<ChildCount>,
}

fn show_counts(_: Analyst, request: Request, code: Str) -> CountsView {
  database.read(request, state => {
    node = error.found(branches.view(state, code))
    found = counts.tally(backlogs(state), node.path)
    children = node.children.map(child => {
      ChildCount {
        code: child.code,
        title: child.title,
        count: found.children.get(child.code) else 0,
      }
    })

    CountsView { code, title: node.title, count: found.total, own: found.own, children }
  })
}

fn backlogs(state: State) -> List<Backlog> {
  state.nodes.all().map(row => {
    Backlog { place: row.value().place, answers: state.phrases.sum_by(it => it.backlog, row.key()) }
  })
}

// `phrases` have ever been disputed at exactly this branch, and `answers` is how many they have.
data Confusion is Json {
  code: Text,
  title: Titles,
  phrases: Int,
  answers: Int,
  still_disputed: Int,
}

data Ranking is Json { branches: List<Confusion> }

// Settled disagreements still count, since they show where the classification is hard to use.
fn show_confusion(_: Analyst, request: Request, top: Top) -> Ranking {
  database.read(request, state => {
    var confused = List<Confusion>()
    for row in state.nodes.all() {
      code = row.key()
      phrases = state.phrases.count_by(it => it.parted, code)
      if phrases == 0 { continue }
      confused.push(Confusion {
        code,
        title: row.value().title,
        phrases,
        answers: state.phrases.sum_by(it => it.parted, code),
        still_disputed: state.phrases.count_by(it => it.disputed, code),
      })
    }

    confused.sort_by(branch => (-branch.phrases, -branch.answers))
    Ranking { branches: confused.first_items(top.limit) }
  })
}
