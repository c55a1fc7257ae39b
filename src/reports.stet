// The analysts' reports on the tree.
import error
import json { Json }
import server/http { Request }
import server/verbs { Verbs }
import ./access { Analyst }
import ./branches
import ./counts { Backlog }
import ./state { database, State }
import ./tree { Titles }

pub fn add_routes(edit router: http.Router<Text>) { router.read("GET /counts/:code", show_counts) }

data ChildCount is Json { code: Text, title: Titles, count: Int }

data CountsView is Json {
  code: Text,
  title: Titles,
  count: Int,
  own: Int,
  children: List<ChildCount>,
}

fn show_counts(_: Analyst, request: Request, code: Str) -> CountsView {
  database.read(request, state => {
    node = error.found(branches.view(state, code))
    found = counts.tally(backlogs(state), node.path)
    children = node.children.map(child => {
      ChildCount {
        code: child.code,
        title: child.title,
        count: found.children.get(child.code) else 0,
      }
    })

    CountsView { code, title: node.title, count: found.total, own: found.own, children }
  })
}

fn backlogs(state: State) -> List<Backlog> {
  state.nodes.all().map(row => {
    Backlog { place: row.value().place, answers: state.phrases.sum_by(it => it.backlog, row.key()) }
  })
}
