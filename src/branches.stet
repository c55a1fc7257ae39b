// The routes for the tree of codes.
import error
import json { Json }
import server/http { Request, Response, SignedIn }
import server/verbs { Verbs }
import ./access { Supervisor }
import ./rematching
import ./state { database, State }
import ./tree { Node, Place, Titles, Tree }

pub fn add_routes(edit router: http.Router<Text>) {
  router.with(http.Options { max_body: 32 << 20, cpu: 5s }, group => {
    group.write("PUT /tree", upload)
  })

  router.read("GET /tree/:code", show)
}

data Upload is Json { codes: tree.Entries }
data Uploaded is Json { codes: Int, occupations: Int }

fn upload(supervisor: Supervisor, request: Request, body: Upload) -> Response {
  uploaded = tree.build(body.codes)
  occupations = uploaded.nodes.count((_, node) => node.is_occupation)
  database.write(request, supervisor, (state, _) => {
    check_replacement(state, uploaded.nodes)
    if changes_a_mark(state, uploaded.nodes) { rematching.schedule_all(edit state) }
    replace_tree(edit state, uploaded)
    http.json_of(200, Uploaded { codes: body.codes.size, occupations })
  })
}

// Refuses a tree that would strand a coder or an answer. One that would do both gets
// `specialty_in_use`. Clients can see that order, so keep it.
fn check_replacement(state: State, nodes: Map<Text, Node>) {
  if not keeps_every_specialty(state, nodes) {
    fail error.conflict("a coder's specialty would no longer be a branch", "specialty_in_use")
  }

  if state.answers.size() > 0 and not keeps_every_code(state, nodes) {
    fail error.conflict("There are answers already, so no code can be removed, moved or split.")
  }
}

fn keeps_every_specialty(state: State, nodes: Map<Text, Node>) -> Bool {
  state.coders.all().values().all(specialties => {
    specialties.all(code => nodes.get(code) is some(node) and not node.is_occupation)
  })
}

fn keeps_every_code(state: State, nodes: Map<Text, Node>) -> Bool {
  claim result == every code: Text {
    if state.nodes.row(code) is some(was) {
      nodes.get(code) is some(now)
        and now.place == was.place
        and now.is_occupation == was.is_occupation
    }
  }

  state.nodes.all().to_list().all(((code, was)) => {
    nodes.get(code) is some(now)
      and now.place == was.place
      and now.is_occupation == was.is_occupation
  })
}

fn changes_a_mark(state: State, nodes: Map<Text, Node>) -> Bool {
  nodes.any(
    (code, now) => state.nodes.read(code, was => was.is_evidence != now.is_evidence) == true
  )
}

fn replace_tree(edit state: State, uploaded: Tree) {
  claim every code: Text { state.nodes.row(code) == uploaded.nodes.get(code) }
  claim tree.is_tree(state.nodes.contents())

  for code in state.nodes.all().keys() {
    if not uploaded.nodes.has(code) { state.nodes.remove(code) }
  }

  for code, node in uploaded.nodes { state.nodes.put(code, node) }
}

pub data Choice is Json { code: Text, title: Titles, is_occupation: Bool }

pub data NodeView is Json {
  code: Text,
  title: Titles,
  is_occupation: Bool,
  is_evidence: Bool?,  // left out for a branch
  path: Place,
  children: List<Choice>,
}

pub spec fn is_child_of(state: State, child: Str, parent: Str) -> Bool {
  state.nodes.row(child) is some(node)
    and not node.place.is_empty()
    and tree.code_at(node.place[..node.place.size - 1]) == parent
}

// Returns none if the tree has no such code.
pub fn view(state: State, code: Str) -> NodeView? {
  claim result?.path == state.nodes.row(code)?.place
  claim if result is some(shown) {
    shown.children.all_distinct(child => child.code) and every other: Text {
      shown.children.any(child => child.code == other) == is_child_of(state, other, code)
    }
  }

  node = try state.nodes.get(code)
  child_codes = state.nodes.all_with_key(it => it.parent, code).keys()
  children = child_codes.map(child_code => {
    child = state.nodes.get(child_code) else panic("an index has only the table's rows")
    Choice { code: child_code, title: child.title, is_occupation: child.is_occupation }
  })

  NodeView {
    code,
    title: node.title,
    is_occupation: node.is_occupation,
    is_evidence: if node.is_occupation { node.is_evidence } else { none },
    path: node.place,
    children,
  }
}

fn show(_: SignedIn<Text>, request: Request, code: Str) -> NodeView {
  database.read(request, state => error.found(view(state, code)))
}

// Returns the place of the occupation that a request names in its field `code`.
pub fn occupation(state: State, code: Str) -> Place {
  claim succeeds == (state.nodes.row(code)?.is_occupation == true)
  claim if succeeds { state.nodes.row(code)?.place == result }

  if state.nodes.get(code) is some(node) and node.is_occupation { return node.place }
  fail error.with_field(error.bad_request("isn't an occupation", "not_an_occupation"), "code")
}
