// The routes for the tree of codes.
import json { Json }
import server/http { Request, Response }
import server/verbs { Verbs }
import ./access { Supervisor }
import ./state { database }
import ./tree

pub fn add_routes(edit router: http.Router<Text>) {
  router.with(http.Options { max_body: 32 << 20, cpu: 5s }, group => {
    group.write("PUT /tree", upload)
  })
}

data Upload is Json { codes: tree.Entries }
data Uploaded is Json { codes: Int, occupations: Int }

fn upload(supervisor: Supervisor, request: Request, body: Upload) -> Response {
  nodes = tree.build(body.codes)
  occupations = nodes.count((_, node) => node.is_occupation)
  database.write(request, supervisor, (state, _) => {
    for code in state.nodes.all().keys() {
      if not nodes.has(code) { state.nodes.remove(code) }
    }

    for code, node in nodes { state.nodes.put(code, node) }

    http.json_of(200, Uploaded { codes: body.codes.size, occupations })
  })
}
