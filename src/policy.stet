// The routes for the quorum.
import json { Json }
import server/http { Request, Response }
import server/verbs { Verbs }
import ./access { Analyst, Supervisor }
import ./rounds { Quorum }
import ./state { database }

pub fn add_routes(edit router: http.Router<Text>) {
  router.read("GET /policy", show)
  router.write("PUT /policy", set)
}

data Policy is Json { quorum: Quorum }

fn show(_: Analyst) -> Policy { Policy { quorum: database.state().quorum } }

fn set(supervisor: Supervisor, request: Request, policy: Policy) -> Response {
  database.write(request, supervisor, (state, _) => {
    state.quorum = policy.quorum
    http.json_of(200, policy)
  })
}
