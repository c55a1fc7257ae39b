// The routes for a vague title, such as "manager", whose answers can only be coded by their duties.
import error
import json { Json }
import server/http { Request }
import server/verbs { Verbs }
import ./access { Analyst }
import ./paging { Top }
import ./state { database }

pub fn add_routes(edit router: http.Router<Text>) {
  router.read("GET /phrases/:id/duties", rank_duties)
}

data DutiesLine is Json { wording: Text, answers: Size }
data DutiesRanking is Json { wordings: Int, duties: List<DutiesLine> }

fn rank_duties(_: Analyst, request: Request, id: Str, top: Top) -> DutiesRanking {
  database.read(request, state => {
    _ = error.found(state.phrases.get(id))

    // Rows that tie in the index go by their keys, and so by wording.
    rows = state.duties.all_by(it => it.ranking).under(id).limit(top.limit).to_list()
    duties = rows.map((((_, wording), answers)) => DutiesLine { wording, answers })
    DutiesRanking { wordings: state.duties.count_under(id), duties }
  })
}
