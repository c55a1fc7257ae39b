// The routes for a vague title, such as "manager", whose answers can only be coded by their duties.
// A split takes effect in one change, but there can be far too many answers to move in it. So a job
// takes them to their parts a few at a time, and the request waits for it.
import error
import json { Json }
import server/http { Request, Response }
import server/jobs
import server/saved_state { Tx }
import server/verbs { Verbs }
import ./access { Analyst, Supervisor }
import ./filing
import ./paging { Top }
import ./phrases { Answer, Part, Phrase }
import ./rematching
import ./review
import ./stalls
import ./state { database, next_step_due, Split, State }

const answers_per_step = 100

pub fn add_routes(edit router: http.Router<Text>) {
  router.read("GET /phrases/:id/duties", rank_duties)
  router.with(http.Options { time_limit: forever }, group => {
    group.write("POST /phrases/:id/split", split)
  })
}

pub fn run_in_background(edit router: http.Router<Text>) {
  router.background(() => {
    jobs.when_due(database, state => state.splits.times(it => it.due), move_some)
  })
}

// Looks up the title that a request names.
fn title_at(state: State, id: Str) -> Phrase {
  phrase = error.found(state.phrases.get(id))
  if phrase.part is not none {
    fail error.conflict("this is a part of a split title", "is_part")
  }

  phrase
}

data DutiesLine is Json { wording: Text, answers: Size, phrase: Text? }
data DutiesRanking is Json { wordings: Int, duties: List<DutiesLine> }

fn rank_duties(_: Analyst, request: Request, id: Str, top: Top) -> DutiesRanking {
  database.read(request, state => {
    title = title_at(state, id)

    // Rows that tie in the index go by their keys, and so by wording.
    rows = state.duties.all_by(it => it.ranking).under(id).limit(top.limit).to_list()
    duties = rows.map((((_, wording), answers)) => {
      phrase = filing.find(state, title.language, title.wording, wording)
      DutiesLine { wording, answers, phrase }
    })

    DutiesRanking { wordings: state.duties.count_under(id), duties }
  })
}

fn split(supervisor: Supervisor, request: Request, id: Str) -> Response {
  wait_for_split(id)  // Without room, the write could be refused as if this split had never begun.
  response = database.write(request, supervisor, (state, tx) => {
    begin_split(edit state, id, tx.now)
    http.json_of(200, review.view(state, id, state.phrase(id)))
  })

  wait_for_split(id)
  response
}

fn wait_for_split(title: Str) {
  refusal = stalls.wait_for_job(
    state => state.splits.get(title)?.due,
    (state, tx) => move_some(edit state, edit tx, title),
  ) else return
  fail stalls.as_begun(refusal)
}

// Every phrase has the decisions, the claim and the record that it had, and a new one has none.
spec fn keeps_decisions(before: State, after: State) -> Bool {
  every id: Text {
    match (before.phrases.row(id), after.phrases.row(id)) {
      (some(was), some(now)) => now.round == was.round
        and now.set_aside == was.set_aside
        and now.parted_at == was.parted_at
        and now.hold == was.hold
      (none, some(now)) => now.round.decisions.is_empty() and now.set_aside.is_empty()
      (was, none) => was is none
    }
  }
}

fn begin_split(edit state: State, id: Str, now: Moment) {
  claim succeeds == ((old state).phrases.row(id) is some(was) and was.part is none)
  claim if succeeds { state.phrases.row(id)?.is_split == true }
  claim if (old state).phrases.row(id)?.is_split == true { identical(state, old state) }
  claim keeps_decisions(old state, state)

  var title = title_at(state, id)
  if title.is_split { return }
  if title.status() is :coded(_) { rematching.schedule(edit state, title) }
  title.split()
  state.phrases.put(id, title)
  state.splits.put(id, Split { due: now })
}

// Moves some of a split title's answers to their parts, and ends the job once none is left.
fn move_some(edit state: State, edit tx: Tx, title: Str) {
  claim keeps_decisions(old state, state)

  leaving = state.answers.all_with_key(it => it.with_duties, title).limit(answers_per_step).keys()
  for id in leaving {
    answer = state.answers.get(id) else panic("an index has only the table's rows")
    wanted = Part { title: answer.phrase, duties: answer.duties_wording, sample: answer.duties }
    part = filing.find_or_add_part(edit state, edit tx, wanted)

    // Coders may have settled the part already, but this answer came before they could.
    state.answers.put(id, Answer { ..answer, phrase: part, position: 0 })
    _ = state.phrases.update(part, row => row.count(answer))
    _ = state.phrases.update(answer.phrase, row => row.count_moved_out())
  }

  if state.phrase(title).leaving() == 0 {
    state.splits.remove(title)
  } else {
    state.splits.put(title, Split { due: next_step_due(tx.now) })
  }
}
