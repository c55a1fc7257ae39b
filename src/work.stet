// The coders' routes. Each phrase that has no code is a task, under the phrase's id. Nothing here
// shows a coder what anyone else chose before they've decided themselves.
part independence

import error
import json { Json }
import server/http { Request, Response, SignedIn }
import server/verbs { Verbs }
import ./access { Coder }
import ./branches { NodeView }
import ./outcomes { Outcome }
import ./paging { PageSize, Top }
import ./phrases { Hold, Phrase, Refusal }
import ./rematching
import ./rounds { Decision, Round }
import ./state { database, State }
import ./tree
import ./wording { Language }

pub fn add_routes(edit router: http.Router<Text>) {
  router.read("GET /tasks", list)
  router.write("PUT /tasks/:id/claim", claim_task)
  router.write("DELETE /tasks/:id/claim", release)
  router.write("POST /tasks/:id/decision", decide)
}

data Task is Json {
  id: Text,
  language: Language,
  text: Text,
  duties: Text?,
  answers: Size,
  branch: Text,
  is_disputed: Bool,
  claimed_until: Moment?,
}

fn task_of(id: Str, phrase: Phrase, now: Moment) -> Task {
  status = phrase.status()
  Task {
    id,
    language: phrase.language,
    text: phrase.sample,
    duties: phrase.part?.sample,
    answers: phrase.answers,
    branch: tree.code_at(status.place()),
    is_disputed: status is :disputed(_),
    claimed_until: phrase.live_hold(now)?.until,
  }
}

// Returns the task's line in a coder's list, or none if they can't claim it.
fn offer(id: Str, phrase: Phrase, coder: Coder, now: Moment) -> Task? {
  if phrase.refusal(coder, now) is none { task_of(id, phrase, now) } else { none }
}

data Tasks is Json { tasks: List<Task> }

fn list(caller: SignedIn<Text>, request: Request, top: Top) -> Tasks {
  now = Clock.now()
  database.read(request, state => tasks_for(state, caller.id, top.limit, now))
}

// Lists the tasks that the coder could claim or renew, those with the most answers first.
fn tasks_for(state: State, user: Str, limit: PageSize, now: Moment) -> Tasks {
  coder = access.coder(state, user)

  // One specialty may be inside another, so a task can be found twice.
  var found = Map<Text, Task>()
  for specialty in coder.specialties {
    var count = 0
    for row in state.phrases.all_by(it => it.queue).under(specialty) {
      found[row.key()] = offer(row.key(), row.value(), coder, now) else continue
      count += 1
      if count == limit { break }
    }
  }

  tasks = found.values().sorted_by(task => (-task.answers, task.id[..]))
  Tasks { tasks: tasks.first_items(limit) }
}

// `question` is the task's branch, whose children are the first level that's still uncertain.
data Claimed is Json { task: Task, question: NodeView }

// These three handlers only pass on their inputs, since a claim can't see through `database.write`.
fn claim_task(caller: SignedIn<Text>, request: Request, id: Str) -> Response {
  database.write(request, caller, (state, tx) => {
    http.json_of(200, hold_task(edit state, tx.user_id, id, tx.now))
  })
}

fn release(caller: SignedIn<Text>, request: Request, id: Str) -> Response {
  database.write(request, caller, (state, tx) => {
    release_task(edit state, tx.user_id, id, tx.now)
    http.empty(204)
  })
}

data Chosen is Json { code: tree.Code }

fn decide(caller: SignedIn<Text>, request: Request, id: Str, chosen: Chosen) -> Response {
  database.write(request, caller, (state, tx) => {
    http.json_of(200, save_decision(edit state, tx.user_id, id, chosen.code, tx.now))
  })
}

fn hold_task(edit state: State, user: Str, id: Str, now: Moment) -> Claimed {
  claim succeeds
    == (access.coder(old state, user) returns asking
      and (old state).phrases.row(id) is some(was)
      and was.refusal(asking, now) is none)
  claim if succeeds {
    state.phrases.row(id)?.hold == Hold { coder: user, until: now + 30m }
  }

  coder = access.coder(state, user)
  var phrase = error.found(state.phrases.get(id))
  phrase.hold_for(coder, now) catch refusal { fail refused(refusal) }
  task = task_of(id, phrase, now)
  question = branches.view(state, task.branch) else panic("a task's branch is in the tree")
  state.phrases.put(id, phrase)
  Claimed { task, question }
}

fn release_task(edit state: State, user: Str, id: Str, now: Moment) {
  coder = access.coder(state, user)
  var phrase = error.found(state.phrases.get(id))
  phrase.release(coder.id, now) catch refusal { fail refused(refusal) }
  state.phrases.put(id, phrase)
}

// The occupation may be outside the task's branch. Otherwise a task that was sent down the wrong
// branch would turn the service's mistake into a coder's evidence.
fn save_decision(edit state: State, user: Str, id: Str, code: Str, now: Moment) -> Outcome {
  claim succeeds
    == ((old state).coders.row(user) is not none
      and (old state).nodes.row(code)?.is_occupation == true
      and (old state).phrases.row(id) is some(was)
      and was.is_held_by(user, now)
      and every decision in was.round.decisions { decision.coder != user })

  // What's saved is the occupation that was sent, and it's saved for this task alone.
  claim if succeeds {
    state.nodes.row(code) is some(sent)
      and (old state).phrases.row(id) is some(was)
      and state.phrases.row(id) is some(saved)
      and saved.round.decisions
        == was.round.decisions + [Decision { coder: user, place: sent.place, at: now }]
      and state.phrases.differs_only_at((old state).phrases, id)
      and outcomes.is_true_of(result, saved)
  }

  coder = access.coder(state, user)
  var phrase = error.found(state.phrases.get(id))
  place = branches.occupation(state, code)
  phrase.decide(coder.id, place, now) catch refusal { fail refused(refusal) }
  state.phrases.put(id, phrase)
  if phrase.status() is :coded(_) { rematching.schedule(edit state, phrase) }
  outcomes.of(state, phrase)
}

fn refused(refusal: Refusal) -> error.Error {
  match refusal {
    :already_coded => error.conflict("this has been coded", "already_coded")
    :outside_specialty => error.forbidden("this is outside your specialties", "outside_specialty")
    :already_decided => error.conflict("you have decided on this", "already_decided")
    :held_by_another => error.conflict("another coder has claimed this", "held_by_another")
    :not_held => error.conflict("you have no claim on this, or it has run out", "not_held")
  }
}
