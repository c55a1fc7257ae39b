// The routes for the quorum. A new one goes to every open phrase, and there can be far too many of
// those for one change. So a job takes them a few at a time, and the request waits for it.
import error
import json { Json }
import server/http { Request, Response }
import server/jobs
import server/saved_state { Tx }
import server/slots
import server/verbs { Verbs }
import ./access { Analyst, Supervisor }
import ./rematching
import ./rounds { max_quorum, min_quorum, Quorum }
import ./stalls
import ./state { database, next_step_due, rollout, Rollout, State }

const phrases_per_step = 250

pub fn add_routes(edit router: http.Router<Text>) {
  router.read("GET /policy", show)
  router.with(http.Options { time_limit: forever }, group => group.write("PUT /policy", set))
}

pub fn run_in_background(edit router: http.Router<Text>) {
  router.background(() => {
    jobs.when_due(database, state => state.rollouts.times(it => it.due), resume)
  })
}

fn resume(edit state: State, edit tx: Tx, _id: Str) { roll_out_some(edit state, tx.now) }

data Policy is Json { quorum: Quorum }

fn show(_: Analyst) -> Policy { Policy { quorum: database.state().quorum } }

// Each quorum reaches every phrase before the next is set, even if a crash has cut off its request.
// Otherwise a lower one would code just some of the phrases that meet it.
fn set(supervisor: Supervisor, request: Request, policy: Policy) -> Response {
  slots.run_when_free(rollout, () => 1, forever, () => {
    wait_for_rollout(policy)
    response = database.write(request, supervisor, (state, tx) => {
      state.quorum = policy.quorum
      roll_out_some(edit state, tx.now)
      http.json_of(200, policy)
    })

    wait_for_rollout(policy)
    response
  }) else fail error.unavailable("the server is stopping")
}

fn wait_for_rollout(wanted: Policy) {
  refusal = stalls.wait_for_job(
    state => state.rollouts.get(rollout)?.due,
    (state, tx) => roll_out_some(edit state, tx.now),
  ) else return
  if database.state().quorum == wanted.quorum { fail stalls.as_begun(refusal) }
  fail error.with_client_message(
    refusal,
    "an earlier quorum is waiting for room, so nothing changed",
  )
}

// Gives some open phrases the quorum that's in force, and leaves a job if there are more.
fn roll_out_some(edit state: State, now: Moment) {
  // This holds whatever quorums the phrases were saved with.
  claim state.follows_policy()

  if outdated_quorum(state) is some(outdated) {
    ids = state.phrases.all_with_key(it => it.quorum, outdated).limit(phrases_per_step).keys()
    for at, id in ids {
      invariant every later in at..ids.size {
        identical(state.phrases.row(ids[later]), (old state).phrases.row(ids[later]))
      }

      var phrase = state.phrase(id)
      phrase.take_quorum(state.quorum)
      state.phrases.put(id, phrase)
      if phrase.status() is :coded(_) { rematching.schedule(edit state, phrase) }
    }
  }

  if outdated_quorum(state) is none {
    state.rollouts.remove(rollout)
  } else {
    state.rollouts.put(rollout, Rollout { due: next_step_due(now) })
  }
}

// Returns a quorum that an open phrase has, other than the one in force.
fn outdated_quorum(state: State) -> Int? {
  claim if result is none { state.open_phrases_have_quorum() }

  for quorum in min_quorum..=max_quorum {
    if quorum != state.quorum and state.phrases.count_by(it => it.quorum, quorum) > 0 {
      return quorum
    }
  }

  none
}
