// The routes that show who decided what, and let the supervisor dispute it.
import error
import json { Json }
import server/http { Request, Response }
import server/verbs { Verbs }
import ./access { Analyst, Supervisor }
import ./branches
import ./outcomes { Outcome }
import ./phrases { BadObjection, Phrase }
import ./rematching
import ./rounds { Decision, Round }
import ./state { database, State }
import ./tree
import ./wording { Language }

pub fn add_routes(edit router: http.Router<Text>) {
  router.read("GET /phrases/:id", show)
  router.write("POST /phrases/:id/objection", object)
}

data DecisionView is Json { by: Text, code: Text, at: Moment }
data RoundView is Json { quorum: Int, decisions: List<DecisionView>, objection: DecisionView? }

// The last of `rounds` is the one that counts.
data PhraseView is Json {
  id: Text,
  language: Language,
  wording: Text,
  answers: Size,
  outcome: Outcome,
  rounds: List<RoundView>,
}

fn view_decision(decision: Decision) -> DecisionView {
  DecisionView { by: decision.coder, code: tree.code_at(decision.place), at: decision.at }
}

fn view_round(round: Round, objection: Decision?) -> RoundView {
  RoundView {
    quorum: round.quorum,
    decisions: round.decisions.map(view_decision),
    objection: objection.map(view_decision),
  }
}

fn view(state: State, id: Str, phrase: Phrase) -> PhraseView {
  earlier = phrase.set_aside.map(each => view_round(each.round, each.objection))
  PhraseView {
    id,
    language: phrase.language,
    wording: phrase.wording,
    answers: phrase.answers,
    outcome: outcomes.of(state, phrase),
    rounds: earlier + [view_round(phrase.round, none)],
  }
}

fn show(_: Analyst, request: Request, id: Str) -> PhraseView {
  database.read(request, state => view(state, id, error.found(state.phrases.get(id))))
}

// The occupation that the supervisor would have chosen.
data Objection is Json { code: tree.Code }

fn object(supervisor: Supervisor, request: Request, id: Str, objection: Objection) -> Response {
  database.write(request, supervisor, (state, tx) => {
    var phrase = error.found(state.phrases.get(id))
    place = branches.occupation(state, objection.code)
    was_coded = phrase.status() is :coded(_)
    phrase.reopen(Decision { coder: tx.user_id, place, at: tx.now }, state.quorum) catch problem {
      fail refused(problem)
    }

    state.phrases.put(id, phrase)
    if was_coded { rematching.schedule(edit state, id, phrase, tx.now) }
    http.json_of(200, view(state, id, phrase))
  })
}

fn refused(problem: BadObjection) -> error.Error {
  match problem {
    :still_open => error.conflict("coders have neither settled nor split on this", "still_open")
    :same_code => error.conflict("that is the code it has", "same_code")
  }
}
