// The routes that show who decided what, and let the supervisor dispute it.
import error
import json { Json }
import server/http { Request, Response }
import server/verbs { Verbs }
import ./access { Analyst, Supervisor }
import ./branches
import ./outcomes { Outcome }
import ./phrases { BadObjection, Phrase }
import ./rematching
import ./rounds { Decision, Round }
import ./state { database, State }
import ./tree
import ./wording { Language }

pub fn add_routes(edit router: http.Router<Text>) {
  router.read("GET /phrases/:id", show)
  router.write("POST /phrases/:id/objection", object)
}

pub data DecisionView is Json { by: Text, code: Text, at: Moment }
pub data RoundView is Json { quorum: Int, decisions: List<DecisionView>, objection: DecisionView? }

// The last of `rounds` is the one that counts.
pub data PhraseView is Json {
  id: Text,
  language: Language,
  wording: Text,
  duties: Text?,
  part_of: Text?,
  is_split: Bool,
  answers: Size,
  outcome: Outcome,
  rounds: List<RoundView>,
}

fn view_decision(decision: Decision) -> DecisionView {
  DecisionView { by: decision.coder, code: tree.code_at(decision.place), at: decision.at }
}

fn view_round(round: Round, objection: Decision?) -> RoundView {
  RoundView {
    quorum: round.quorum,
    decisions: round.decisions.map(view_decision),
    objection: objection.map(view_decision),
  }
}

pub fn view(state: State, id: Str, phrase: Phrase) -> PhraseView {
  earlier = phrase.set_aside.map(each => view_round(each.round, each.objection))
  PhraseView {
    id,
    language: phrase.language,
    wording: phrase.wording,
    duties: phrase.part?.duties,
    part_of: phrase.part?.title,
    is_split: phrase.is_split,
    answers: phrase.answers,
    outcome: outcomes.of(state, phrase),
    rounds: earlier + [view_round(phrase.round, none)],
  }
}

fn show(_: Analyst, request: Request, id: Str) -> PhraseView {
  database.read(request, state => view(state, id, error.found(state.phrases.get(id))))
}

// The occupation that the supervisor would have chosen.
data Objection is Json { code: tree.Code }

fn object(supervisor: Supervisor, request: Request, id: Str, objection: Objection) -> Response {
  database.write(request, supervisor, (state, tx) => {
    http.json_of(200, save_objection(edit state, tx.user_id, id, objection.code, tx.now))
  })
}

fn save_objection(edit state: State, user: Str, id: Str, code: Str, now: Moment) -> PhraseView {
  claim succeeds
    == ((old state).nodes.row(code) is some(sent)
      and sent.is_occupation
      and (old state).phrases.row(id) is some(was)
      and was.round.status() is not :waiting(_)
      and was.round.status() != :coded(sent.place))

  // `State.rules` says where the phrase reopens, given the objection that's on record.
  claim if succeeds {
    state.nodes.row(code) is some(sent)
      and state.phrases.row(id) is some(saved)
      and saved.set_aside.last()?.objection == Decision { coder: user, place: sent.place, at: now }
      and saved.round.decisions.is_empty()
      and outcomes.is_true_of(result.outcome, saved)
  }

  var phrase = error.found(state.phrases.get(id))
  place = branches.occupation(state, code)
  was_coded = phrase.status() is :coded(_)
  phrase.reopen(Decision { coder: user, place, at: now }, state.quorum) catch problem {
    fail refused(problem)
  }

  state.phrases.put(id, phrase)
  if was_coded { rematching.schedule(edit state, phrase) }
  view(state, id, phrase)
}

fn refused(problem: BadObjection) -> error.Error {
  match problem {
    :still_open => error.conflict("coders have neither settled nor split on this", "still_open")
    :same_code => error.conflict("that is the code it has", "same_code")
  }
}
