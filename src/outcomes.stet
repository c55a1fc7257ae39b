// How a phrase's status is shown to clients.
import json { Json }
import ./phrases { Answer, Phrase }
import ./rounds
import ./state { State }
import ./tree { Place, Titles }

// The two have different fields, so that a client can't mistake a branch for a code.
pub type Outcome = waiting(Unresolved) | disputed(Unresolved) | coded(Coded)
pub Outcome is Json { tag = :member("status") }

pub data Unresolved { branch: Text, title: Titles, path: Place }
pub data Coded { code: Text, title: Titles, path: Place, agreeing: Int, decisions: Int }

// A code is shown only if it won. Anything else is shown at the branch where its task is.
pub spec fn is_true_of(outcome: Outcome, phrase: Phrase) -> Bool {
  match outcome {
    :coded(shown) => rounds.is_agreed(phrase.round, shown.path)
      and shown.code == tree.code_at(shown.path)
      and shown.agreeing == phrase.round.decisions.count(decision => decision.place == shown.path)
      and shown.decisions == phrase.round.decisions.size
    :disputed(shown) =>
      phrase.status() == :disputed(shown.path) and shown.branch == tree.code_at(shown.path)
    :waiting(shown) =>
      phrase.status() == :waiting(shown.path) and shown.branch == tree.code_at(shown.path)
  }
}

pub fn of(state: State, phrase: Phrase) -> Outcome {
  claim is_true_of(result, phrase)

  status = phrase.status()
  path = status.place()
  code = tree.code_at(path)
  title = title_of(state, code)
  match status {
    :waiting(_) => :waiting(Unresolved { branch: code, title, path })
    :disputed(_) => :disputed(Unresolved { branch: code, title, path })
    :coded(_) => {
      (agreeing, decisions) = (phrase.round.votes_for(path), phrase.round.decisions.size)
      :coded(Coded { code, title, path, agreeing, decisions })
    }
  }
}

pub fn of_answer(state: State, phrase: Phrase, answer: Answer) -> Outcome {
  if not phrase.withholds_code(answer) { return of(state, phrase) }
  :waiting(Unresolved { branch: tree.root, title: title_of(state, tree.root), path: [] })
}

fn title_of(state: State, code: Str) -> Titles {
  state.nodes.get(code)?.title else panic("no code is removed once there are answers")
}
