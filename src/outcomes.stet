// How a phrase's status is shown to clients.
import json { Json }
import ./phrases { Phrase }
import ./state { State }
import ./tree { Place, Titles }

// The two have different fields, so that a client can't mistake a branch for a code.
pub type Outcome = waiting(Unresolved) | disputed(Unresolved) | coded(Coded)
pub Outcome is Json { tag = :member("status") }

pub data Unresolved { branch: Text, title: Titles, path: Place }
pub data Coded { code: Text, title: Titles, path: Place, agreeing: Int, decisions: Int }

pub fn of(state: State, phrase: Phrase) -> Outcome {
  status = phrase.status()
  path = status.place()
  code = tree.code_at(path)
  title = state.nodes.get(code)?.title else panic("no code is removed once there are answers")
  match status {
    :waiting(_) => :waiting(Unresolved { branch: code, title, path })
    :disputed(_) => :disputed(Unresolved { branch: code, title, path })
    :coded(_) => {
      (agreeing, decisions) = (phrase.round.votes_for(path), phrase.round.decisions.size)
      :coded(Coded { code, title, path, agreeing, decisions })
    }
  }
}
