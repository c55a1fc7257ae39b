// The stored data. Every change to it has to follow `State.rules`, which has a file for each
// subject.
part indexes, job_rows, validity
part setup_rules, answer_rules, split_rules, claim_rules, round_rules

import server/saved_state { Tx }
import server/store
import ./access { analyst_role, supervisor_role }
import ./phrases { Answer, Family, Hold, hold_time, Phrase, SetAside }
import ./rounds { Quorum, Round }
import ./tree { Node, Place }
import ./wording { Language }

// The codes of the branches where a coder may work.
pub type Specialties = List<Text> where it.size <= 100, "can have at most 100 branches"

pub type State {
  pub nodes: store.Table<Text, Node, store.InMemory, NodeIndexes> = store.Table(),  // by code
  pub coders: store.Table<Text, Specialties> = store.Table(),  // by account id
  pub answers: store.Table<Text, Answer, store.InMemory, AnswerIndexes> = store.Table(),  // by id
  pub phrases: store.Table<Text, Phrase, store.InMemory, PhraseIndexes> = store.Table(),
  pub duties: store.Table<(Text, Text), Size, store.InMemory, DutiesIndexes> = store.Table(),
  pub rematches: store.Table<RematchKey, Rematch, store.InMemory, RematchIndexes> = store.Table(),
  pub quorum: Quorum = 2,  // for every phrase that has no code
  pub rollouts: store.Table<Text, Rollout, store.InMemory, RolloutIndexes> = store.Table(),
  pub splits: store.Table<Text, Split, store.InMemory, SplitIndexes> = store.Table(),  // by title

  // Goes up by one with each change of evidence that could move a waiting phrase.
  pub evidence_clock: Tick = 0,

  // The `matching.version` that waiting phrases follow, once the rematches are done. Only a new
  // release changes it.
  pub matching_version: Int = 1,
}

pub State is store.Tables {
  rematches as "rematches_by_word"
  evidence_clock as "evidence_version"
  removed = ["rematches"]
}

pub const database = saved_state.Database<State>.new()

pub fn State.has_branch(self, code: Str) -> Bool {
  @nodes.get(code) is some(node) and not node.is_occupation
}

// Looks up an id that the service stored itself.
pub fn State.phrase(self, id: Str) -> Phrase {
  @phrases.get(id) else panic("a phrase is never removed")
}

pub State is saved_state.Stored {
  keeps_members = true

  fn rules(before: State, after: State, edit tx: Tx) {
    // A new table won't compile until it's listed here. Decide then which rules it needs.
    State {
      nodes: _,
      coders: _,
      answers: _,
      phrases: _,
      duties: _,
      rematches: _,
      quorum: _,
      rollouts: _,
      splits: _,
      evidence_clock: _,
      matching_version: _,
    } = after

    check_setup_rules(before, after, edit tx)
    check_answer_rules(before, after, edit tx)
    check_split_rules(before, after, edit tx)
    check_claim_rules(before, after, edit tx)
    check_round_rules(before, after, edit tx)

    // package.stet keeps any route from skipping this. Only the tests of the rules do.
    if not tx.skips_proof {
      proved require if before.is_valid() { after.is_valid() }
      proved require if before.is_valid() and before.follows_policy() { after.follows_policy() }
    }
  }
}
