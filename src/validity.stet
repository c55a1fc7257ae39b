// What's true of all of the rows together. A new store begins this way, and `State.rules` proves
// that every change keeps it so. Nothing tests it as the server runs.
part of state

// The codes form a tree, every round began at one of its branches, and every decision is one of
// its occupations. Nobody holds a phrase that has a code, so no decision can take that away.
pub spec fn State.is_valid(self) -> Bool {
  tree.is_tree(@nodes.contents()) and every id: Text {
    if @phrases.row(id) is some(phrase) {
      @answers.size() > 0
        and phrase.round.is_on(@nodes.contents())
        and (phrase.hold is none or phrase.status() is not :coded(_))
    }
  }
}

pub proof fn new_state_is_valid() { claim State {}.is_valid() }

pub spec fn State.open_phrases_have_quorum(self) -> Bool {
  every id: Text {
    if @phrases.row(id) is some(phrase) and phrase.status() is not :coded(_) {
      phrase.round.quorum == @quorum
    }
  }
}

// No open phrase is left behind by a change of quorum. Data that an earlier version saved may break
// this until the quorum is next set.
pub spec fn State.follows_policy(self) -> Bool {
  @rollouts.row(rollout) is not none or @open_phrases_have_quorum()
}

pub proof fn new_state_follows_policy() { claim State {}.follows_policy() }
