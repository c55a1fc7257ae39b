// What's true of all of the rows together. A new store begins this way, and `State.rules` proves
// that every change keeps it so. Nothing tests it as the server runs.
part of state

// The codes form a tree, every round began at one of its branches, and every decision is one of
// its occupations.
pub spec fn State.is_valid(self) -> Bool {
  tree.is_tree(@nodes.contents()) and every id: Text {
    if @phrases.row(id) is some(phrase) {
      @answers.size() > 0 and phrase.round.is_on(@nodes.contents())
    }
  }
}

pub proof fn new_state_is_valid() { claim State {}.is_valid() }
