// The store's rules on a phrase's decisions, and on how one round follows another.
part of state

fn check_round_rules(before: State, after: State, edit tx: Tx) {
  State { phrases, quorum, .. } = after

  decided_by_holder = phrases.all_changes(before.phrases, (_, was, now) => {
    now is some(phrase)
      and (phrase.round.decisions.is_empty()
        or (was is some(earlier) and follows_from(earlier, phrase, before, tx)))
  })

  kept_decided_by_holder =
    tx.keeps_rule("only the coder who holds a task adds a decision to it", decided_by_holder)
  proved require kept_decided_by_holder

  decisions_stay = phrases.all_changes(before.phrases, (_, was, now) => {
    (now?.round.decisions.size else 0) >= (was?.round.decisions.size else 0)
  })

  is_supervisor = tx.role >= supervisor_role
  tx.guard_rule("only a supervisor sets decisions aside", is_supervisor or decisions_stay)

  // Analysts and supervisors can read every decision, so one of theirs wouldn't be independent.
  is_blind = tx.role < analyst_role or phrases.all_changes(before.phrases, (_, was, now) => {
    (now?.round.decisions.size else 0) <= (was?.round.decisions.size else 0)
  })

  tx.guard_rule("nobody who can read decisions adds one", is_blind)

  rounds_follow = phrases.all_changes(before.phrases, (_, was, now) => match (was, now) {
    (none, some(phrase)) => phrase.set_aside.is_empty() and phrase.round.quorum == quorum
    (some(earlier), some(phrase)) =>
      is_same_round(earlier, phrase, quorum) or is_reopened(earlier, phrase, quorum, tx)
    else => false
  })

  kept_rounds_follow =
    tx.keeps_rule("only a decision or an objection moves a disagreement", rounds_follow)
  proved require kept_rounds_follow
}

// Returns whether a phrase has the same decisions as it had, apart from at most one new one, which
// the coder who held its task has made in their own name.
fn follows_from(earlier: Phrase, phrase: Phrase, before: State, tx: Tx) -> Bool {
  decisions = phrase.round.decisions
  if decisions == earlier.round.decisions { return true }
  last = decisions.last() else return false
  decisions[..decisions.size - 1] == earlier.round.decisions
    and last.coder == tx.user_id
    and before.coders.has(tx.user_id)
    and earlier.is_held_by(tx.user_id, tx.now)
}

// Returns whether a phrase's round has gone on. It may have taken the quorum that's in force if it
// had no code, and have been sent elsewhere if it was waiting.
fn is_same_round(earlier: Phrase, phrase: Phrase, quorum: Quorum) -> Bool {
  phrase.set_aside == earlier.set_aside
    and (phrase.round.quorum == earlier.round.quorum
      or (phrase.round.quorum == quorum and earlier.status() is not :coded(_)))
    and phrase.round.decisions.starts_with(earlier.round.decisions)
    and (phrase.round.start == earlier.round.start or earlier.status() is :waiting(_))
}

// Returns whether the user's objection has put a phrase's round on record, and begun an empty one
// at the deepest branch that the objection shares with the code, or with the disputed choices.
fn is_reopened(earlier: Phrase, phrase: Phrase, quorum: Quorum, tx: Tx) -> Bool {
  objection = phrase.set_aside.last()?.objection else return false
  choices: List<Place> = match earlier.round.status() {
    :coded(place) if place != objection.place => [place]
    :disputed(_) => earlier.round.choices()
    else => return false
  }

  objection.coder == tx.user_id
    and phrase.set_aside == earlier.set_aside + [SetAside { round: earlier.round, objection }]
    and phrase.round == Round(quorum, tree.shared_ancestor(choices + [objection.place]))
}
