// The store's rules on coders' claims. A claim is saved as a phrase's `hold`.
part of state

fn check_claim_rules(before: State, after: State, edit tx: Tx) {
  State { phrases, .. } = after

  holds_are_kept = phrases.all_changes(before.phrases, (_, was, now) => {
    if was?.live_hold(tx.now) is some(hold) {
      is_over = now?.hold is none and now?.status() is some(:coded(_))
      now?.hold == hold or hold.coder == tx.user_id or is_over
    } else {
      true
    }
  })

  kept_holds_are_kept =
    tx.keeps_rule("nobody takes an open task from the coder who holds it", holds_are_kept)
  proved require kept_holds_are_kept

  holds_are_earned = phrases.all_changes(before.phrases, (_, was, now) => {
    hold = now?.hold else return true
    was is some(earlier) and (earlier.hold == hold or may_hold(earlier, hold, before, tx))
  })

  kept_holds_are_earned =
    tx.keeps_rule("a coder claims only open tasks in their specialties", holds_are_earned)
  proved require kept_holds_are_earned
}

// Returns whether a new hold is the user's own, lasts the usual time, and is on an open task that
// they haven't decided, at or below one of their specialties.
fn may_hold(task: Phrase, hold: Hold, before: State, tx: Tx) -> Bool {
  specialties = before.coders.get(tx.user_id) else return false
  status = task.status()
  hold == Hold { coder: tx.user_id, until: tx.now + hold_time }
    and status is not :coded(_)
    and not task.round.has_decided(tx.user_id)
    and specialties.any(code => code == tree.root or status.place().has(code))
}
