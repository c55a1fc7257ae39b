// The store's rules on split titles and their parts.
part of state

fn check_split_rules(before: State, after: State, edit tx: Tx) {
  State { answers, phrases, .. } = after

  filed_by_duties = answers.all_changes(before.answers, (_, was, now) => {
    answer = now else return true
    was is not none or (phrases.get(answer.phrase) is some(phrase) and suits_duties(phrase, answer))
  })

  kept_filed_by_duties =
    tx.keeps_rule("a split title's answer belongs to the part for its duties", filed_by_duties)
  proved require kept_filed_by_duties

  splits_stay = phrases.all_changes(before.phrases, (_, was, now) => match (was, now) {
    (none, some(phrase)) => not phrase.is_split and is_title_or_true_part(phrase, after)
    (some(earlier), some(phrase)) =>
      phrase.part == earlier.part and (phrase.is_split or not earlier.is_split)
    else => false
  })

  kept_splits_stay =
    tx.keeps_rule("a title is split for good, and only then has parts", splits_stay)
  proved require kept_splits_stay

  nothing_is_split = phrases.all_changes(before.phrases, (_, was, now) => {
    was is none or now?.is_split == was?.is_split
  })

  is_supervisor = tx.role >= supervisor_role
  tx.guard_rule("only a supervisor splits a title", is_supervisor or nothing_is_split)
}

// Returns whether a new answer's duties let it be in this phrase. Until a title is split, any do.
fn suits_duties(phrase: Phrase, answer: Answer) -> Bool {
  answer.duties_wording == wording.normalize(answer.duties)
    and (phrase.duties() == answer.duties_wording or (phrase.part is none and not phrase.is_split))
}

// Returns false for a part, unless its title is split and has the same language and wording.
fn is_title_or_true_part(phrase: Phrase, after: State) -> Bool {
  part = phrase.part else return true
  title = after.phrases.get(part.title) else return false
  title.is_split and title.language == phrase.language and title.wording == phrase.wording
}
