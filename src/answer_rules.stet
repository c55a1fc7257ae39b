// The store's rules on answers: each is kept as it came, and filed and counted under its wording.
part of state

fn check_answer_rules(before: State, after: State, edit tx: Tx) {
  State { answers, phrases, .. } = after

  answers_stay = answers.all_changes(before.answers, (_, was, now) => {
    earlier = was else return true
    now is some(answer) and is_moved_by_split(earlier, answer, after)
  })

  kept_answers_stay = tx.keeps_rule("an answer stays as it is, but for a split", answers_stay)
  proved require kept_answers_stay

  // An answer has its phrase's language and code, so these keep it from getting another's.
  wording_stays = phrases.all_changes(before.phrases, (_, was, now) => {
    was is none or (now?.language == was?.language and now?.wording == was?.wording)
  })

  kept_wording_stays = tx.keeps_rule("a phrase keeps its language and wording", wording_stays)
  proved require kept_wording_stays

  filed_by_wording = answers.all_changes(before.answers, (_, was, now) => {
    answer = now else return true
    was is not none or phrases.get(answer.phrase)?.wording == wording.normalize(answer.text)
  })

  kept_filed_by_wording =
    tx.keeps_rule("an answer belongs to a phrase with its own wording", filed_by_wording)
  proved require kept_filed_by_wording

  counted_once = answers.totals_match(
    before.answers,
    key: answer => answer.phrase,
    amount: _ => 1,
    totals: phrases,
    totals_before: before.phrases,
    total: phrase => phrase.answers + phrase.leaving(),
  )
  kept_counted_once = tx.keeps_rule("a phrase counts each of its answers once", counted_once)
  proved require kept_counted_once

  // With the rule above, this makes a split title's `answers` just those without duties.
  duties_counted = answers.totals_match(
    before.answers,
    key: answer => answer.phrase,
    amount: answer => if answer.has_duties() { 1 } else { 0 },
    totals: phrases,
    totals_before: before.phrases,
    total: phrase => phrase.with_duties,
  )
  kept_duties_counted = tx.keeps_rule("a phrase counts its answers with duties", duties_counted)
  proved require kept_duties_counted
}

// Returns whether an answer has only gone from a split title to the part for its duties.
fn is_moved_by_split(earlier: Answer, answer: Answer, after: State) -> Bool {
  title = after.phrases.get(earlier.phrase) else return false
  part = after.phrases.get(answer.phrase) else return false
  answer == Answer { ..earlier, phrase: answer.phrase, position: 0 }
    and answer.has_duties()
    and title.is_split
    and part.language == title.language
    and part.wording == title.wording
    and part.duties() == answer.duties_wording
}
