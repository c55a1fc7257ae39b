// The stored data, and the rules that every change to it has to follow.
part indexes, job_rows, validity

import server/saved_state { Tx }
import server/store
import ./access { analyst_role, supervisor_role }
import ./phrases { Answer, Family, Hold, hold_time, Phrase, SetAside }
import ./rounds { Quorum, Round }
import ./tree { Node, Place }
import ./wording { Language }

// The codes of the branches where a coder may work.
pub type Specialties = List<Text> where it.size <= 100, "can have at most 100 branches"

pub type State {
  pub nodes: store.Table<Text, Node, store.InMemory, NodeIndexes> = store.Table(),  // by code
  pub coders: store.Table<Text, Specialties> = store.Table(),  // by account id
  pub answers: store.Table<Text, Answer, store.InMemory, AnswerIndexes> = store.Table(),  // by id
  pub phrases: store.Table<Text, Phrase, store.InMemory, PhraseIndexes> = store.Table(),
  pub duties: store.Table<(Text, Text), Size, store.InMemory, DutiesIndexes> = store.Table(),
  pub rematches: store.Table<RematchKey, Rematch, store.InMemory, RematchIndexes> = store.Table(),
  pub quorum: Quorum = 2,  // for every phrase that has no code
  pub rollouts: store.Table<Text, Rollout, store.InMemory, RolloutIndexes> = store.Table(),
  pub splits: store.Table<Text, Split, store.InMemory, SplitIndexes> = store.Table(),  // by title
  pub matching_version: Int = 1,  // of the rules that waiting phrases follow, once they have moved
  pub evidence_version: Int = 0,  // goes up with each change of evidence that could move one
}

pub State is store.Tables {
  rematches as "rematches_by_word"
  removed = ["rematches"]
}

pub const database = saved_state.Database<State>.new()

pub fn State.has_branch(self, code: Str) -> Bool {
  @nodes.get(code) is some(node) and not node.is_occupation
}

// Looks up an id that the service stored itself.
pub fn State.phrase(self, id: Str) -> Phrase {
  @phrases.get(id) else panic("a phrase is never removed")
}

pub State is saved_state.Stored {
  keeps_members = true

  fn rules(before: State, after: State, edit tx: Tx) {
    // A new table won't compile until it's listed here.
    State {
      nodes,
      coders,
      answers,
      phrases,
      duties: _,
      rematches: _,
      quorum,
      rollouts: _,
      splits: _,
      matching_version: _,
      evidence_version: _,
    } = after

    is_supervisor = tx.role >= supervisor_role
    tx.guard_rule(
      "only a supervisor changes the tree, the coders or the quorum",
      nodes.all_changes(before.nodes, (_, _, _) => is_supervisor)
        and coders.all_changes(before.coders, (_, _, _) => is_supervisor)
        and (is_supervisor or quorum == before.quorum),
    )

    // Phrases and decisions store places, which this keeps true.
    codes_stay = answers.size() == 0 or nodes.all_changes(before.nodes, (_, was, now) => {
      was is none or (now?.place == was?.place and now?.is_occupation == was?.is_occupation)
    })

    kept_codes_stay = tx.keeps_rule("a code keeps its place once there are answers", codes_stay)
    proved require kept_codes_stay

    answers_stay = answers.all_changes(before.answers, (_, was, now) => {
      earlier = was else return true
      now is some(answer) and is_moved_by_split(earlier, answer, after)
    })

    kept_answers_stay = tx.keeps_rule("an answer stays as it is, but for a split", answers_stay)
    proved require kept_answers_stay

    // An answer has its phrase's language and code, so these keep it from getting another's.
    wording_stays = phrases.all_changes(before.phrases, (_, was, now) => {
      was is none or (now?.language == was?.language and now?.wording == was?.wording)
    })

    kept_wording_stays = tx.keeps_rule("a phrase keeps its language and wording", wording_stays)
    proved require kept_wording_stays

    filed_by_wording = answers.all_changes(before.answers, (_, was, now) => {
      answer = now else return true
      was is not none or phrases.get(answer.phrase)?.wording == wording.normalize(answer.text)
    })

    kept_filed_by_wording =
      tx.keeps_rule("an answer belongs to a phrase with its own wording", filed_by_wording)
    proved require kept_filed_by_wording

    filed_by_duties = answers.all_changes(before.answers, (_, was, now) => {
      answer = now else return true
      was is not none
        or (phrases.get(answer.phrase) is some(phrase) and suits_duties(phrase, answer))
    })

    kept_filed_by_duties =
      tx.keeps_rule("a split title's answer belongs to the part for its duties", filed_by_duties)
    proved require kept_filed_by_duties

    splits_stay = phrases.all_changes(before.phrases, (_, was, now) => match (was, now) {
      (none, some(phrase)) => not phrase.is_split and is_title_or_true_part(phrase, after)
      (some(earlier), some(phrase)) =>
        phrase.part == earlier.part and (phrase.is_split or not earlier.is_split)
      else => false
    })

    kept_splits_stay =
      tx.keeps_rule("a title is split for good, and only then has parts", splits_stay)
    proved require kept_splits_stay

    nothing_is_split = phrases.all_changes(before.phrases, (_, was, now) => {
      was is none or now?.is_split == was?.is_split
    })

    tx.guard_rule("only a supervisor splits a title", is_supervisor or nothing_is_split)

    counted_once = answers.totals_match(
      before.answers,
      key: answer => answer.phrase,
      amount: _ => 1,
      totals: phrases,
      totals_before: before.phrases,
      total: phrase => phrase.answers + phrase.leaving(),
    )
    kept_counted_once = tx.keeps_rule("a phrase counts each of its answers once", counted_once)
    proved require kept_counted_once

    // With the rule above, this makes a split title's `answers` just those without duties.
    duties_counted = answers.totals_match(
      before.answers,
      key: answer => answer.phrase,
      amount: answer => if answer.has_duties() { 1 } else { 0 },
      totals: phrases,
      totals_before: before.phrases,
      total: phrase => phrase.with_duties,
    )
    kept_duties_counted = tx.keeps_rule("a phrase counts its answers with duties", duties_counted)
    proved require kept_duties_counted

    holds_are_kept = phrases.all_changes(before.phrases, (_, was, now) => {
      if was?.live_hold(tx.now) is some(hold) {
        is_over = now?.hold is none and now?.status() is some(:coded(_))
        now?.hold == hold or hold.coder == tx.user_id or is_over
      } else {
        true
      }
    })

    kept_holds_are_kept =
      tx.keeps_rule("nobody takes an open task from the coder who holds it", holds_are_kept)
    proved require kept_holds_are_kept

    holds_are_earned = phrases.all_changes(before.phrases, (_, was, now) => {
      hold = now?.hold else return true
      was is some(earlier) and (earlier.hold == hold or may_hold(earlier, hold, before, tx))
    })

    kept_holds_are_earned =
      tx.keeps_rule("a coder claims only open tasks in their specialties", holds_are_earned)
    proved require kept_holds_are_earned

    evidence_is_human = phrases.all_changes(before.phrases, (_, was, now) => {
      now is some(phrase)
        and (phrase.round.decisions.is_empty()
          or (was is some(earlier) and follows_from(earlier, phrase, before, tx)))
    })

    kept_evidence_is_human =
      tx.keeps_rule("only the coder who holds a task adds to its evidence", evidence_is_human)
    proved require kept_evidence_is_human

    evidence_stays = phrases.all_changes(before.phrases, (_, was, now) => {
      (now?.round.decisions.size else 0) >= (was?.round.decisions.size else 0)
    })

    tx.guard_rule("only a supervisor sets decisions aside", is_supervisor or evidence_stays)

    // Analysts and supervisors can read every decision, so one of theirs wouldn't be independent.
    is_blind = tx.role < analyst_role or phrases.all_changes(before.phrases, (_, was, now) => {
      (now?.round.decisions.size else 0) <= (was?.round.decisions.size else 0)
    })

    tx.guard_rule("nobody who can read decisions adds one", is_blind)

    rounds_follow = phrases.all_changes(before.phrases, (_, was, now) => match (was, now) {
      (none, some(phrase)) => phrase.set_aside.is_empty() and phrase.round.quorum == quorum
      (some(earlier), some(phrase)) =>
        is_same_round(earlier, phrase, quorum) or is_reopened(earlier, phrase, quorum, tx)
      else => false
    })

    kept_rounds_follow =
      tx.keeps_rule("only a decision or an objection moves a disagreement", rounds_follow)
    proved require kept_rounds_follow

    // package.stet keeps any route from skipping this. Only the tests of the rules do.
    if not tx.skips_proof {
      proved require if before.is_valid() { after.is_valid() }
      proved require if before.is_valid() and before.follows_policy() { after.follows_policy() }
    }
  }
}

// Returns whether a new answer's duties let it be in this phrase. Until a title is split, any do.
fn suits_duties(phrase: Phrase, answer: Answer) -> Bool {
  answer.duties_wording == wording.normalize(answer.duties)
    and (phrase.duties() == answer.duties_wording or (phrase.part is none and not phrase.is_split))
}

// Returns false for a part, unless its title is split and has the same language and wording.
fn is_title_or_true_part(phrase: Phrase, after: State) -> Bool {
  part = phrase.part else return true
  title = after.phrases.get(part.title) else return false
  title.is_split and title.language == phrase.language and title.wording == phrase.wording
}

// Returns whether an answer has only gone from a split title to the part for its duties.
fn is_moved_by_split(earlier: Answer, answer: Answer, after: State) -> Bool {
  title = after.phrases.get(earlier.phrase) else return false
  part = after.phrases.get(answer.phrase) else return false
  answer == Answer { ..earlier, phrase: answer.phrase, position: 0 }
    and answer.has_duties()
    and title.is_split
    and part.language == title.language
    and part.wording == title.wording
    and part.duties() == answer.duties_wording
}

// Returns whether a new hold is the user's own, lasts the usual time, and is on an open task that
// they haven't decided, at or below one of their specialties.
fn may_hold(task: Phrase, hold: Hold, before: State, tx: Tx) -> Bool {
  specialties = before.coders.get(tx.user_id) else return false
  status = task.status()
  hold == Hold { coder: tx.user_id, until: tx.now + hold_time }
    and status is not :coded(_)
    and not task.round.has_decided(tx.user_id)
    and specialties.any(code => code == tree.root or status.place().has(code))
}

// Returns whether a phrase's round has gone on. It may have taken the quorum that's in force if it
// had no code, and have been sent elsewhere if it was waiting.
fn is_same_round(earlier: Phrase, phrase: Phrase, quorum: Quorum) -> Bool {
  phrase.set_aside == earlier.set_aside
    and (phrase.round.quorum == earlier.round.quorum
      or (phrase.round.quorum == quorum and earlier.status() is not :coded(_)))
    and phrase.round.decisions.starts_with(earlier.round.decisions)
    and (phrase.round.start == earlier.round.start or earlier.status() is :waiting(_))
}

// Returns whether the user's objection has put a phrase's round on record, and begun an empty one
// at the deepest branch that the objection shares with the code, or with the disputed choices.
fn is_reopened(earlier: Phrase, phrase: Phrase, quorum: Quorum, tx: Tx) -> Bool {
  objection = phrase.set_aside.last()?.objection else return false
  choices: List<Place> = match earlier.round.status() {
    :coded(place) if place != objection.place => [place]
    :disputed(_) => earlier.round.choices()
    else => return false
  }

  objection.coder == tx.user_id
    and phrase.set_aside == earlier.set_aside + [SetAside { round: earlier.round, objection }]
    and phrase.round == Round(quorum, tree.shared_ancestor(choices + [objection.place]))
}

// Returns whether a phrase has the same decisions as it had, apart from at most one new one, which
// the coder who held its task has made in their own name.
fn follows_from(earlier: Phrase, phrase: Phrase, before: State, tx: Tx) -> Bool {
  decisions = phrase.round.decisions
  if decisions == earlier.round.decisions { return true }
  last = decisions.last() else return false
  decisions[..decisions.size - 1] == earlier.round.decisions
    and last.coder == tx.user_id
    and before.coders.has(tx.user_id)
    and earlier.is_held_by(tx.user_id, tx.now)
}
