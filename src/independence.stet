// Proves that what a coder is told before deciding doesn't depend on which codes the others chose.
// Nothing calls this code.
part of work

// The two differ at most in the codes that were chosen, and stand alike: both are coded, or both
// wait or are disputed at one branch. That much is the task itself, so coders are meant to see it.
spec fn differ_only_in_choices(one: Phrase, other: Phrase) -> Bool {
  one.language == other.language
    and one.sample == other.sample
    and one.part == other.part
    and one.answers == other.answers
    and one.hold == other.hold
    and one.round.decisions.size == other.round.decisions.size
    and (every at, decision in one.round.decisions {
      decision.coder == other.round.decisions[at].coder
    })
    and (one.status() == other.status()
      or (one.status() is :coded(_) and other.status() is :coded(_)))
}

// Until coders differ or reach the quorum, a phrase stands as it did before anyone decided. So the
// proofs below cover the first coder's choice, whatever it was, and any that agree with it.
pub proof fn agreement_is_hidden(undecided: Phrase, round: Round) {
  require undecided.round.decisions.is_empty()
  require round.start == undecided.round.start and round.decisions.size < round.quorum
  require every decision in round.decisions { decision.place == round.decisions[0].place }
  claim Phrase { ..undecided, round }.status() == undecided.status()
}

// A task's line in the list is the same, or is left out of both.
pub proof fn choices_change_no_offer(
  id: Str,
  one: Phrase,
  other: Phrase,
  coder: Coder,
  now: Moment,
) {
  require differ_only_in_choices(one, other)
  claim offer(id, one, coder, now) == offer(id, other, coder, now)
}

// Each of the coders' routes that writes, with its inputs. Add a case for each new one.
pub type Attempt = hold(id: Text) | release(id: Text) | decide(id: Text, code: Text)

// A decision's reply is left out. It does show how the phrase stands, but the decision is saved.
type Told = claimed(Claimed) | done | refused(error.Error)

fn told(take state: State, user: Str, attempt: Attempt, now: Moment) -> Told {
  match attempt {
    // allow(lost-edit): only the reply is compared.
    :hold(id) => :claimed(hold_task(edit state, user, id, now))
    :release(id) => {
      release_task(edit state, user, id, now)
      :done
    }
    :decide(id, code) => {
      _ = save_decision(edit state, user, id, code, now)
      :done
    }
  } catch refusal {
    :refused(refusal)
  }
}

// Putting `other` in a phrase's place makes no difference to a claim's reply, or to any refusal.
pub fn choices_change_no_reply(
  edit state: State,
  id: Str,
  other: Phrase,
  user: Str,
  attempt: Attempt,
  now: Moment,
) -> ProofOnly<Bool> fails nothing {
  claim result

  one = state.phrases.get(id) else return proof_only(true)
  before = told(copy state, user, attempt, now)
  state.phrases.put(id, other)
  after = told(copy state, user, attempt, now)
  proof_only(not differ_only_in_choices(one, other) or identical(before, after))
}
