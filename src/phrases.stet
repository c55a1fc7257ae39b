// A phrase is all of the answers that have the same language and wording. It's what coders decide
// on, so nobody is asked twice about the same words. Once such a title is split, its answers that
// have duties are in other phrases, its parts, with one for each wording of duties.
import server/store
import ./access { Coder }
import ./rounds { Decision, Quorum, Round, Status }
import ./tree { is_deepest_shared, Place }
import ./wording { Language }

pub const hold_time = 30m

// A coder's claim on a task.
pub data Hold { coder: Text, until: Moment }

// A round that a supervisor objected to. It's kept for the record, and is no longer evidence.
pub data SetAside { round: Round, objection: Decision }

// Index keys have "" in place of these for a title.
pub type TitleId = Text where not it.is_empty()
pub type DutiesWording = Text where not it.is_empty()

// `sample` is the duties as one of the part's answers wrote them.
pub data Part { title: TitleId, duties: DutiesWording, sample: Text }

// A split takes effect at once, but its answers move out a few at a time. So the counts are:
//
//                  until it's split             once it's split
//     answers      all of its answers           just those without duties, which stay
//     with_duties  those of them with duties    those with duties that have yet to move
//     leaving()    0                            the same as `with_duties`
//     split_off    0                            those with duties, whether or not they have moved
//
// Either way, `answers + leaving()` answers name the phrase now, and `answers + split_off` ever
// have, which is `received()`. That never falls, so it gives each new answer its `position`.
//
// `automatic_from` is what `received()` was at the latest decision, or when a new quorum coded the
// phrase. So while it's coded, the answers from that position on are those that came afterward.
pub data Phrase {
  language: Language,
  wording: Text,
  sample: Text,  // the first of its title's answers, as it was written
  round: Round,
  set_aside: List<SetAside> = [],
  parted_at: List<Text> = [],  // each branch where it has ever been disputed
  hold: Hold? = none,
  part: Part? = none,
  is_split: Bool = false,
  answers: Size = 0,
  with_duties: Size = 0,
  split_off: Size = 0,
  automatic_from: Size = 0,
} where part is none or not is_split

pub Phrase is store.Row { automatic_from as "answers_at_last_decision" }

pub fn Phrase.received(self) -> Int { @answers + @split_off }

pub fn Phrase.leaving(self) -> Size {
  if @is_split { @with_duties } else { 0 }
}

pub fn Phrase.count(edit self, answer: Answer) {
  @answers += 1
  if answer.has_duties() { @with_duties += 1 }
}

pub fn Phrase.split(edit self) {
  require not @is_split

  @is_split = true
  @split_off = @with_duties
  @answers -= @with_duties
}

// Call this as a split moves one of the answers that are leaving to its part.
pub fn Phrase.count_moved_out(edit self) { @with_duties -= 1 }

// Returns a part's wording of duties, or "" for a title.
pub fn Phrase.duties(self) -> Str {
  if @part is some(part) { part.duties } else { "" }
}

// A phrase is evidence within its family: the titles of one language, or the parts of one title.
pub data Family { language: Language, title: Text = "" }

pub fn Family.key(self, words: Str) -> (Text, Text, Text) { (@language.name, @title, words) }

pub fn Phrase.family(self) -> Family { Family { language: @language, title: @part?.title else "" } }

// Returns the wording that tells it from the rest of its family.
pub fn Phrase.own_wording(self) -> Str {
  if @part is some(part) { part.duties } else { @wording }
}

pub fn Phrase.status(self) -> Status {
  claim result.place() == @round.status().place()
  claim (result is :coded(_)) == (@round.status() is :coded(_))
  claim (result is :waiting(_)) == (@round.status() is :waiting(_) and @set_aside.is_empty())

  // A round that follows an objection begins as a disagreement.
  match @round.status() {
    :waiting(start) if not @set_aside.is_empty() => :disputed(start)
    status => status
  }
}

pub fn Phrase.live_hold(self, now: Moment) -> Hold? {
  claim result is none or result == @hold
  claim (result is not none) == (@hold is some(held) and held.until > now)

  if @hold is some(hold) and now < hold.until { hold } else { none }
}

pub fn Phrase.is_held_by(self, coder: Str, now: Moment) -> Bool {
  claim result == (@hold is some(held) and held.coder == coder and held.until > now)

  @live_hold(now) is some(hold) and hold.coder == coder
}

pub type Refusal = already_coded | outside_specialty | already_decided | held_by_another | not_held

// Returns why the coder can't claim this phrase's task, or none if they can.
pub fn Phrase.refusal(self, coder: Coder, now: Moment) -> Refusal? {
  claim (result is none)
    == (@status() is not :coded(_)
      and coder.covers(@status().place())
      and (every decision in @round.decisions { decision.coder != coder.id })
      and (if @hold is some(held) { held.coder == coder.id or held.until <= now }))

  status = @status()
  if status is :coded(_) { return :already_coded }
  if not coder.covers(status.place()) { return :outside_specialty }
  if @round.has_decided(coder.id) { return :already_decided }
  if @live_hold(now) is some(hold) and hold.coder != coder.id { return :held_by_another }
  none
}

pub fn Phrase.hold_for(edit self, coder: Coder, now: Moment) {
  claim succeeds == ((old self).refusal(coder, now) is none)
  claim if succeeds {
    @hold is some(hold) and hold.coder == coder.id and hold.until == now + 30m
  }

  claim identical(self, Phrase { ..old self, hold: if succeeds { @hold } else { old @hold } })

  if @refusal(coder, now) is some(refusal) { fail refusal }
  @hold = Hold { coder: coder.id, until: now + hold_time }
}

pub fn Phrase.release(edit self, coder: Str, now: Moment) {
  claim succeeds == (old self).is_held_by(coder, now)
  claim identical(self, Phrase { ..old self, hold: if succeeds { none } else { old @hold } })

  if not @is_held_by(coder, now) { fail Refusal.not_held }
  @hold = none
}

// Adds the decision of the coder who holds the task, and frees the task for the next one.
pub fn Phrase.decide(edit self, coder: Str, place: Place, now: Moment) {
  claim succeeds
    == ((old self).is_held_by(coder, now)
      and every decision in old @round.decisions { decision.coder != coder })
  claim if succeeds {
    @round.decisions == old @round.decisions + [Decision { coder, place, at: now }]
      and @hold is none
      and @automatic_from == @answers + @split_off
  } else {
    identical(self, old self)
  }

  if @round.has_decided(coder) { fail Refusal.already_decided }
  @release(coder, now)
  @round.add(Decision { coder, place, at: now })
  @automatic_from = @received()
  @note_disagreement()
}

fn Phrase.note_disagreement(edit self) {
  if @status() is :disputed(branch) { @parted_at.push_unique(tree.code_at(branch)) }
}

// Gives an open phrase a new quorum, which settles it if its decisions are now enough.
pub fn Phrase.take_quorum(edit self, quorum: Quorum) {
  require @status() is not :coded(_)
  claim @round.quorum == quorum and @round.decisions == old @round.decisions

  // Every answer that it has by now was waiting for people, so none of them is automatic.
  claim if @status() is :coded(_) {
    @hold is none and @automatic_from == @answers + @split_off
  } else {
    @hold == old @hold and @status() == (old self).status()
  }

  @round.set_quorum(quorum)
  if @status() is :coded(_) {
    @hold = none
    @automatic_from = @received()
  }
}

pub type BadObjection = still_open | same_code

// Begins a new round where the objection parts from the code, or from all of the disputed choices.
// The objector has seen those, so the objection doesn't count as a decision in the new round.
pub fn Phrase.reopen(edit self, objection: Decision, quorum: Quorum) {
  claim if succeeds {
    @round.decisions.is_empty() and @status() == :disputed(@round.start)
  }

  claim match (old @round).status() {
    :waiting(_) => fails
    :disputed(_) =>
      succeeds and is_deepest_shared(@round.start, (old @round).choices() + [objection.place])
    :coded(place) => if place == objection.place {
      fails
    } else {
      succeeds and is_deepest_shared(@round.start, [place, objection.place])
    }
  }

  var choices: List<Place> = match @round.status() {
    :waiting(_) => fail BadObjection.still_open
    :disputed(_) => @round.choices()
    :coded(place) if place == objection.place => fail BadObjection.same_code
    :coded(place) => [place]
  }

  choices.push(objection.place)
  round = replace(edit @round, Round(quorum, tree.shared_ancestor(choices)))
  @set_aside.push(SetAside { round, objection })
  @note_disagreement()
}

// An answer has no code of its own. It has its phrase's, so the two can't differ. `position` is how
// many answers the phrase had received before this one came, or 0 if a split moved it there.
pub data Answer {
  text: Text,
  duties: Text = "",  // as they were written, or empty if there are none
  duties_wording: Text = "",
  phrase: Text,
  position: Size,
}

// Duties with no words count as none.
pub fn Answer.has_duties(self) -> Bool { not @duties_wording.is_empty() }

// Returns whether the phrase's code is withheld from an answer that a split has yet to move. Such
// an answer waits at the root meanwhile.
pub fn Phrase.withholds_code(self, answer: Answer) -> Bool {
  @is_split and answer.has_duties() and @status() is :coded(_)
}

// An answer that was waiting was coded by people, with or without dissent. One that came after
// they'd settled its phrase was coded automatically.
pub type Origin = agreement | majority | automatic

// Returns none if the answer has no code.
pub fn Phrase.origin_of(self, answer: Answer) -> Origin? {
  claim (result is not none) == (@status() is :coded(_) and not @withholds_code(answer))
  claim if result is some(origin) {
    (origin is :automatic) == (answer.position >= @automatic_from)
  }

  claim if result is some(:agreement) {
    every decision in @round.decisions { decision.place == @status().place() }
  }

  claim if result is some(:majority) {
    any decision in @round.decisions { decision.place != @status().place() }
  }

  :coded(place) = @status() else return none
  if @withholds_code(answer) { return none }
  if answer.position >= @automatic_from { return :automatic }
  if @round.votes_for(place) == @round.decisions.size { :agreement } else { :majority }
}
