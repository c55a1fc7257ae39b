// Helpers for the tests that build their rows by hand, with no server.
import ./phrases { Phrase }
import ./rounds { Decision, Quorum, Round }
import ./tree { Place }

// Returns a round in which a different coder has made each of these choices.
pub fn decided_round(choices: [Place], quorum: Quorum = 2, start: Place = []) -> Round {
  var round = Round(quorum, start)
  for at, place in choices {
    round.add(Decision { coder: "{at}", place, at: Moment.epoch() })
  }

  round
}

// Returns an English title that has no answers.
pub fn title_of(wording: Str, round: Round = Round(2, [])) -> Phrase {
  Phrase { language: :en, wording, sample: wording, round }
}
