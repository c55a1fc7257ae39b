// A phrase is all of the answers that have the same language and wording. It's what coders decide
// on, so nobody is asked twice about the same words.
import ./rounds { Round, Status }
import ./wording { Language }

pub data Phrase {
  language: Language,
  wording: Text,
  sample: Text,  // the first of its answers, as it was written
  answers: Size = 0,
  round: Round,
}

pub fn Phrase.status(self) -> Status { @round.status() }

// An answer has no code of its own. It has its phrase's, so the two can't differ.
pub data Answer { text: Text, phrase: Text }
