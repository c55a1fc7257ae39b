// Finds the phrase that an answer belongs to, and adds it if it's new.
import server/saved_state { Tx }
import ./matching
import ./phrases { Part, Phrase }
import ./rounds { Round }
import ./state { State }
import ./wording { Language }

// Returns the id of the title for an answer's text.
pub fn find_or_add_title(edit state: State, edit tx: Tx, language: Language, text: Str) -> Text {
  claim state.phrases.row(result) is some(saved)
    and saved.language == language
    and saved.wording == wording.normalize(text)
    and saved.part is none

  normal = wording.normalize(text)
  find(state, language, normal, "") else add_phrase(edit state, edit tx, language, normal, text)
}

// Returns the id of a split title's part for some duties.
pub fn find_or_add_part(edit state: State, edit tx: Tx, part: Part) -> Text {
  require state.phrase(part.title).is_split
  claim state.phrases.row(result) is some(saved)
    and (old state).phrases.row(part.title) is some(was)
    and saved.language == was.language
    and saved.wording == was.wording
    and saved.part?.duties == part.duties

  title = state.phrase(part.title)
  find(state, title.language, title.wording, part.duties)
    else add_phrase(edit state, edit tx, title.language, title.wording, title.sample, part)
}

// Returns the id of the phrase that has these wordings. A title's duties are "".
pub fn find(state: State, language: Language, normal: Str, duties: Str) -> Text? {
  claim if result is some(id) {
    state.phrases.row(id) is some(found)
      and found.language == language
      and found.wording == normal
      and found.duties() == duties
  }

  state.phrases.find(it => it.wording, (language.name, normal, duties))?.0
}

// A new phrase has no answers yet. It takes the quorum in force, and waits where its evidence says.
fn add_phrase(
  edit state: State,
  edit tx: Tx,
  language: Language,
  normal: Str,
  sample: Str,
  part: Part? = none,
) -> Text {
  id = tx.new_id()
  round = Round(state.quorum, matching.start_for(state, language, normal, part))
  state.phrases.insert(id, Phrase { language, wording: normal, sample, round, part })
  id
}
