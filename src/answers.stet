// The routes that take in the survey's answers, and give out what has become of them.
import error
import json { Json }
import server/http { Request, Response }
import server/saved_state { Tx }
import server/verbs { Verbs }
import ./access { Analyst, Supervisor }
import ./filing
import ./outcomes { Outcome }
import ./paging { Wanted }
import ./phrases { Answer, Origin, Part }
import ./state { database, State }
import ./tree
import ./wording { Language }

pub fn add_routes(edit router: http.Router<Text>) {
  // A full batch takes 2.5 MB if each of its characters is escaped as a surrogate pair.
  router.with(http.Options { max_body: 4 << 20, cpu: 5s }, group => {
    group.write("POST /answers", submit)
  })

  router.read("GET /answers", list)
  router.read("GET /answers/:id", show)
}

// The agency's own reference for an answer.
type AnswerId = Text
  where tree.is_identifier(it), "must be 1 to 64 letters, digits, dashes, underscores or inner dots"

type Description = Text
  where not it.is_blank() and it.char_count() <= 200, "must have 1 to 200 characters"

type Duties = Text where it.char_count() <= 200, "can have at most 200 characters"

data NewAnswer is Json { id: AnswerId, language: Language, text: Description, duties: Duties? }

// Missing, null and empty duties all mean none.
fn NewAnswer.written_duties(self) -> Text { @duties else "" }

type NewAnswers = List<NewAnswer> where it.size <= 500, "can have at most 500 answers"

data Batch is Json { answers: NewAnswers }
data Receipt is Json { added: Int, repeated: Int }

fn submit(supervisor: Supervisor, request: Request, batch: Batch) -> Response {
  database.write(request, supervisor, (state, tx) => {
    http.json_of(200, take_in(edit state, edit tx, batch.answers))
  })
}

spec fn is_saved(state: State, new: NewAnswer) -> Bool {
  state.answers.row(new.id) is some(answer)
    and answer.text == new.text
    and answer.duties == (new.duties else "")
    and state.phrases.row(answer.phrase)?.language == new.language
}

spec fn has_no_clash(state: State, answers: [NewAnswer]) -> Bool {
  every at in 0..answers.size {
    (state.answers.row(answers[at].id) is none or is_saved(state, answers[at]))
      and every earlier in 0..at { answers[earlier].id != answers[at].id }
  }
}

fn take_in(edit state: State, edit tx: Tx, answers: [NewAnswer]) -> Receipt {
  claim if succeeds {
    every new in answers { is_saved(state, new) }
  }

  claim if succeeds {
    result.added == state.answers.size() - (old state).answers.size()
      and result.added + result.repeated == answers.size
  }

  // Once there's a tree, a batch is refused only for an id that it repeats or that's in use.
  claim if (old state).nodes.has(tree.root) and has_no_clash(old state, answers) { succeeds }

  if not state.nodes.has(tree.root) { fail error.conflict("upload a tree first", "no_tree") }

  var added = 0
  for at, new in answers {
    invariant if has_no_clash(old state, answers) {
      every later in at..answers.size {
        state.answers.row(answers[later].id) is none or is_saved(state, answers[later])
      }
    }

    if state.answers.get(new.id) is some(saved) {
      if saved.text != new.text
          or saved.duties != new.written_duties()
          or state.phrase(saved.phrase).language != new.language {
        problem = error.conflict("belongs to a different answer", "id_in_use")
        fail error.with_field(problem, "answers[{at}].id")
      }
    } else {
      add(edit state, edit tx, new)
      added += 1
    }
  }

  Receipt { added, repeated: answers.size - added }
}

fn add(edit state: State, edit tx: Tx, new: NewAnswer) {
  claim is_saved(state, new) and state.answers.differs_only_at((old state).answers, new.id)
  claim every key: Text {
    if (old state).phrases.row(key) is some(was) {
      state.phrases.row(key)?.language == was.language
    }
  }

  title = filing.find_or_add_title(edit state, edit tx, new.language, new.text)
  duties = new.written_duties()
  duties_wording = wording.normalize(duties)
  has_duties = not duties_wording.is_empty()
  if has_duties {
    key = (title, duties_wording)
    state.duties.put(key, (state.duties.get(key) else 0) + 1)
  }

  home = if has_duties and state.phrase(title).is_split {
    part = Part { title, duties: duties_wording, sample: duties }
    filing.find_or_add_part(edit state, edit tx, part)
  } else {
    title
  }

  var phrase = state.phrase(home)
  position = phrase.received()
  answer = Answer { text: new.text, duties, duties_wording, phrase: home, position }
  phrase.count(answer)
  state.phrases.put(home, phrase)
  state.answers.insert(new.id, answer)
}

data AnswerView is Json {
  id: Text,
  language: Language,
  text: Text,
  duties: Text?,
  phrase: Text,
  outcome: Outcome,
  origin: Origin?,
}

fn view(state: State, id: Str, answer: Answer) -> AnswerView {
  claim result.id == id and result.text == answer.text and (result.duties else "") == answer.duties
  claim state.phrases.row(answer.phrase) is some(saved)
    and (if saved.withholds_code(answer) {
      result.outcome is :waiting(shown) and shown.branch == tree.root and shown.path.is_empty()
    } else {
      outcomes.is_true_of(result.outcome, saved)
    })
    and result.origin == saved.origin_of(answer)
    and result.language == saved.language

  // An answer with duties never has a split title's code, even before it has moved to its part.
  claim if state.phrases.row(answer.phrase)?.is_split == true and answer.duties_wording != "" {
    result.outcome is not :coded(_) and result.origin is none
  }

  // Every other answer has its phrase's.
  claim if state.phrases.row(answer.phrase) is some(saved)
      and (not saved.is_split or answer.duties_wording == "") {
    outcomes.is_true_of(result.outcome, saved)
  }

  phrase = state.phrase(answer.phrase)
  AnswerView {
    id,
    language: phrase.language,
    text: answer.text,
    duties: if answer.duties.is_empty() { none } else { answer.duties },
    phrase: answer.phrase,
    outcome: outcomes.of_answer(state, phrase, answer),
    origin: phrase.origin_of(answer),
  }
}

fn show(_: Analyst, request: Request, id: Str) -> AnswerView {
  database.read(request, state => view(state, id, error.found(state.answers.get(id))))
}

data AnswerPage is Json { answers: List<AnswerView>, next: Text? }

fn list(_: Analyst, request: Request, wanted: Wanted) -> AnswerPage {
  database.read(request, state => {
    page = state.answers.all().page(wanted.from, wanted.limit, (id, row) => view(state, id, row))

    // The store starts again if it can't read a cursor. A real one never leads back to the first
    // answer, since it comes after an answer and none is ever removed.
    is_first_page = page.items.first()?.id == state.answers.all().limit(1).keys().first()
    if is_first_page and not wanted.from.is_empty() {
      fail error.with_field(error.bad_request("isn't the `next` of a page"), "from")
    }

    AnswerPage { answers: page.items, next: page.next }
  })
}
