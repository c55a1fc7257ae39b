// Most of a survey arrives before any of it is coded. So when a phrase gains or loses its code,
// the waiting phrases that may contain it are matched again. A word such as "manager" can be in
// thousands of them, so that's done in the background, a few at a time.
import server/http
import server/jobs
import server/rules
import server/saved_state { Tx }
import ./matching
import ./phrases { Family, Phrase }
import ./state { any_word, database, Rematch, State }
import ./wording { Language }

const phrases_per_step = 100

pub fn run_in_background(edit router: http.Router<Text>) {
  router.background(catch_up)
  router.background(() => {
    jobs.when_due(database, state => state.rematches.times(it => it.due), rematch_some)
  })
}

// Has every waiting phrase matched again if other rules placed it. This isn't part of starting, so
// that the service still starts on a full disk. The router tries it again if it fails.
fn catch_up() {
  if database.state().matching_version == matching.version { return }
  database.change(rules.no_caller(), (state, tx) => {
    schedule_all(edit state, tx.now)
    state.matching_version = matching.version
  })
}

// Call this in the change in which a phrase gains or loses its code, or just before a coded title
// is split.
pub fn schedule(edit state: State, id: Str, phrase: Phrase, now: Moment) {
  if phrase.is_split { return }  // It's no evidence, with a code or without.

  // Whatever contains the phrase has all of its words, so the rarest one finds them all.
  family = phrase.family()
  words = phrase.own_wording().words().list()
  word = words.min_by(each => state.phrases.count_by(it => it.word, family.key(each))) else return
  state.rematches.put(id, Rematch {
    language: family.language,
    title: family.title,
    word,
    due: now,
  })
}

// Call this in the change in which an occupation becomes evidence, or stops being it. Too many
// phrases may have that code to schedule each of them.
pub fn schedule_all(edit state: State, now: Moment) {
  for language in Language.all {
    state.rematches.put(language.name, Rematch { language, word: any_word, due: now })
  }
}

fn rematch_some(edit state: State, edit _tx: Tx, id: Str) {
  rematch = state.rematches.get(id) else panic("a row that's due is there")
  family = Family { language: rematch.language, title: rematch.title }
  candidates = state.phrases
    .all_with_key(it => it.word, family.key(rematch.word))
    .after(rematch.after)
    .limit(phrases_per_step)
    .keys()
  for candidate in candidates {
    phrase = state.phrase(candidate)
    start = matching.start_for(state, phrase.language, phrase.wording, phrase.part)
    if start != phrase.round.start {
      _ = state.phrases.update(candidate, row => row.round.move_to(start))
    }
  }

  if candidates.size < phrases_per_step {
    state.rematches.remove(id)
  } else {
    state.rematches.put(id, Rematch { ..rematch, after: candidates.last(), due: rematch.due + 1ms })
  }
}
