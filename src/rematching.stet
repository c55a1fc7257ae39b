// Most of a survey arrives before any of it is coded. So when a phrase gains or loses its code,
// the waiting phrases that may contain it are matched again. A word such as "manager" can be in
// thousands of them, so that's done in the background, a few at a time.
//
// One match catches a phrase up with every change so far, so the job passes over it when it comes
// up under another word. However many words are owed, that takes little more work than a mark.
import error
import tasks
import server/http
import server/rules
import server/store
import ./matching
import ./phrases { Family, Phrase }
import ./state { any_word, database, Rematch, RematchKey, rollout, State, Tick }
import ./wording { Language }

// A step ends once it has this many phrases to match, or has looked through this many pages.
const phrases_per_step = 100
const pages_per_step = 200
const page_size = phrases_per_step / 2

pub fn run_in_background(edit router: http.Router<Text>) {
  router.background(catch_up)
  router.background(keep_up)
}

// Has every waiting phrase matched again if other rules placed it. This isn't part of starting, so
// that the service still starts on a full disk. The router tries it again if it fails.
fn catch_up() {
  if database.state().matching_version == matching.version { return }
  database.change(rules.no_caller(), (state, _) => {
    schedule_all(edit state)
    state.matching_version = matching.version
  })
}

// Call this in the change in which a phrase gains or loses its code, or just before a coded title
// is split.
pub fn schedule(edit state: State, phrase: Phrase) {
  if phrase.is_split { return }  // It's no evidence, with a code or without.

  // Whatever contains the phrase has all of its words, so the rarest one finds them all.
  family = phrase.family()
  words = phrase.own_wording().words().list()
  word = words.min_by(each => count_waiting(state, family, each)) else return
  schedule_word(edit state, family, word)
}

// Call this in the change in which an occupation becomes evidence, or stops being it. Too many
// phrases may have that code to schedule each of them.
pub fn schedule_all(edit state: State) {
  for language in Language.all { schedule_word(edit state, Family { language }, any_word) }
}

fn count_waiting(state: State, family: Family, word: Str) -> Int {
  state.phrases.count_by(it => it.word, family.key(word))
}

// A word joins the wave after the oldest, where it takes one row however often it's scheduled. The
// oldest wave never grows or starts again, so new changes can't put it off.
fn schedule_word(edit state: State, family: Family, word: Str) {
  size = count_waiting(state, family, word)
  if size == 0 { return }

  state.evidence_clock += 1
  wave = if oldest(state) is some((oldest_wave, _, _, _)) { oldest_wave + 1 } else { 0 }
  rematch = Rematch { scheduled_at: state.evidence_clock, size }
  state.rematches.put((wave, family.language.name, family.title, word), rematch)
}

fn oldest(state: State) -> RematchKey? { state.rematches.all().limit(1).keys().first() }

fn smallest(state: State) -> RematchKey? {
  state.rematches.all_by(it => it.size).limit(1).keys().first()
}

fn has_work() -> Bool { database.state().rematches.size() > 0 }

// When some phrases were last matched, by their ids. It only spares work, so it isn't saved. That's
// also why this job isn't one for `jobs.when_due`.
type LastMatched = Map<Text, Tick>

// The router starts this again if it fails, but that can take a minute.
fn keep_up() {
  while store.on_sync.wait_until(forever, has_work) {
    rematch_until_idle() catch error.Error { status: 507, .. } { _ = tasks.sleep(1s) }
  }
}

fn rematch_until_idle() {
  var last_matched = LastMatched()
  while has_work() {
    // A request is waiting for any new quorum, so that gets most of the time.
    _ = store.on_sync.wait_until(50ms, () => not database.state().rollouts.has(rollout))
    step = database.change(rules.no_caller(), (state, _) => rematch_some(edit state, last_matched))
    for id, tick in step { last_matched[id] = tick }
  }
}

// Takes one step, and returns what to add to `last_matched` once that step is saved.
fn rematch_some(edit state: State, last_matched: LastMatched) -> LastMatched {
  // Only another rematch that's owed now could pass over these phrases, since any that's scheduled
  // later has a later tick. With no other, remembering them would waste an entry on each phrase,
  // and one rematch can take in a whole survey.
  is_worth_remembering = state.rematches.size() > 1

  candidates = take_candidates(edit state, last_matched)
  for candidate in candidates {
    phrase = state.phrase(candidate)
    start = matching.start_for(state, phrase.language, phrase.wording, phrase.part)
    if start != phrase.round.start {
      _ = state.phrases.update(candidate, row => row.round.move_to(start))
    }
  }

  if not is_worth_remembering { return LastMatched() }
  Map.of(candidates, id => (id, state.evidence_clock))
}

spec fn is_waiting(state: State, id: Str) -> Bool {
  state.phrases.row(id) is some(phrase) and phrase.status() is :waiting(_)
}

// Returns the next phrases that are behind the evidence, and moves the rematches on past them.
fn take_candidates(edit state: State, last_matched: LastMatched) -> List<Text> {
  claim result.all_distinct(id => id) and every id in result { is_waiting(old state, id) }

  var candidates = Set<Text>()
  for turn in 0..pages_per_step {
    invariant every id in candidates { is_waiting(old state, id) }

    if candidates.size >= phrases_per_step { break }

    // The smallest has a page of each step, so that one decision's moves don't wait for a mark's.
    key = (if turn == 0 { smallest(state) } else { oldest(state) }) else break
    rematch = state.rematches.get(key) else panic("an index has only the table's rows")
    (_, language, title, word) = key
    page = state.phrases
      .all_with_key(it => it.word, (language, title, word))
      .after(rematch.after)
      .limit(page_size)
      .keys()
    for id in page {
      invariant every each in candidates { is_waiting(old state, each) }

      is_current = last_matched.get(id) is some(tick) and tick >= rematch.scheduled_at
      if not is_current { candidates.add(id) }
    }

    if page.size < page_size {
      state.rematches.remove(key)
    } else {
      state.rematches.put(key, Rematch { ..rematch, after: page.last() })
    }
  }

  candidates.keys()
}
