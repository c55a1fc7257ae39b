// The work that the three background jobs owe. Each row is saved in the change that causes its
// work, so a crash loses none.
part of state

// A reading of `State.evidence_clock`. It tells whether a phrase was matched before or after a
// change of evidence.
pub type Tick = Int

// Rematches are taken in waves, the lowest first, so that new ones can't put off those before them.
pub type Wave = Int

// This isn't a record because the store would have to convert the saved keys, and an earlier
// release couldn't read them afterward.
pub type RematchKey = (Wave, LanguageName, FamilyTitle, Word)

// The waiting phrases that have a word are to be matched again, in the order of their ids.
pub data Rematch {
  scheduled_at: Tick,   // a phrase that was matched at this tick or later is passed over
  size: Int,            // how many phrases had the word then
  after: Text? = none,  // the last of them that has been dealt with
}

pub Rematch is store.Row { scheduled_at as "since" }

pub data RematchIndexes { size: store.Index<Int> }

pub RematchIndexes is store.Indexes<RematchKey, Rematch> {
  fn add_keys(edit self, _key: RematchKey, rematch: Rematch) { @size.add(rematch.size) }
}

// Returns the `due` that a step leaves in a `Rollout` or a `Split` if there's more to do. A step
// runs once its time has come, so this is both almost at once and a later time than the row had.
// It has to be another time for two reasons: `jobs.when_due` saves nothing of a step that leaves
// its row's time as it was, and stalls.stet takes each new time as a sign of progress.
pub fn next_step_due(now: Moment) -> Moment { now + 1ms }

// Some open phrases have yet to take the quorum that's in force.
pub data Rollout { due: Moment }

// The key of the only `Rollout` that there ever is.
pub const rollout = "quorum"

pub data RolloutIndexes { due: store.Due }

pub RolloutIndexes is store.Indexes<Text, Rollout> {
  fn add_keys(edit self, _id: Text, row: Rollout) { @due.add(row.due) }
}

// Some of a split title's answers have yet to move to their parts.
pub data Split { due: Moment }

pub data SplitIndexes { due: store.Due }

pub SplitIndexes is store.Indexes<Text, Split> {
  fn add_keys(edit self, _title: Text, row: Split) { @due.add(row.due) }
}
