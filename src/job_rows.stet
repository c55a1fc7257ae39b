// The work that the three background jobs owe. Each row is saved in the change that causes its
// work, so a crash loses none.
part of state

// A batch, and then a key of the phrases' index of words.
pub type RematchKey = (Int, Text, Text, Text)

// The waiting phrases that have a word are to be matched again, in the order of their ids.
pub data Rematch {
  since: Int,  // the `evidence_version` that they have to catch up with
  size: Int,   // how many of them there were then
  after: Text? = none,
}

pub data RematchIndexes { size: store.Index<Int> }

pub RematchIndexes is store.Indexes<RematchKey, Rematch> {
  fn add_keys(edit self, _key: RematchKey, rematch: Rematch) { @size.add(rematch.size) }
}

// Some open phrases have yet to take the quorum that's in force.
pub data Rollout { due: Moment }

// The key of the only `Rollout` that there ever is.
pub const rollout = "quorum"

pub data RolloutIndexes { due: store.Due }

pub RolloutIndexes is store.Indexes<Text, Rollout> {
  fn add_keys(edit self, _id: Text, row: Rollout) { @due.add(row.due) }
}

// Some of a split title's answers have yet to move to their parts.
pub data Split { due: Moment }

pub data SplitIndexes { due: store.Due }

pub SplitIndexes is store.Indexes<Text, Split> {
  fn add_keys(edit self, _title: Text, row: Split) { @due.add(row.due) }
}
