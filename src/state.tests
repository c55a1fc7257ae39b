// These tests break each rule in `State.rules` on purpose. The routes never do, so nothing else
// would notice if a rule were weakened or removed.
import ./phrases { Hold }
import ./rounds { Decision, Round }
import ./tree { Titles }

const now = Moment.epoch()

fn node(place: [Text]) -> Node {
  Node { place, title: Titles { en: "Baker", fr: "Boulanger" }, is_occupation: true }
}

fn phrase(text: Str) -> Phrase {
  Phrase { language: :en, wording: text, sample: text, round: Round(2, []) }
}

// Returns whether the rules let `user` make this edit. Sue is the supervisor, "" is a background
// job, and Ann and Bo are coders. Ann holds the task "p", which has the answer "a" and Cy's
// decision.
fn is_allowed(user: Str, make_edit: fn(edit State)) -> Bool {
  var before = State {}
  before.nodes.put("632", node(["632"]))
  for coder in ["ann", "bo"] { before.coders.put(coder, ["root"]) }
  before.answers.put("a", Answer { text: "baker", phrase: "p", position: 0 })
  hold = Hold { coder: "ann", until: now + 1m }
  before.phrases.put("p", Phrase { ..phrase("baker"), answers: 1, hold })
  add_decision(edit before, "cy")

  role = if user == "sue" { supervisor_role } else { 0 }
  var after = copy before, tx = saved_state.fake_tx(user, now, role)
  make_edit(edit after)
  saved_state.run_rules(before, after, edit tx)
  tx.broken_rule is none
}

fn edit_phrase(edit state: State, change: fn(edit Phrase)) {
  expect state.phrases.update("p", change)
}

fn add_decision(edit state: State, coder: Str) {
  edit_phrase(edit state, row => row.round.add(Decision { coder, place: ["632"], at: now }))
}

test "only a supervisor changes the tree, the coders or the quorum" {
  user = each("sue", "ann", "")
  expect is_allowed(user, state => state.nodes.put("7", node(["7"]))) == (user == "sue")
  expect is_allowed(user, state => state.coders.put("ann", [])) == (user == "sue")
  expect is_allowed(user, state => state.quorum = 3) == (user == "sue")
}

test "a code keeps its place once there are answers" {
  expect not is_allowed("sue", state => state.nodes.remove("632"))
  expect not is_allowed("sue", state => state.nodes.put("632", node(["7", "632"])))
  expect not is_allowed("sue", state => state.nodes.put("632", Node {
    ..node(["632"]),
    is_occupation: false,
  }))

  title = Titles { en: "Bakers", fr: "Boulangers" }
  expect is_allowed("sue", state => state.nodes.put("632", Node { ..node(["632"]), title }))
}

test "an answer is never changed, removed or miscounted" {
  cook = Answer { text: "cook", phrase: "p", position: 0 }
  expect not is_allowed("sue", state => state.answers.put("a", cook))
  expect not is_allowed("sue", state => state.answers.put("b", cook))
  expect not is_allowed("sue", state => edit_phrase(edit state, row => row.answers = 2))
  expect not is_allowed("sue", state => {
    state.answers.remove("a")
    edit_phrase(edit state, row => row.answers = 0)
  })
}

test "nobody takes a task from the coder who holds it" {
  user = each("sue", "ann", "bo", "")
  expect is_allowed(user, state => edit_phrase(edit state, row => row.hold = none))
    == (user == "ann")
}

test "only the coder who holds a task adds to its evidence" {
  (user, named) = (each("sue", "ann", "bo", ""), each("sue", "ann", "bo", ""))
  expect is_allowed(user, state => add_decision(edit state, named))
    == (user == "ann" and named == "ann")
  expect not is_allowed(
    "ann",
    state => for coder in ["bo", "ann"] { add_decision(edit state, coder) },
  )
  expect not is_allowed("ann", state => edit_phrase(edit state, row => {
    row.round = Round(2, [])
    row.round.add(Decision { coder: "ann", place: ["632"], at: now })
  }))

  var decided = phrase("cook")
  decided.round.add(Decision { coder: named, place: ["632"], at: now })
  expect not is_allowed(user, state => state.phrases.put("q", decided))
}

test "only a supervisor sets decisions aside" {
  user = each("sue", "ann", "")
  expect is_allowed(user, state => edit_phrase(edit state, row => row.round = Round(2, [])))
    == (user == "sue")
}
