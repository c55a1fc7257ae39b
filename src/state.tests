// These tests break each rule in `State.rules` on purpose. The routes never do, so nothing else
// would notice if a rule were weakened or removed.
import ./phrases { Part }
import ./rounds { Decision, Round }
import ./samples { title_of }
import ./tree { Titles }

const now = Moment.epoch()
const baker: Place = ["63", "632"]
const cook: Place = ["63", "631"]

fn node(place: [Text]) -> Node {
  Node { place, title: Titles { en: "Baker", fr: "Boulanger" }, is_occupation: true }
}

// Returns the name of the first rule that `user` would break by this edit. Sue is the supervisor,
// Ada is an analyst, "" is a background job, and Ann and Bob are coders. Ann holds the task "p",
// which has the answer "a" and Cyd's decision. `prepare` changes that before the edit.
fn broken_rule(user: Str, prepare: fn(edit State), make_edit: fn(edit State)) -> Text? {
  var before = State {}
  before.nodes.put("632", node(baker))
  for coder in ["ann", "bob"] { before.coders.put(coder, ["root"]) }
  before.answers.put("a", Answer { text: "baker", phrase: "p", position: 0 })
  hold = Hold { coder: "ann", until: now + 1m }
  before.phrases.put("p", Phrase { ..title_of("baker"), answers: 1, hold })
  add_decision(edit before, "cyd")
  prepare(edit before)

  role = match user {
    "sue" => supervisor_role
    "ada" => analyst_role
    else => 0
  }

  var after = copy before, tx = saved_state.fake_tx(user, now, role)
  make_edit(edit after)
  saved_state.run_rules(before, after, edit tx)
  tx.broken_rule.map(problem => "{problem.text()}")
}

fn is_allowed(user: Str, make_edit: fn(edit State)) -> Bool {
  broken_rule(user, _ => {}, make_edit) is none
}

fn edit_phrase(edit state: State, change: fn(edit Phrase)) {
  expect state.phrases.update("p", change)
}

fn add_decision(edit state: State, coder: Str, place: Place = baker) {
  edit_phrase(edit state, row => row.round.add(Decision { coder, place, at: now }))
}

fn object(edit state: State, by: Str, place: Place) {
  quorum = state.quorum
  edit_phrase(edit state, row => {
    row.reopen(Decision { coder: by, place, at: now }, quorum) catch _ { panic("it's still open") }
  })
}

test "only a supervisor changes the tree, the coders or the quorum" {
  user = each("sue", "ann", "")
  expect is_allowed(user, state => state.nodes.put("7", node(["7"]))) == (user == "sue")
  expect is_allowed(user, state => state.coders.put("ann", [])) == (user == "sue")
  expect is_allowed(user, state => state.quorum = 3) == (user == "sue")
}

test "a code keeps its place once there are answers" {
  expect not is_allowed("sue", state => state.nodes.remove("632"))
  expect not is_allowed("sue", state => state.nodes.put("632", node(["7", "632"])))
  expect not is_allowed("sue", state => state.nodes.put("632", Node {
    ..node(baker),
    is_occupation: false,
  }))

  title = Titles { en: "Bakers", fr: "Boulangers" }
  expect is_allowed("sue", state => state.nodes.put("632", Node { ..node(baker), title }))
}

test "an answer is never changed, removed or miscounted" {
  other = Answer { text: "Baker", phrase: "p", position: 0 }
  expect not is_allowed("sue", state => state.answers.put("a", other))
  expect not is_allowed("sue", state => state.answers.put("b", other))
  expect not is_allowed("sue", state => edit_phrase(edit state, row => row.answers = 2))
  expect not is_allowed("sue", state => {
    state.answers.remove("a")
    edit_phrase(edit state, row => row.answers = 0)
  })
}

test "a phrase keeps its language and wording" {
  is_french = each(true, false)
  broken = broken_rule(
    "sue",
    _ => {},
    state => edit_phrase(edit state, row => {
      if is_french { row.language = :fr } else { row.wording = "cook" }
    }),
  )

  expect broken == "a phrase keeps its language and wording"
}

test "an answer belongs to a phrase with its own wording" {
  text = each("BAKER!", "night baker")
  broken = broken_rule(
    "sue",
    _ => {},
    state => {
      state.answers.put("b", Answer { text, phrase: "p", position: 1 })
      edit_phrase(edit state, row => row.answers = 2)
    },
  )

  expect broken
    == if text == "BAKER!" { none } else { "an answer belongs to a phrase with its own wording" }
}

test "nobody takes an open task from the coder who holds it" {
  user = each("sue", "ann", "bob", "")
  expect is_allowed(user, state => edit_phrase(edit state, row => row.hold = none))
    == (user == "ann")
}

test "a lower quorum ends a hold only if it codes the phrase" {
  second_choice = each(baker, cook)
  broken = broken_rule(
    "",
    state => {
      edit_phrase(edit state, row => row.round.set_quorum(3))
      add_decision(edit state, "dee", second_choice)
    },
    state => edit_phrase(edit state, row => {
      row.round.set_quorum(2)
      row.hold = none
    }),
  )

  expect broken
    == if second_choice == baker {
      none
    } else {
      "nobody takes an open task from the coder who holds it"
    }
}

const claims_a_task = "a coder claims only open tasks in their specialties"

// Returns the rule that's broken when `user` puts this hold on "p", which is free and waits at 63.
fn broken_by_hold(user: Str, hold: Hold, prepare: fn(edit State)) -> Text? {
  broken_rule(
    user,
    state => {
      edit_phrase(edit state, row => {
        row.hold = none
        row.round.move_to(["6", "63"])
      })

      prepare(edit state)
    },
    state => edit_phrase(edit state, row => row.hold = hold),
  )
}

test "a coder claims only at or below their specialties" {
  specialty = each("root", "6", "63", "633", "65", "7")
  hold = Hold { coder: "bob", until: now + 30m }
  expect broken_by_hold("bob", hold, state => state.coders.put("bob", ["8", specialty]))
    == if specialty is "root" | "6" | "63" { none } else { claims_a_task }
}

test "a coder claims only for themselves, for 30 minutes, and a task that's open to them" {
  (user, named) = (each("sue", "ann", "bob", ""), each("sue", "bob"))
  expect broken_by_hold(user, Hold { coder: named, until: now + 30m }, _ => {})
    == if user == "bob" and named == "bob" { none } else { claims_a_task }

  hold = Hold { coder: "bob", until: now + 30m }
  expect broken_by_hold("bob", Hold { ..hold, until: now + 31m }, _ => {}) == claims_a_task
  expect broken_by_hold("bob", hold, state => add_decision(edit state, "dee")) == claims_a_task
  expect broken_by_hold("bob", hold, state => add_decision(edit state, "bob", cook))
    == claims_a_task
  expect not is_allowed("bob", state => state.phrases.put("q", Phrase { ..title_of("cook"), hold }))
}

test "only the coder who holds a task adds a decision to it" {
  (user, named) = (each("sue", "ann", "bob", ""), each("sue", "ann", "bob", ""))
  expect is_allowed(user, state => add_decision(edit state, named))
    == (user == "ann" and named == "ann")
  expect not is_allowed(
    "ann",
    state => for coder in ["bob", "ann"] { add_decision(edit state, coder) },
  )
  expect not is_allowed("ann", state => edit_phrase(edit state, row => {
    row.round = Round(2, [])
    row.round.add(Decision { coder: "ann", place: baker, at: now })
  }))

  var decided = title_of("cook")
  decided.round.add(Decision { coder: named, place: baker, at: now })
  expect not is_allowed(user, state => state.phrases.put("q", decided))
}

test "nobody who can read decisions adds one, even if they've been made a coder" {
  user = each("sue", "ada", "bob")
  broken = broken_rule(
    user,
    state => {
      state.coders.put(user, ["root"])
      edit_phrase(edit state, row => row.hold = Hold { coder: user, until: now + 1m })
    },
    state => add_decision(edit state, user),
  )

  expect broken == if user == "bob" { none } else { "nobody who can read decisions adds one" }
}

test "only a supervisor sets decisions aside" {
  user = each("sue", "ann", "")
  broken = broken_rule(
    user,
    state => add_decision(edit state, "dee"),
    state => object(edit state, user, cook),
  )

  expect broken == if user == "sue" { none } else { "only a supervisor sets decisions aside" }
}

const moves_a_disagreement = "only a decision or an objection moves a disagreement"

test "a waiting task may be moved, but not one that's disputed, reopened or coded" {
  user = each("sue", "ann", "")
  standing = each("waiting", "disputed", "reopened", "coded")
  broken = broken_rule(
    user,
    state => {
      if standing == "disputed" { add_decision(edit state, "dee", cook) }
      if standing is "coded" | "reopened" { add_decision(edit state, "dee") }
      if standing == "reopened" { object(edit state, "sue", cook) }
    },
    state => edit_phrase(edit state, row => row.round.move_to(["7"])),
  )

  expect broken == if standing == "waiting" { none } else { moves_a_disagreement }
}

type ReopeningSlip =
  | no_slip
  | in_another_name
  | at_another_branch
  | with_another_quorum
  | off_the_record
  | record_loses_decisions

test "even a supervisor reopens only on the record, and at the deepest shared branch" {
  (second_choice, slip) = (each(baker, cook), each(ReopeningSlip.all))
  broken = broken_rule(
    "sue",
    state => add_decision(edit state, "dee", second_choice),
    state => {
      object(edit state, if slip is :in_another_name { "ann" } else { "sue" }, cook)
      edit_phrase(edit state, row => match slip {
        :no_slip | :in_another_name => {}
        :at_another_branch => row.round.move_to([])
        :with_another_quorum => row.round = Round(3, row.round.start)
        :off_the_record => row.set_aside.clear()
        :record_loses_decisions => row.set_aside[0].round = Round(2, [])
      })
    },
  )

  expect broken == if slip is :no_slip { none } else { moves_a_disagreement }
}

test "a round begins with the quorum that's in force, and takes no other" {
  quorum: Quorum = each(2, 3)
  fresh = Phrase { ..title_of("cook"), round: Round(quorum, []) }
  expect is_allowed("sue", state => state.phrases.put("q", fresh)) == (quorum == 2)

  broken = broken_rule(
    "sue",
    state => state.phrases.put("q", title_of("cook")),
    state => state.phrases.put("q", fresh),
  )

  expect broken == if quorum == 2 { none } else { moves_a_disagreement }
}

test "only an open round takes a new quorum" {
  standing = each("waiting", "disputed", "coded")
  broken = broken_rule(
    "sue",
    state => {
      if standing == "disputed" { add_decision(edit state, "dee", cook) }
      if standing == "coded" { add_decision(edit state, "dee") }
    },
    state => {
      state.quorum = 3
      edit_phrase(edit state, row => row.round.set_quorum(3))
    },
  )

  expect broken == if standing == "coded" { moves_a_disagreement } else { none }
}

const night_baker = Answer {
  text: "Baker",
  duties: "Night!",
  duties_wording: "night",
  phrase: "p",
  position: 1,
}

fn file(edit state: State, id: Str, answer: Answer) {
  state.answers.put(id, answer)
  expect state.phrases.update(answer.phrase, row => row.count(answer))
}

fn split(edit state: State) { edit_phrase(edit state, row => row.split()) }

fn part_for(duties: Str) -> Phrase {
  Phrase { ..title_of("baker"), part: Part { title: "p", duties, sample: duties } }
}

test "only a supervisor splits a title" {
  user = each("sue", "ada", "ann", "")
  expect broken_rule(user, _ => {}, split)
    == if user == "sue" { none } else { "only a supervisor splits a title" }
}

type SplitSlip =
  | no_slip
  | title_not_split
  | part_in_french
  | part_with_other_wording
  | title_begins_split
  | part_changes_duties
  | part_becomes_title
  | split_undone

test "a title is split for good, and only then has parts" {
  slip = each(SplitSlip.all)
  broken = broken_rule(
    "sue",
    state => {
      if slip is not :title_not_split { split(edit state) }
      state.phrases.put("q", part_for("night"))
    },
    state => {
      state.phrases.put("r", Phrase {
        ..part_for("day"),
        language: if slip is :part_in_french { :fr } else { :en },
        wording: if slip is :part_with_other_wording { "cook" } else { "baker" },
      })

      if slip is :title_begins_split {
        state.phrases.put("s", Phrase { ..title_of("cook"), is_split: true })
      }

      if slip is :part_changes_duties { state.phrases.put("q", part_for("dawn")) }
      if slip is :part_becomes_title { state.phrases.put("q", title_of("baker")) }
      if slip is :split_undone {
        state.phrases.remove("r")
        edit_phrase(edit state, row => row.is_split = false)
      }
    },
  )

  expect broken
    == if slip is :no_slip { none } else { "a title is split for good, and only then has parts" }
}

test "a split title's answer belongs to the part for its duties" {
  (home, duties, duties_wording) =
    (each("p", "q"), each("Night!", "day", "?"), each("night", "day", ""))
  broken = broken_rule(
    "sue",
    state => {
      split(edit state)
      state.phrases.put("q", part_for("night"))
    },
    state => {
      file(edit state, "b", Answer { ..night_baker, phrase: home, duties, duties_wording })

      // A split title doesn't count an answer with duties among its own.
      if home == "p" and duties_wording != "" { edit_phrase(edit state, row => row.answers -= 1) }
    },
  )

  is_right = (home, duties, duties_wording) is ("q", "Night!", "night") | ("p", "?", "")
  expect broken
    == if is_right { none } else { "a split title's answer belongs to the part for its duties" }
}

type MoveSlip =
  | no_slip
  | title_not_split
  | part_for_other_duties
  | part_in_french
  | part_with_other_wording
  | keeps_position
  | changes_text
  | changes_duties

test "an answer moves only from a split title to its own part, and is otherwise unchanged" {
  slip = each(MoveSlip.all)
  broken = broken_rule(
    "",
    state => {
      file(edit state, "b", night_baker)
      if slip is not :title_not_split { split(edit state) }
      state.phrases.put("q", Phrase {
        ..part_for(if slip is :part_for_other_duties { "day" } else { "night" }),
        language: if slip is :part_in_french { :fr } else { :en },
        wording: if slip is :part_with_other_wording { "cook" } else { "baker" },
      })
    },
    state => {
      var moved = Answer { ..night_baker, phrase: "q" }
      if slip is not :keeps_position { moved.position = 0 }
      if slip is :changes_text { moved.text = "baker" }
      if slip is :changes_duties { moved.duties = "night" }
      file(edit state, "b", moved)
      edit_phrase(edit state, row => row.count_moved_out())
    },
  )

  expect broken == if slip is :no_slip { none } else { "an answer stays as it is, but for a split" }
}

test "a split takes just the answers that have duties" {
  taken: Size = each(0..3)
  broken = broken_rule(
    "sue",
    state => file(edit state, "b", night_baker),
    state => edit_phrase(edit state, row => {
      row.with_duties = taken
      row.split()
    }),
  )

  expect broken == if taken == 1 { none } else { "a phrase counts its answers with duties" }
}
