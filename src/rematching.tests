import tasks
import server/saved_state
import server/scenarios { kill, main_host, set_disk_fault, start, wait }
import ./phrases { Part }
import ./rounds { Decision, Round }
import ./samples { decided_round }
import ./tree
import ./scenes {
  agency_tree, ann_and_bob, choose, object_to, phrase_of, post_decision, send, send_duties,
  set_quorum, settle, small_tree, split_title, Team, upload, where_is, with_team, with_tree,
}

test "waiting phrases move as evidence comes in, and disputed ones stay" with scenarios {
  with_tree(sue => {
    (ann, bob) = ann_and_bob(sue)
    send(sue, [("a", "baker and cashier"), ("b", "head baker"), ("c", "night cashier")])
    choose(ann, phrase_of(sue, "b"), "631")
    choose(bob, phrase_of(sue, "b"), "731")

    settle(sue, (ann, bob), "baker", "632")
    wait(5s)
    expect ["a", "b", "c"].map(id => where_is(sue, id))
      == ["waiting 63", "disputed root", "waiting root"]

    settle(sue, (ann, bob), "cashier", "651")
    wait(5s)
    expect ["a", "b", "c"].map(id => where_is(sue, id))
      == ["waiting 6", "disputed root", "waiting 65"]
  })
}

test "a coder keeps a task that moves" with scenarios {
  with_tree(sue => {
    (ann, bob) = ann_and_bob(sue)
    send(sue, [("a", "night baker")])
    task = "/tasks/{phrase_of(sue, "a")}"
    expect ann.put("{task}/claim", "").status() == 200
    settle(sue, (ann, bob), "baker", "632")
    wait(5s)
    expect ann.post("{task}/decision", `{"code":"632"}`).text_at("branch") == "63"
  })
}

test "more phrases than one step takes are all moved, despite a crash" with scenarios {
  with_tree(sue => {
    send(sue, List.filled_by(2 * phrases_per_step + 1, i => ("{i}", "baker {i}")))
    settle(sue, ann_and_bob(sue), "baker", "632")
    kill()
    start([])
    wait(5s)
    expect sue.get("/counts/63").int_at("own") == 2 * phrases_per_step + 1
  })
}

test "a code that's marked as no evidence steers no phrase until it's cleared" with scenarios {
  with_team(team => {
    Team { sue, ann, bob, .. } = team
    settle(sue, (ann, bob), "a", "99999", language: "fr")
    settle(sue, (ann, bob), "vendeur", "64100", language: "fr")
    send(sue, [("v", "Vendeur à domicile"), ("t", "travail à la chaîne")], language: "fr")
    expect ["v", "t"].map(id => where_is(sue, id)) == ["waiting root", "waiting 9"]

    expect upload(sue, agency_tree, no_evidence: ["99999"]).status() == 200
    wait(5s)
    expect ["v", "t"].map(id => where_is(sue, id)) == ["waiting 641", "waiting root"]
    send(sue, [("a", "A.")], language: "fr")
    expect where_is(sue, "a") == "coded 99999"
    expect sue.get("/answers/a").text_at("origin") == "automatic"

    refusal = upload(sue, agency_tree, no_evidence: ["9"])
    expect refusal.status() == 400 and refusal.text_at("field") == "codes[16].is_evidence"
    expect sue.get("/tree/99999").json_at("is_evidence") == "false"
    expect sue.get("/tree/64100").json_at("is_evidence") == "true"
    expect not sue.get("/tree/9").contains("is_evidence")

    expect upload(sue, agency_tree).status() == 200
    wait(5s)
    expect ["v", "t"].map(id => where_is(sue, id)) == ["waiting root", "waiting 9"]
  })
}

test "the last of several quick marks reaches every phrase, despite a crash" with scenarios {
  with_tree(sue => {
    settle(sue, ann_and_bob(sue), "baker", "632")
    waiting = 2 * phrases_per_step + 1
    send(sue, List.filled_by(waiting, i => ("{i}", "baker {i}")))
    ends_marked = each(true, false)
    for is_marked in [true, not ends_marked, ends_marked] {
      expect upload(sue, small_tree, if is_marked { ["632"] } else { [] }).status() == 200
    }

    kill()
    start([])
    wait(5s)
    expect sue.get("/counts/{if ends_marked { "root" } else { "63" }}").int_at("own") == waiting
  })
}

// Without a pause, the next step comes while phrases are still being matched again.
test "where a phrase waits doesn't depend on the order of it and its evidence" with scenarios {
  with_team(team => {
    Team { sue, ann, bob, .. } = team
    pause = each(0s, 5s)
    var steps: List<(Text, Text?)> = [
      ("night pastry cook helper", none),
      ("cook", "31301"),
      ("pastry cook", "63202"),
      ("cook helper", "65201"),
    ]

    while not steps.is_empty() {
      match steps.remove(each(0..steps.size)) {
        (text, some(code)) => settle(sue, (ann, bob), text, code)
        (text, none) => send(sue, [("a", text)])
      }

      wait(pause)
    }

    wait(5s)
    expect where_is(sue, "a") == "waiting 6"
  })
}

test "whatever fails, phrases follow the codes that a quorum gives together" with scenarios {
  set_time_limit(5m)
  with_tree(sue => {
    coders = ann_and_bob(sue)
    set_quorum(sue, 3)
    send(sue, List.filled_by(phrases_per_step + 1, i => ("{i}", "baker cook cashier {i}")))
    settle(sue, coders, "baker", "632")
    settle(sue, coders, "cook", "631")
    cashier = settle(sue, coders, "cashier", "651")
    set_quorum(sue, 2)

    simulate(() => {
      _ = object_to(sue, cashier, "731")
      wait(2s)
    })

    wait(2m)  // A step that failed is tried again within a minute.
    is_coded = sue.get("/phrases/{cashier}").text_at("outcome.status") == "coded"
    expect sue.get("/counts/{if is_coded { "6" } else { "63" }}").int_at("own")
      == phrases_per_step + 1
  })
}

test "moves that have long had no room go on as soon as there is some" with scenarios {
  with_tree(sue => {
    waiting = 5 * phrases_per_step
    send(sue, List.filled_by(waiting, i => ("{i}", "baker {i}")))
    settle(sue, ann_and_bob(sue), "baker", "632")
    set_disk_fault(:full)
    wait(each(100s, 130s))
    expect sue.get("/counts/63").int_at("own") < waiting

    set_disk_fault(:ok)
    wait(5s)
    expect sue.get("/counts/63").int_at("own") == waiting
  })
}

// Stops the server, and leaves its data as an earlier version might have, with every waiting phrase
// at 3. Version 1 had no longer matches, and the moves that version 2 owed aren't read.
fn stop_with_old_data(version: Int = State {}.matching_version) {
  wait(5s)
  kill()
  main_host().run_function(() => {
    with saved_state.Store = database.open() {
      database.change(rules.no_caller(), (state, _) => {
        state.matching_version = version
        for id in state.phrases.all().keys() {
          if state.phrase(id).status() is not :waiting(_) { continue }
          expect state.phrases.update(id, row => row.round.move_to(["3"]))
        }
      })
    }
  })
}

test "a phrase in old data moves after the start, with its decision and its claim" with scenarios {
  with_team(team => {
    Team { sue, ann, bob, .. } = team
    settle(sue, (ann, bob), "nurse", "31301")
    settle(sue, (ann, bob), "nurse aide", "33102")
    send(sue, [("a", "night nurse aide")])
    phrase = phrase_of(sue, "a")
    choose(ann, phrase, "33102")
    expect bob.put("/tasks/{phrase}/claim", "").status() == 200
    stop_with_old_data(each(1, 2))

    // The service starts even if it can't save anything yet.
    if each(false, true) {
      set_disk_fault(:full)
      start([])
      wait(5s)
      expect where_is(sue, "a") == "waiting 3"
      set_disk_fault(:ok)
      wait(1m)
    } else {
      start([])
    }

    wait(5s)
    expect where_is(sue, "a") == "waiting 331"
    expect post_decision(bob, phrase, "33102").status() == 200
    expect where_is(sue, "a") == "coded 33102"
    expect sue.get("/answers/a").text_at("origin") == "agreement"
  })
}

test "whatever fails, old data's titles and parts all move, in both languages" with scenarios {
  with_team(team => {
    Team { sue, ann, bob, .. } = team
    for language in ["en", "fr"] {
      settle(sue, (ann, bob), "nurse", "31301", language)
      settle(sue, (ann, bob), "nurse aide", "33102", language)
    }

    send(sue, List.filled_by(phrases_per_step, i => ("{i}", "nurse aide {i}")))
    send(sue, [("fr", "night nurse aide")], language: "fr")
    send_duties(sue, [("part", "head nurse aide", "lift")])
    split_title(sue, phrase_of(sue, "part"))
    stop_with_old_data()

    simulate(() => {
      start([])
      wait(2s)
    })

    wait(2m)  // A step that failed is tried again within a minute.
    expect sue.get("/counts/331").int_at("own") == phrases_per_step + 2
  })
}

// The tests below take the job's steps themselves, on a survey in which each long phrase contains
// many short ones. A test counts its CPU time in steps, so the machine's speed doesn't matter.
table Group | family: Family {
  english   | Family { language: :en }
  french    | Family { language: :fr }
  parts     | Family { language: :en, title: "manager" }
}

const vocabulary = 16
const short_phrases = 4 * vocabulary
const long_phrases = phrases_per_step * 3 / 2
const occupations: List<tree.Place> = [["6", "63", "631"], ["6", "63", "632"], ["6", "65", "651"]]

type Survey { state: State = State {}, last_matched: LastMatched = LastMatched() }

fn Survey.new() -> Survey {
  var survey = Survey {}
  title = tree.Titles { en: "Job", fr: "Emploi" }
  for place in occupations {
    survey.state.nodes.insert(tree.code_at(place), tree.Node { place, title, is_occupation: true })
  }

  for group in Group.all {
    for i in 0..short_phrases {
      survey.add(group, "short {i}", run_of(i, 1 + i / vocabulary))
    }

    for i in 0..long_phrases {
      survey.add(group, "long {i}", "{run_of(i, 4)} n{i} {run_of(i / 5, 4)}")
    }
  }

  survey
}

fn run_of(first: Int, size: Int) -> Text {
  List.filled_by(size, i => "w{(first + i) % vocabulary}").join(" ")
}

// The parts' title has the first short title inside it.
fn Survey.add(edit self, group: Group, name: Str, words: Str) {
  Family { language, title } = group.family
  phrase = Phrase { language, wording: words, sample: words, round: Round(2, []) }
  @state.phrases.insert(
    "{group.name} {name}",
    if title.is_empty() {
      phrase
    } else {
      Phrase { ..phrase, wording: "w0 {title}", part: Part { title, duties: words, sample: words } }
    },
  )
}

// Gives a short phrase a code, or objects to the one that it has.
fn Survey.flip(edit self, group: Group, number: Int) {
  id = "{group.name} short {number % short_phrases}"
  place = occupations[number / 8 % occupations.size]
  var phrase = @state.phrase(id)
  if phrase.status() is :coded(_) {
    phrase.reopen(Decision { coder: "sue", place: ["9"], at: Moment.epoch() }, 2)
  } else {
    phrase.round = decided_round([place, place], start: phrase.round.start)
  }

  @state.phrases.put(id, phrase)
  schedule(edit @state, phrase)
}

fn Survey.flip_mark(edit self) {
  expect @state.nodes.update("631", node => node.is_evidence = not node.is_evidence)
  schedule_all(edit @state)
}

// Takes one of the job's steps, or returns false if it's idle.
fn Survey.step(edit self) -> Bool {
  if @state.rematches.size() == 0 { return false }
  for id, tick in rematch_some(edit @state, @last_matched) { @last_matched[id] = tick }
  true
}

// Returns the waiting phrases that aren't where they would be if they arrived now.
fn Survey.misplaced(self) -> List<Text> {
  @state.phrases.all().keys().filter(id => {
    phrase = @state.phrase(id)
    phrase.status() is :waiting(start)
      and start != matching.start_for(@state, phrase.language, phrase.wording, phrase.part)
  })
}

type ShortCount = Int where 1 <= it <= short_phrases
type StepCount = Int where 1 <= it <= 8

type Event =
  | flip(Group, first: ShortCount, count: ShortCount)
  | flip_mark
  | work(StepCount)
  | restart

type Events = List<Event> where it.size <= 12

// This is about twice what a mark takes, once every short phrase has a code.
const time_for_moves = 50ms

fn expect_quick_moves(events: [Event]) {
  var survey = Survey()
  for event in events {
    match event {
      :flip(group, first, count) => for i in 0..count { survey.flip(group, first + i) }
      :flip_mark => survey.flip_mark()
      :restart => survey.last_matched.clear()
      :work(steps) => for _ in 0..steps { _ = survey.step() }
    }
  }

  moved = tasks.isolated(limits: tasks.Limits { cpu: :total(time_for_moves) }, () => {
    var working = copy survey
    while working.step() {}
    working
  })

  expect moved.misplaced() == []
}

test "whatever gains or loses a code, all phrases move about as fast as after a mark" (
  events: Events,
) {
  set_time_limit(5m)
  expect_quick_moves(events)
}

test "every short phrase gains its code together, and later loses it" {
  gains: List<Event> = Group.all.map(group => :flip(group, 1, short_phrases))
  expect_quick_moves(gains)
  expect_quick_moves(gains + [:work(each(1, 8))] + gains)
}

// The French phrases stay as they are meanwhile, and their rematches sort after the others.
test "changes that keep arriving don't put off earlier moves" (
  stride: ShortCount,
  burst: ShortCount,
) {
  set_time_limit(5m)
  var survey = Survey()
  for i in 0..short_phrases {
    for group in Group.all { survey.flip(group, i) }
  }

  // That's enough to match every phrase twice.
  for step in 0..2 * survey.state.phrases.size().ceil_div(phrases_per_step) {
    for i in 0..burst {
      survey.flip(if i % 2 == 0 { :english } else { :parts }, step * stride + i)
    }

    expect survey.step()
  }

  expect not survey.misplaced().any(id => id.starts_with("french"))
}

test "a word that's scheduled again at every step still has its last phrase moved" {
  var survey = Survey()
  for i in 0..3 * phrases_per_step { survey.add(:french, "more {i.zero_pad(3)}", "w0 m{i}") }
  survey.flip(:french, 0)
  for _ in 0..10 {
    schedule(edit survey.state, survey.state.phrase("french short 0"))
    expect survey.step()
  }

  expect survey.misplaced() == []
}

test "one decision's moves don't wait for a mark's" {
  var survey = Survey()
  survey.flip_mark()
  survey.flip(:french, 8)
  expect not survey.misplaced().is_empty()
  for _ in 0..2 { expect survey.step() }
  expect survey.misplaced() == [] and survey.step()
}
