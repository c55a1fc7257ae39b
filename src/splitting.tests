import tasks
import server/scenarios { Reply, start, TestClient, wait }
import ./samples { title_of }
import ./scenes {
  agency_tree, choose, new_analyst, new_coder, object_to, phrase_of, post_decision, quorums_of,
  root_count, send, send_duties, set_quorum, settle, split_title, task_texts, Team, upload,
  where_is, with_team, with_tree,
}

// Returns each wording in a title's ranking, and its number of answers.
fn duties_of(analyst: TestClient, title: Str, query: Str = "") -> List<(Text, Int)> {
  reply = analyst.get("/phrases/{title}/duties{query}")
  List.filled_by(reply.int_at("duties.size"), i => {
    (reply.text_at("duties.{i}.wording"), reply.int_at("duties.{i}.answers"))
  })
}

test "a title's duties are ranked by their answers, and then in code point order" with scenarios {
  with_tree(sue => {
    (ada, ann) = (new_analyst(sue, "ada"), new_coder(sue, "ann"))
    send(sue, [("plain", "manager")])
    title = phrase_of(sue, "plain")
    expect ada.get("/phrases/{title}/duties").body == `{"wordings":0,"duties":[]}`

    // The last two are in the other order in UTF-16.
    tied: List<Text> = ["10", "9", "a", "a\u{0}", "a b", "ab", "\u{e000}", "\u{1f35e}"]
    written = tied.reversed() + ["Zoo!", "?", "", "zoo"]
    send_duties(sue, List.filled_by(written.size, i => ("{i}", "Manager", written[i])))
    send_duties(sue, [("other", "owner", "zoo")])
    send_duties(sue, [("french", "manager", "zoo")], language: "fr")

    expect duties_of(ada, title) == [("zoo", 2)] + tied.map(wording => (wording, 1))
    expect duties_of(sue, title, "?limit=2") == [("zoo", 2), ("10", 1)]
    expect ada.get("/phrases/{title}/duties?limit=2").int_at("wordings") == 9
    expect ada.get("/phrases/{title}/duties?limit=0").status() == 400
    expect ada.get("/phrases/nothing/duties").status() == 404
    expect ann.get("/phrases/{title}/duties").status() == 403
  })
}

fn origins(analyst: TestClient, answers: [Text]) -> List<Text> {
  answers.map(id => analyst.get("/answers/{id}").text_at("origin"))
}

// Sends five managers, of whom three have duties, and a night manager. Ann and Bob then settle
// "manager", whose phrase this returns.
fn settle_managers(team: Team) -> Text {
  Team { sue, ann, bob, .. } = team
  send_duties(sue, [
    ("r1", "Manager", "run a restaurant"),
    ("r2", "manager", "Run a restaurant."),
    ("r3", "manager", "run a shoe store"),
  ])
  send(sue, [("r4", "manager")])
  send_duties(sue, [("r5", "manager", "?")])
  send(sue, [("r6", "night manager")])

  tasks = ann.get("/tasks")
  expect task_texts(ann) == ["Manager", "night manager"]
  expect tasks.int_at("tasks.0.answers") == 5 and not tasks.contains("duties")

  title = phrase_of(sue, "r1")
  ranking = sue.get("/phrases/{title}/duties")
  expect ranking.int_at("wordings") == 2 and not ranking.contains(`"phrase"`)
  expect duties_of(sue, title) == [("run a restaurant", 2), ("run a shoe store", 1)]

  for coder in [ann, bob] { choose(coder, title, "60020") }
  for id in ["r1", "r2", "r3", "r4", "r5"] {
    expect where_is(sue, id) == "coded 60020" and origins(sue, [id]) == ["agreement"]
  }

  wait(5s)
  expect where_is(sue, "r6") == "waiting 600"
  title
}

test "a split gives each wording of duties a part, and leaves the rest with the title"
    with scenarios {
  with_team(team => {
    Team { sue, ann, .. } = team
    title = settle_managers(team)
    before = sue.get("/phrases/{title}")
    expect before.json_at("is_split") == "false"
    for other in [ann, new_analyst(sue, "ada")] {
      expect other.post("/phrases/{title}/split", "").status() == 403
    }

    expect sue.post("/phrases/nothing/split", "").status() == 404
    reply = split_title(sue, title)
    expect reply.json_at("is_split") == "true" and reply.int_at("answers") == 2
    expect reply.json_at("rounds") == before.json_at("rounds")
    expect reply.body == sue.get("/phrases/{title}").body
    expect ["r4", "r5"].all(
      id => where_is(sue, id) == "coded 60020" and phrase_of(sue, id) == title
    )
    expect origins(sue, ["r4", "r5"]) == ["agreement", "agreement"]

    (restaurant, store) = (phrase_of(sue, "r1"), phrase_of(sue, "r3"))
    expect phrase_of(sue, "r2") == restaurant and Set.of([title, restaurant, store]).size == 3
    expect ["r1", "r2", "r3"].all(id => where_is(sue, id) == "waiting root")
    for at, (duties, answers) in duties_of(sue, title) {
      part = sue.get("/phrases/{title}/duties").text_at("duties.{at}.phrase")
      shown = sue.get("/phrases/{part}")
      expect part == [restaurant, store][at] and shown.int_at("answers") == answers
      expect shown.text_at("wording") == "manager" and shown.text_at("duties") == duties
      expect shown.text_at("part_of") == title and shown.json_at("is_split") == "false"
      expect shown.json_at("rounds") == `[{"quorum":2,"decisions":[]}]`
    }

    wait(5s)
    expect where_is(sue, "r6") == "waiting root" and root_count(sue) == 4
    send(sue, [("r7", "manager")])
    expect where_is(sue, "r7") == "coded 60020" and origins(sue, ["r7"]) == ["automatic"]

    (shown, export) = (sue.get("/phrases/{title}").body, sue.get("/answers").body)
    expect split_title(sue, title).body == shown and sue.get("/answers").body == export
    expect sue.post("/phrases/{restaurant}/split", "").status() == 409
    expect sue.get("/phrases/{restaurant}/duties").status() == 409
  })
}

test "a title that a split leaves with no answers keeps its decisions and its claim"
    with scenarios {
  with_team(team => {
    Team { sue, ann, bob, .. } = team
    settle(sue, (ann, bob), "baker", "63202")
    send_duties(sue, [("h1", "baker helper", "wash trays")])
    title = phrase_of(sue, "h1")
    choose(ann, title, "63200")
    expect bob.put("/tasks/{title}/claim", "").status() == 200

    expect split_title(sue, title).int_at("answers") == 0
    part = phrase_of(sue, "h1")
    expect where_is(sue, "h1") == "waiting 632" and root_count(sue) == 1
    expect sue.get("/phrases/{part}").int_at("rounds.0.decisions.size") == 0
    for coder in [ann, bob] {
      tasks = coder.get("/tasks")
      expect tasks.int_at("tasks.size") == 1 and tasks.text_at("tasks.0.id") == part
    }

    expect post_decision(bob, title, "63200").text_at("status") == "coded"
    wait(5s)
    expect where_is(sue, "h1") == "waiting 632"
    send(sue, [("h2", "baker helper")])
    expect where_is(sue, "h2") == "coded 63200" and origins(sue, ["h2"]) == ["automatic"]
  })
}

test "the answers that stay keep their origins, until the title is decided again" with scenarios {
  with_team(team => {
    Team { sue, ann, bob, .. } = team
    title = settle_managers(team)
    send(sue, [("r7", "manager")])
    set_quorum(sue, 3)
    split_title(sue, title)
    send(sue, [("r8", "manager")])
    expect origins(sue, ["r5", "r7", "r8"]) == ["agreement", "automatic", "automatic"]
    expect quorums_of(sue, "r5") == [2] and quorums_of(sue, "r1") == [3]

    expect object_to(sue, title, "60030").status() == 200
    for coder in [ann, bob] { choose(coder, title, "60030") }
    send(sue, [("r9", "manager")])
    set_quorum(sue, 2)
    send(sue, [("r10", "manager")])
    expect origins(sue, ["r5", "r8", "r9", "r10"])
      == ["agreement", "agreement", "agreement", "automatic"]
  })
}

// Splits the managers, and has Ann and Bob settle those who run a restaurant.
fn settle_restaurant_managers(team: Team) {
  split_title(team.sue, settle_managers(team))
  for coder in [team.ann, team.bob] { choose(coder, phrase_of(team.sue, "r1"), "60030") }
}

test "a settled part codes the same duties, and steers only its own title's parts" with scenarios {
  with_team(team => {
    Team { sue, ann, .. } = team
    settle_restaurant_managers(team)
    task = ann.put("/tasks/{phrase_of(sue, "r3")}/claim", "")
    expect task.text_at("task.text") == "Manager"
      and task.text_at("task.duties") == "run a shoe store"
    expect ann.get("/tasks").text_at("tasks.1.duties") == "run a shoe store"
    expect ["r1", "r2"].all(id => where_is(sue, id) == "coded 60030")
    expect origins(sue, ["r1", "r2"]) == ["agreement", "agreement"]

    start([])
    send_duties(sue, [
      ("r8", "MANAGER", "run a restaurant!"),
      ("r9", "manager", "run a restaurant at night"),
      ("r10", "owner", "run a restaurant"),
    ])
    send_duties(sue, [("r11", "manager", "run a restaurant")], language: "fr")
    wait(5s)
    expect where_is(sue, "r8") == "coded 60030" and origins(sue, ["r8"]) == ["automatic"]
    expect where_is(sue, "r9") == "waiting 600"
    expect sue.get("/phrases/{phrase_of(sue, "r9")}").text_at("part_of") == phrase_of(sue, "r4")
    for id in ["r10", "r11", "r6"] {
      expect where_is(sue, id) == "waiting root"
      expect not sue.get("/phrases/{phrase_of(sue, id)}").contains("part_of")
    }

    expect upload(sue, agency_tree, no_evidence: ["60030"]).status() == 200
    wait(5s)
    expect where_is(sue, "r9") == "waiting root"
  })
}

test "a part is disputed, settled and reopened like any other phrase" with scenarios {
  with_team(team => {
    Team { sue, ann, bob, cyd } = team
    settle_restaurant_managers(team)
    part = phrase_of(sue, "r3")
    choose(ann, part, "60020")
    choose(bob, part, "63200")
    expect where_is(sue, "r3") == "disputed 6"
    ranking = sue.get("/confusion")
    expect ranking.int_at("branches.size") == 1 and ranking.text_at("branches.0.code") == "6"
    expect ranking.int_at("branches.0.phrases") == 1 and ranking.int_at("branches.0.answers") == 1

    choose(cyd, part, "60020")
    expect where_is(sue, "r3") == "coded 60020" and origins(sue, ["r3"]) == ["majority"]
    expect object_to(sue, part, "60030").status() == 200
    expect ["r3", "r4", "r1"].map(id => where_is(sue, id))
      == ["disputed 600", "coded 60020", "coded 60030"]
  })
}

test "an answer that a split has moved is still the same answer" with scenarios {
  with_team(team => {
    sue = team.sue
    settle_restaurant_managers(team)
    (r1, r4) = (`"id":"r1","text":"Manager"`, `"id":"r4","text":"manager"`)
    for (fields, is_same) in [
      (r1 + `,"duties":"run a restaurant"`, true),
      (r4 + `,"duties":""`, true),
      (r1 + `,"duties":"run a café"`, false),
      (r1 + "", false),
      (r4 + `,"duties":"run a restaurant"`, false),
    ] {
      reply = sue.post("/answers", `{"answers":[{"language":"en",` + fields + "}]}")
      expect if is_same { reply.int_at("repeated") == 1 } else { reply.status() == 409 }
    }

    expect ["r2", "r5"].map(id => sue.get("/answers/{id}").text_at("duties"))
      == ["Run a restaurant.", "?"]
  })
}

test "a waiting part follows the titles inside its title, and the parts inside its duties"
    with scenarios {
  with_team(team => {
    Team { sue, ann, bob, .. } = team
    send_duties(sue, [
      ("long", "head baker", "cook at night"),
      ("short", "head baker", "at night"),
      ("other", "head cook", "cook at night"),
      ("title", "cook at night", ""),
    ])
    for id in ["long", "other"] { split_title(sue, phrase_of(sue, id)) }
    settle(sue, (ann, bob), "night", "99999")  // It's only inside the parts' duties.
    baker = settle(sue, (ann, bob), "baker", "63202")
    wait(5s)
    expect where_is(sue, "long") == "waiting 632"

    short = phrase_of(sue, "short")
    for coder in [ann, bob] { choose(coder, short, "60020") }
    wait(5s)
    expect ["long", "other", "title"].map(id => where_is(sue, id))
      == ["waiting 6", "waiting root", "waiting 9"]

    split_title(sue, baker)
    wait(5s)
    expect where_is(sue, "long") == "waiting 600"
    expect object_to(sue, short, "60030").status() == 200
    wait(5s)
    expect where_is(sue, "long") == "waiting root"
  })
}

test "a split sends an automatic answer to the branch of a shorter title, for people to code"
    with scenarios {
  with_team(team => {
    Team { sue, ann, bob, .. } = team
    dee = new_coder(sue, "dee", ["331"])
    settle(sue, (ann, bob), "nurse", "31301")
    aide = settle(sue, (ann, bob), "nurse aide", "33102")
    send_duties(sue, [("a", "nurse aide", "bathe residents")])
    expect where_is(sue, "a") == "coded 33102" and origins(sue, ["a"]) == ["automatic"]

    split_title(sue, aide)
    expect where_is(sue, "a") == "waiting 313" and task_texts(dee).is_empty()
    for coder in [ann, bob] { choose(coder, phrase_of(sue, "a"), "33102") }
    expect where_is(sue, "a") == "coded 33102" and origins(sue, ["a"]) == ["agreement"]
  })
}

test "a title with no words steers nothing, and is split like any other" with scenarios {
  with_team(team => {
    Team { sue, ann, bob, .. } = team
    title = settle(sue, (ann, bob), "???", "65201")
    send(sue, [("a", "-"), ("c", "night baker")])
    send_duties(sue, [("b", "-", "bake bread")])
    expect ["a", "b"].all(id => where_is(sue, id) == "coded 65201")
    expect origins(sue, ["a", "b"]) == ["automatic", "automatic"]

    split_title(sue, title)
    expect ["a", "b", "c"].map(id => where_is(sue, id))
      == ["coded 65201", "waiting root", "waiting root"]
    expect task_texts(ann) == ["night baker", "???"]
    expect ann.get("/tasks").text_at("tasks.1.duties") == "bake bread"
  })
}

// Runs a scene with a title that has this many answers with different duties, and one with none.
fn with_managers(answers: Int, scene: fn(Team, Str)) {
  with_team(team => {
    send(team.sue, [("plain", "manager")])
    send_duties(team.sue, List.filled_by(answers, i => ("{i.zero_pad(3)}", "manager", "task {i}")))
    scene(team, phrase_of(team.sue, "plain"))
  })
}

fn count_in(reply: Reply, text: Str) -> Int { reply.body.count(text) }

test "during a split, each answer is counted once and none with duties has the title's code"
    with scenarios {
  (is_coded, answers) = (each(true, false), 5 * answers_per_step)
  with_managers(answers, (team, title) => {
    Team { sue, ann, bob, .. } = team
    if is_coded {
      for coder in [ann, bob] { choose(coder, title, "60020") }
    }

    _ = tasks.map_index(2, task => if task == 0 {
      _ = split_title(sue, title)
    } else {
      while sue.get("/phrases/{title}").json_at("is_split") == "false" {}
      var looks = 0
      loop {
        expect sue.get("/phrases/{title}").int_at("answers") == 1
        expect root_count(sue) == if is_coded { answers } else { answers + 1 }
        export = sue.get("/answers?limit=1000")
        coded = if is_coded { 1 } else { 0 }
        expect count_in(export, `"code"`) == coded and count_in(export, `"origin"`) == coded
        expect count_in(export, `"branch":"root"`) == answers + 1 - coded
        if count_in(export, title) == 1 { break }
        looks += 1
      }

      expect looks > 0  // Otherwise this has never seen a split that's under way.
    })
  })
}

test "whatever fails, a split does nothing or is finished" with scenarios {
  set_time_limit(5m)
  answers = answers_per_step + 1
  with_managers(answers, (team, title) => {
    sue = team.sue
    for coder in [team.ann, team.bob] { choose(coder, title, "60020") }
    rounds = sue.get("/phrases/{title}").json_at("rounds")

    reply = simulate(() => sue.post("/phrases/{title}/split", ""))
    shown = sue.get("/phrases/{title}")
    is_split = shown.json_at("is_split") == "true"
    moved = if is_split { answers } else { 0 }
    expect shown.json_at("rounds") == rounds and shown.int_at("answers") == answers + 1 - moved
    expect root_count(sue) == moved
    expect count_in(sue.get("/answers?limit=1000"), `"code"`) == answers + 1 - moved

    if reply.end is :status(200) {
      expect is_split
    } else {
      wait(2m)  // A step that failed is tried again within a minute.
    }

    expect count_in(sue.get("/answers?limit=1000"), title) == answers + 1 - moved
    expect count_in(sue.get("/phrases/{title}/duties?limit=1000"), `"phrase"`) == moved
  })
}

test "two splits, new answers, a decision and a quorum that come together are all kept"
    with scenarios {
  set_time_limit(5m)
  answers = answers_per_step + 1
  with_managers(answers, (team, title) => {
    Team { sue, ann, bob, .. } = team
    choose(ann, title, "60020")
    expect bob.put("/tasks/{title}/claim", "").status() == 200

    last = (answers - 1).zero_pad(3)
    _ = simulate(only: [], () => tasks.map_index(5, task => match task {
      0 | 1 => {
        split_title(sue, title)
        expect phrase_of(sue, last) != title
      }
      2 => send_duties(sue, [("late", "manager", "Task {answers - 1}"), ("none", "manager", "")])
      3 => expect post_decision(bob, title, "60030").status() == 200
      else => set_quorum(sue, 3)
    }))

    part = phrase_of(sue, last)
    expect phrase_of(sue, "late") == part and sue.get("/phrases/{part}").int_at("answers") == 2
    expect ["000", last, "plain"].all(id => quorums_of(sue, id) == [3])
    expect sue.get("/phrases/{title}").int_at("rounds.0.decisions.size") == 2
    expect sue.get("/counts/root").int_at("own") == answers + 1 and root_count(sue) == answers + 3

    confusion = sue.get("/confusion")
    expect confusion.int_at("branches.size") == 1 and confusion.int_at("branches.0.answers") == 2
  })
}

test "an answer isn't automatic if coders settle its part before the split has moved it" {
  var state = State {}, tx = saved_state.fake_tx("", Moment.epoch(), 0)
  state.phrases.put("title", Phrase { ..title_of(""), sample: "?" })
  answer = Answer { text: "?", duties: "a", duties_wording: "a", phrase: "title", position: 0 }
  for position in 0..=answers_per_step {
    state.answers.put(position.zero_pad(3), Answer { ..answer, position })
    expect state.phrases.update("title", row => row.count(answer))
  }

  begin_split(edit state, "title", tx.now)
  move_some(edit state, edit tx, "title")
  id = filing.find(state, :en, "", "a") else panic("the first step makes it")
  for coder in ["ann", "bob"] {
    var part = Phrase { ..state.phrase(id), hold: phrases.Hold { coder, until: tx.now + 1m } }
    part.decide(coder, ["9"], tx.now)
    state.phrases.put(id, part)
  }

  move_some(edit state, edit tx, "title")
  expect not state.splits.has("title")
  expect state.answers.all().values().all(moved => {
    moved.phrase == id and state.phrase(id).origin_of(moved) == :agreement
  })
}
