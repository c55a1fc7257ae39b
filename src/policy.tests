import tasks
import server/scenarios { start, TestClient, wait }
import ./samples { decided_round, title_of }
import ./scenes {
  choose, new_coder, phrase_of, post_decision, quorums_of, root_count, send, set_quorum, Team,
  where_is, with_team, with_tree,
}

test "a quorum is from two to nine" with scenarios {
  with_tree(sue => {
    expect sue.get("/policy").int_at("quorum") == 2
    expect sue.put("/policy", `{"quorum":1}`).status() == 400
    expect sue.put("/policy", `{"quorum":10}`).status() == 400
    expect sue.put("/policy", `{"quorum":9}`).status() == 200
    expect sue.get("/policy").int_at("quorum") == 9
  })
}

test "a lower quorum codes a phrase at once, as a decision would have" with scenarios {
  with_team(team => {
    Team { sue, ann, bob, cyd } = team
    set_quorum(sue, 9)
    send(sue, [("r1", "baker"), ("r2", "night baker")])
    for coder in [ann, bob, cyd] { choose(coder, phrase_of(sue, "r1"), "63202") }

    set_quorum(sue, 2)
    expect where_is(sue, "r1") == "coded 63202" and quorums_of(sue, "r1") == [2]
    shown = sue.get("/answers/r1")
    expect shown.text_at("origin") == "agreement"
    expect shown.int_at("outcome.agreeing") == 3 and shown.int_at("outcome.decisions") == 3
    expect root_count(sue) == 1

    wait(5s)
    expect where_is(sue, "r2") == "waiting 632"
    send(sue, [("r3", "Baker")])
    expect where_is(sue, "r3") == "coded 63202"
    expect sue.get("/answers/r3").text_at("origin") == "automatic"
  })
}

test "a higher quorum reaches open phrases, and coded ones keep theirs" with scenarios {
  with_team(team => {
    Team { sue, ann, bob, cyd } = team
    send(sue, [("a", "cook"), ("b", "baker")])
    for coder in [ann, bob] { choose(coder, phrase_of(sue, "a"), "63200") }
    baker = phrase_of(sue, "b")
    choose(ann, baker, "63202")

    set_quorum(sue, 3)
    start([])
    expect where_is(sue, "a") == "coded 63200" and quorums_of(sue, "a") == [2]
    choose(bob, baker, "63202")
    expect where_is(sue, "b") == "waiting root"
    choose(cyd, baker, "63202")
    expect where_is(sue, "b") == "coded 63202"
  })
}

test "a lower quorum ends the claim on a dispute that it settles, and on no other" with scenarios {
  with_team(team => {
    Team { sue, ann, bob, cyd } = team
    dee = new_coder(sue, "dee")
    set_quorum(sue, 3)
    send(sue, [("a", "chef"), ("b", "helper")])
    (chef, helper) = (phrase_of(sue, "a"), phrase_of(sue, "b"))
    for coder in [ann, bob] { choose(coder, chef, "63200") }
    choose(cyd, chef, "63202")
    choose(ann, helper, "63200")
    choose(bob, helper, "64100")
    for task in [chef, helper] { expect dee.put("/tasks/{task}/claim", "").status() == 200 }

    set_quorum(sue, 2)
    expect post_decision(dee, chef, "63202").status() == 409
    shown = sue.get("/answers/a")
    expect where_is(sue, "a") == "coded 63200" and shown.text_at("origin") == "majority"
    expect shown.int_at("outcome.agreeing") == 2 and shown.int_at("outcome.decisions") == 3

    ranking = sue.get("/confusion")
    expect ranking.text_at("branches.1.code") == "632" and ranking.int_at("branches.1.phrases") == 1
    expect ranking.int_at("branches.1.still_disputed") == 0

    expect where_is(sue, "b") == "disputed 6"
    expect post_decision(dee, helper, "64100").status() == 200
    expect where_is(sue, "b") == "coded 64100"
    expect sue.get("/answers/b").text_at("origin") == "majority"
  })
}

// An earlier version left each open phrase with the quorum that it began with.
test "a rollout mends phrases that were saved with any quorum" {
  var state = State { quorum: 3 }
  for quorum in 2..=9 {
    round = decided_round([["9"], ["9"], ["9"]], quorum)
    state.phrases.insert("{quorum}", title_of("{quorum}", round))
  }

  roll_out_some(edit state, Moment.epoch())
  while state.rollouts.has(rollout) { roll_out_some(edit state, Moment.epoch()) }
  saved = state.phrases.all().values()
  expect saved.all(phrase => phrase.status() == :coded(["9"]))
  expect saved.map(phrase => phrase.round.quorum) == [2, 3, 3, 3, 3, 3, 3, 3]
}

// Runs a scene with a quorum of 3, and more open phrases than one step takes. Two coders agree on
// those of the answers "first" and "last", which a rollout reaches in that order.
fn with_backlog(scene: fn(Team)) {
  with_team(team => {
    set_quorum(team.sue, 3)
    send(team.sue, [("first", "cook")])
    send(team.sue, List.filled_by(phrases_per_step, i => ("{i}", "{i}")))
    send(team.sue, [("last", "baker")])
    for answer in ["first", "last"] {
      for coder in [team.ann, team.bob] { choose(coder, phrase_of(team.sue, answer), "63200") }
    }

    scene(team)
  })
}

fn first_and_last(analyst: TestClient) -> List<(Text, List<Int>)> {
  ["first", "last"].map(answer => (where_is(analyst, answer), quorums_of(analyst, answer)))
}

test "whatever fails, a quorum reaches every open phrase or none" with scenarios {
  set_time_limit(5m)
  with_backlog(team => {
    sue = team.sue
    reply = simulate(() => sue.put("/policy", `{"quorum":2}`))
    if reply.end is :status(200) {
      expect sue.get("/policy").int_at("quorum") == 2
    } else {
      wait(2m)  // A step that failed is tried again within a minute.
    }

    quorum = sue.get("/policy").int_at("quorum")
    standing = if quorum == 2 { "coded 63200" } else { "waiting root" }
    expect first_and_last(sue) == [(standing, [quorum]), (standing, [quorum])]
  })
}

test "two quorums and a decision that come together take effect one at a time" with scenarios {
  set_time_limit(5m)
  with_backlog(team => {
    sue = team.sue
    task = "/tasks/{phrase_of(sue, "last")}"
    expect team.cyd.put("{task}/claim", "").status() == 200
    statuses = simulate(only: [], () => tasks.map_index(3, i => match i {
      0 => sue.put("/policy", `{"quorum":2}`).status()
      1 => sue.put("/policy", `{"quorum":9}`).status()
      else => team.cyd.post("{task}/decision", `{"code":"63202"}`).status()
    }))

    expect statuses == [200, 200, 200] or statuses == [200, 200, 409]
    expect first_and_last(sue) == [("coded 63200", [2]), ("coded 63200", [2])]
    expect sue.get("/answers/last").int_at("outcome.decisions")
      == if statuses[2] == 200 { 3 } else { 2 }
    expect quorums_of(sue, "0") == [sue.get("/policy").int_at("quorum")]
  })
}
