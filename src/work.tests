import tasks
import server/scenarios { Reply, TestClient, wait }
import server/two_worlds
import ./scenes {
  ann_and_bob, choose, id_of, log_in, new_analyst, new_coder, object_to, phrase_of, post_decision,
  send, set_quorum, small_tree, task_texts, Team, upload, where_is, with_server, with_team,
  with_tree,
}

test "a coder sees each phrase once, those with the most answers first" with scenarios {
  with_tree(sue => {
    ann = new_coder(sue, "ann", ["root", "6", "root"])
    send(sue, [("a", "cook"), ("b", "Baker"), ("c", "baker"), ("d", "trucker")])
    expect task_texts(ann) == ["Baker", "cook", "trucker"]
    expect ann.get("/tasks?limit=1").int_at("tasks.size") == 1

    claimed = ann.put("/tasks/{phrase_of(sue, "b")}/claim", "")
    expect claimed.int_at("task.answers") == 2
      and claimed.text_at("question.children.1.code") == "7"
    expect ann.put("/tasks/nothing/claim", "").status() == 404
  })
}

test "only a coder whose specialty covers a task can see or claim it" with scenarios {
  with_tree(sue => {
    (ann, ada) = (new_coder(sue, "ann", ["6"]), new_analyst(sue, "ada"))
    send(sue, [("a", "baker")])
    path = "/tasks/{phrase_of(sue, "a")}/claim"
    expect task_texts(ann).is_empty()
    expect ann.put(path, "").text_at("error") == "outside_specialty"
    for other in [ada, sue] {
      expect other.get("/tasks").status() == 403 and other.put(path, "").status() == 403
    }
  })
}

test "a claim keeps others out until it's released or runs out" with scenarios {
  with_tree(sue => {
    (ann, bob) = ann_and_bob(sue)
    send(sue, [("a", "baker")])
    path = "/tasks/{phrase_of(sue, "a")}/claim"
    expect ann.put(path, "").status() == 200
    expect task_texts(ann) == ["baker"] and task_texts(bob).is_empty()
    expect bob.delete(path).text_at("error") == "not_held"
    expect ann.delete(path).status() == 204
    expect bob.put(path, "").status() == 200

    wait(20m)
    expect bob.put(path, "").status() == 200  // This renews it.
    wait(29m)
    expect ann.put(path, "").text_at("error") == "held_by_another"
    wait(1m)
    expect ann.put(path, "").status() == 200
  })
}

test "a disabled coder's decision still counts, and their claim lasts its 30 minutes"
    with scenarios {
  with_team(team => {
    Team { sue, ann, bob, .. } = team
    send(sue, [("a", "cook"), ("b", "baker")])
    (cook, path) = (phrase_of(sue, "a"), "/tasks/{phrase_of(sue, "b")}/claim")
    choose(ann, cook, "63200")
    expect ann.put(path, "").status() == 200
    expect sue.put("/people/{id_of(ann)}/access", `{"is_enabled":false}`).status() == 204

    expect task_texts(bob) == ["cook"]
    refusal = bob.put(path, "")
    expect refusal.status() == 409 and refusal.text_at("error") == "held_by_another"
    choose(bob, cook, "63200")
    expect where_is(sue, "a") == "coded 63200"
    expect sue.get("/answers/a").text_at("origin") == "agreement"

    wait(29m)
    expect bob.put(path, "").text_at("error") == "held_by_another"
    wait(1m)
    expect bob.put(path, "").status() == 200
  })
}

test "a claim is the coder's, and outlasts the session that made it" with scenarios {
  with_team(team => {
    (sue, first, second) = (team.sue, log_in("ann"), log_in("ann"))
    send(sue, [("a", "baker")])
    phrase = phrase_of(sue, "a")
    expect first.put("/tasks/{phrase}/claim", "").status() == 200
    expect first.post("/logout", "").status() == 204
    expect first.get("/me").status() == 401
    expect post_decision(second, phrase, "63202").status() == 200
  })
}

test "when coders claim a task at the same time, one gets it" with scenarios {
  with_tree(sue => {
    coders = ["ann", "bob", "cyd"].map(name => new_coder(sue, name))
    send(sue, [("a", "baker")])
    path = "/tasks/{phrase_of(sue, "a")}/claim"
    statuses = simulate(only: [], () => tasks.map_index(3, i => coders[i].put(path, "").status()))
    expect statuses.sorted() == [200, 409, 409]
  })
}

test "two coders settle a phrase, and its later answers are coded automatically" with scenarios {
  with_tree(sue => {
    (ann, bob) = ann_and_bob(sue)
    send(sue, [("a", "night baker")])
    phrase = phrase_of(sue, "a")
    before = bob.get("/tasks").body
    choose(ann, phrase, "632")
    expect bob.get("/tasks").body == before  // Bob can't tell that Ann has decided.
    expect task_texts(ann).is_empty()
    expect ann.put("/tasks/{phrase}/claim", "").text_at("error") == "already_decided"

    // However many answers share one coder's decision, it's one decision.
    send(sue, [("b", "Night baker"), ("c", "night baker")])
    expect where_is(sue, "c") == "waiting root"

    choose(bob, phrase, "632")
    send(sue, [("d", "NIGHT-BAKER")])
    expect ["a", "c", "d"].all(id => where_is(sue, id) == "coded 632")
    expect ["a", "c", "d"].map(id => sue.get("/answers/{id}").text_at("origin"))
      == ["agreement", "agreement", "automatic"]
    expect sue.get("/answers/d").int_at("outcome.agreeing") == 2
    expect bob.put("/tasks/{phrase}/claim", "").text_at("error") == "already_coded"
  })
}

test "a disagreement goes to the specialists of the branch where the choices part" with scenarios {
  with_tree(sue => {
    (ann, bob) = ann_and_bob(sue)
    (cyd, dee) = (new_coder(sue, "cyd", ["63"]), new_coder(sue, "dee", ["65", "7"]))
    send(sue, [("a", "pastry cook")])
    phrase = phrase_of(sue, "a")
    choose(ann, phrase, "632")
    choose(bob, phrase, "631")
    expect where_is(sue, "a") == "disputed 63"
    expect task_texts(cyd) == ["pastry cook"] and task_texts(dee).is_empty()
    expect cyd.put("/tasks/{phrase}/claim", "").text_at("question.code") == "63"

    choose(cyd, phrase, "631")
    expect where_is(sue, "a") == "coded 631"
    expect sue.get("/answers/a").text_at("origin") == "majority"
  })
}

test "a decision needs a live claim and an occupation" with scenarios {
  with_tree(sue => {
    ann = new_coder(sue, "ann")
    send(sue, [("a", "baker")])
    task = "/tasks/{phrase_of(sue, "a")}"
    expect ann.post("{task}/decision", `{"code":"632"}`).text_at("error") == "not_held"

    expect ann.put("{task}/claim", "").status() == 200
    for body in [`{"code":"63"}`, `{"code":"root"}`, `{"code":"999"}`] {
      expect ann.post("{task}/decision", body).text_at("error") == "not_an_occupation"
    }

    wait(30m)
    expect ann.post("{task}/decision", `{"code":"632"}`).text_at("error") == "not_held"
  })
}

test "a decision that's sent twice at once counts once" with scenarios {
  with_tree(sue => {
    ann = new_coder(sue, "ann")
    send(sue, [("a", "baker")])
    task = "/tasks/{phrase_of(sue, "a")}"
    expect ann.put("{task}/claim", "").status() == 200
    statuses = simulate(only: [], () => {
      tasks.map_index(2, _ => ann.post("{task}/decision", `{"code":"632"}`).status())
    })

    expect statuses.sorted() == [200, 409] and where_is(sue, "a") == "waiting root"
  })
}

// Has each coder decide in turn, and returns the last reply.
fn choose_in_turn(coders: [TestClient], phrase: Str, choices: [Text]) -> Reply {
  for at, code in choices[1..] { choose(coders[at + 1], phrase, code) }
  expect coders[0].put("/tasks/{phrase}/claim", "").status() == 200
  post_decision(coders[0], phrase, choices[0])
}

// What the first coders chose in each of two worlds, which the other coders can't tell apart.
table Secret   | quorum: Int | one: Str  | other: Str {
  first_choice | 2           | "632"     | "731"
  agreement    | 3           | "632 632" | "731 731"
  dispute      | 2           | "632 651" | "651 631"
  settled_code | 2           | "632 632" | "731 731"
  dissent      | 2           | "632 632" | "731 632 731"
}

// This calls every route as each of the other coders, so it also covers the walk through the list
// of tasks and any route that's added later, which independence.stet doesn't.
test "no route tells a coder what the others chose" with scenarios {
  set_time_limit(5m)
  secret = each(Secret.all)
  two_worlds.run(with_server, worlds => {
    sue = log_in("sue")
    expect upload(sue, small_tree).status() == 200
    set_quorum(sue, secret.quorum)
    deciders = ["ann", "bob", "cyd"].map(name => new_coder(sue, name))
    outsiders = [("dee", "root"), ("eve", "6"), ("fay", "73")].map(((name, specialty)) => {
      new_coder(sue, name, [specialty])
    })

    send(sue, [("a", "cook"), ("b", "pastry cook"), ("c", "trucker")])
    phrase = phrase_of(sue, "b")
    _ = worlds.secretly_either(
      owner: sue,
      outsiders: outsiders,
      () => choose_in_turn(deciders, phrase, secret.one.words().map(code => "{code}")),
      () => choose_in_turn(deciders, phrase, secret.other.words().map(code => "{code}")),
    )

    wait(5s)
    for coder in outsiders {
      for code in ["632", "731", "63"] {
        _ = post_decision(coder, phrase, code)
        _ = object_to(coder, phrase, code)
      }

      _ = coder.put("/tasks/{phrase}/claim", "")
      _ = coder.get("/tasks")
      _ = coder.delete("/tasks/{phrase}/claim")
    }

    worlds.also_get(["/tasks?limit=1", "/tasks?limit=2"])
  })
}
