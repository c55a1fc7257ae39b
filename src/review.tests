import tasks
import server/scenarios { wait }
import ./scenes {
  ann_and_bob, choose, id_of, new_analyst, new_coder, object_to, phrase_of, post_batch,
  post_decision, send, settle, task_texts, where_is, with_tree, Written,
}

test "an objection reopens a code where the choices part, and takes back all that followed from it"
    with scenarios {
  with_tree(sue => {
    (ann, bob) = ann_and_bob(sue)
    phrase = settle(sue, (ann, bob), "baker", "632")
    send(sue, [("a", "Baker"), ("b", "night baker")])
    expect where_is(sue, "a") == "coded 632" and where_is(sue, "b") == "waiting 63"

    expect object_to(sue, phrase, "651").status() == 200
    wait(5s)
    expect where_is(sue, "a") == "disputed 6" and where_is(sue, "b") == "waiting root"
    expect not sue.get("/answers/a").contains("origin")
    expect sue.get("/counts/6").int_at("own") == 2

    // The objection isn't a vote, so it still takes two coders.
    choose(ann, phrase, "651")
    expect where_is(sue, "a") == "disputed 6"
    choose(bob, phrase, "651")
    wait(5s)
    expect where_is(sue, "a") == "coded 651" and where_is(sue, "b") == "waiting 65"
    expect sue.get("/answers/a").text_at("origin") == "agreement"
  })
}

test "an objection lets coders try again when none is left to break a tie" with scenarios {
  with_tree(sue => {
    (ann, bob) = ann_and_bob(sue)
    send(sue, [("a", "pastry cook")])
    phrase = phrase_of(sue, "a")
    choose(ann, phrase, "631")
    expect object_to(sue, phrase, "632").text_at("error") == "still_open"
    choose(bob, phrase, "632")
    expect task_texts(ann).is_empty() and task_texts(bob).is_empty()

    expect object_to(sue, phrase, "632").text_at("outcome.branch") == "63"
    expect task_texts(ann) == ["pastry cook"] and task_texts(bob) == ["pastry cook"]
    expect object_to(sue, phrase, "632").text_at("error") == "still_open"
  })
}

test "analysts see every round, and only the supervisor objects" with scenarios {
  with_tree(sue => {
    (ann, bob) = ann_and_bob(sue)
    ada = new_analyst(sue, "ada")
    phrase = settle(sue, (ann, bob), "baker", "632")
    expect [ann, ada].all(person => object_to(person, phrase, "631").status() == 403)
    expect object_to(sue, phrase, "632").text_at("error") == "same_code"
    expect object_to(sue, phrase, "63").text_at("error") == "not_an_occupation"
    expect object_to(sue, phrase, "631").status() == 200

    shown = ada.get("/phrases/{phrase}")
    expect shown.text_at("rounds.0.decisions.1.by") == id_of(bob)
    expect shown.text_at("rounds.0.objection.code") == "631"
    expect shown.int_at("rounds.1.decisions.size") == 0
    expect ann.get("/phrases/{phrase}").status() == 403
  })
}

test "a decision, an objection and an answer that come together are all kept" with scenarios {
  with_tree(sue => {
    (ann, bob) = ann_and_bob(sue)
    cyd = new_coder(sue, "cyd")
    send(sue, [("a", "baker"), ("b", "night baker")])
    phrase = phrase_of(sue, "a")
    choose(ann, phrase, "631")
    choose(bob, phrase, "632")
    expect cyd.put("/tasks/{phrase}/claim", "").status() == 200

    statuses = simulate(only: [], () => tasks.map_index(3, i => match i {
      0 => post_decision(cyd, phrase, "632").status()
      1 => object_to(sue, phrase, "651").status()
      else => post_batch(sue, [Written { id: "c", text: "Baker" }]).status()
    }))

    wait(5s)
    expect statuses == [200, 200, 200]
    expect ["a", "b", "c"].map(id => where_is(sue, id))
      == ["disputed 6", "waiting root", "disputed 6"]
    expect sue.get("/counts/6").int_at("own") == 2

    // Cyd's decision is in whichever round was open when it came.
    shown = sue.get("/phrases/{phrase}")
    expect shown.int_at("rounds.0.decisions.size") + shown.int_at("rounds.1.decisions.size") == 3
  })
}
