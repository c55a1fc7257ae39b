import tasks
import server/scenarios { wait }
import ./scenes { new_analyst, new_coder, phrase_of, send, task_texts, with_tree }

test "a coder sees each phrase once, those with the most answers first" with scenarios {
  with_tree(sue => {
    ann = new_coder(sue, "ann", ["root", "6", "root"])
    send(sue, [("a", "cook"), ("b", "Baker"), ("c", "baker"), ("d", "trucker")])
    expect task_texts(ann) == ["Baker", "cook", "trucker"]
    expect ann.get("/tasks?limit=1").int_at("tasks.size") == 1

    claimed = ann.put("/tasks/{phrase_of(sue, "b")}/claim", "")
    expect claimed.int_at("task.answers") == 2
      and claimed.text_at("question.children.1.code") == "7"
    expect ann.put("/tasks/nothing/claim", "").status() == 404
  })
}

test "only a coder whose specialty covers a task can see or claim it" with scenarios {
  with_tree(sue => {
    (ann, ada) = (new_coder(sue, "ann", ["6"]), new_analyst(sue, "ada"))
    send(sue, [("a", "baker")])
    path = "/tasks/{phrase_of(sue, "a")}/claim"
    expect task_texts(ann).is_empty()
    expect ann.put(path, "").text_at("error") == "outside_specialty"
    for other in [ada, sue] {
      expect other.get("/tasks").status() == 403 and other.put(path, "").status() == 403
    }
  })
}

test "a claim keeps others out until it's released or runs out" with scenarios {
  with_tree(sue => {
    (ann, bo) = (new_coder(sue, "ann"), new_coder(sue, "bo"))
    send(sue, [("a", "baker")])
    path = "/tasks/{phrase_of(sue, "a")}/claim"
    expect ann.put(path, "").status() == 200
    expect task_texts(ann) == ["baker"] and task_texts(bo).is_empty()
    expect bo.delete(path).text_at("error") == "not_held"
    expect ann.delete(path).status() == 204
    expect bo.put(path, "").status() == 200

    wait(20m)
    expect bo.put(path, "").status() == 200  // This renews it.
    wait(29m)
    expect ann.put(path, "").text_at("error") == "held_by_another"
    wait(1m)
    expect ann.put(path, "").status() == 200
  })
}

test "when coders claim a task at the same time, one gets it" with scenarios {
  with_tree(sue => {
    coders = ["ann", "bo", "cy"].map(name => new_coder(sue, name))
    send(sue, [("a", "baker")])
    path = "/tasks/{phrase_of(sue, "a")}/claim"
    statuses = simulate(only: [], () => tasks.map_index(3, i => coders[i].put(path, "").status()))
    expect statuses.sorted() == [200, 409, 409]
  })
}
