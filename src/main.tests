import json
import tasks
import server/access_test { Customer }
import server/request_search
import server/scenarios { anonymous, kill, Reply, start, TestClient, wait }
import ./scenes {
  ann_and_bob, choose, id_of, log_in, new_analyst, new_coder, object_to, phrase_of, post_batch,
  root_count, send, send_duties, settle, small_tree, split_title, upload, where_is, with_server,
  with_tree, Written,
}

test "the supervisor uploads a tree" with scenarios {
  with_server(() => {
    sue = log_in("sue")
    expect upload(anonymous(), small_tree).status() == 401
    expect upload(sue, small_tree).body == `{"codes":10,"occupations":5}`
    expect upload(sue, []).status() == 400

    top = `{"code":"6","title":{"en":"Job","fr":"Emploi"}}`
    orphan = top.replace(`"6"`, `"731","parent":"73"`)
    expect sue.put("/tree", "\{\"codes\":[{top},{orphan}]}").text_at("field") == "codes[1].parent"
  })
}

test "the tree is browsed a level at a time, and survives a crash" with scenarios {
  with_server(() => {
    sue = log_in("sue")
    expect sue.get("/tree/root").status() == 404
    expect upload(sue, small_tree).status() == 200

    kill()
    start([])
    expect sue.get("/tree/root").int_at("children.size") == 2
    branch = sue.get("/tree/63")
    expect branch.json_at("path") == `["6","63"]` and branch.text_at("title.fr") == "Emploi 63"
    expect branch.json_at("children.1")
      == `{"code":"632","title":{"en":"Job 632","fr":"Emploi 632"},"is_occupation":true}`

    expect upload(sue, ["6"]).status() == 200
    expect sue.get("/tree/63").status() == 404
    expect sue.get("/tree/6").int_at("children.size") == 0
  })
}

fn submit_pair(supervisor: TestClient, batch: Int) -> Reply {
  post_batch(supervisor, ["a", "b"].map(id => Written { id: "{id}{batch}", text: "baker" }))
}

// Each run has a different fault inside `simulate`: a crash, a power loss, a full disk or a failed
// sync, at each write and sync in turn.
test "whatever fails, an accepted batch is kept and a retry doesn't count it twice" with scenarios {
  with_tree(sue => {
    replies = simulate(() => tasks.map_index(2, batch => submit_pair(sue, batch)))
    for batch, reply in replies {
      saved = ["a", "b"].count(id => sue.get("/answers/{id}{batch}").status() == 200)
      expect saved == 2 or (saved == 0 and reply.end is not :status(200))
    }

    for batch in 0..2 { expect submit_pair(sue, batch).status() == 200 }
    expect root_count(sue) == 4
  })
}

test "whatever fails, a decision counts once and waiting phrases follow it" with scenarios {
  with_tree(sue => {
    (ann, bob) = ann_and_bob(sue)
    send(sue, [("a", "baker"), ("b", "night baker")])
    phrase = phrase_of(sue, "a")
    choose(ann, phrase, "632")
    expect bob.put("/tasks/{phrase}/claim", "").status() == 200

    (keyed, path) = (bob.with_header("idempotency-key", "k"), "/tasks/{phrase}/decision")
    reply = simulate(() => {
      sent = keyed.post(path, `{"code":"632"}`)
      wait(2s)
      sent
    })

    if reply.end is :status(200) { expect where_is(sue, "a") == "coded 632" }
    expect keyed.post(path, `{"code":"632"}`).status() == 200
    wait(2m)  // A step that failed is tried again within a minute.
    expect sue.get("/phrases/{phrase}").int_at("rounds.0.decisions.size") == 2
    expect where_is(sue, "b") == "waiting 63"
  })
}

// Everyone works for one agency, so the two "customers" share a supervisor and a tree.
fn set_up_team(name: Str) -> Customer {
  sue = log_in("sue")
  (first, second) = (new_coder(sue, "{name}1"), new_coder(sue, "{name}2"))
  (analyst, spare) = (new_analyst(sue, "{name}3"), new_coder(sue, "{name}4"))
  settled = settle(sue, (first, second), "{name} baker", "632")
  expect object_to(sue, settled, "631").status() == 200
  choose(first, settled, "631")
  choose(second, settled, "631")
  send_duties(sue, [("{name}-open", "{name} cook", "make soup")])
  send(sue, [("{name}-fr", "{name} cuisinier")], language: "fr")
  send_duties(sue, [("{name}-vague", "{name} manager", "run a shop")])
  vague = phrase_of(sue, "{name}-vague")
  split_title(sue, vague)
  expect analyst.get("/phrases/{vague}/duties").int_at("wordings") == 1
  next = analyst.get("/answers?limit=1").text_at("next")
  expect analyst.get("/answers?from={next}").status() == 200
  task = "/tasks/{phrase_of(sue, "{name}-open")}/claim"
  expect spare.put(task, "").status() == 200 and spare.delete(task).status() == 204
  expect first.put(task, "").status() == 200

  password = json.object().put("old_password", "{name}5 password").put("password", "a new password")
  expect new_coder(sue, "{name}5").put("/me/password", password.finish()).status() == 200

  own_account = "/login /logout /me/* /healthz"
  Customer {
    people: [sue, analyst, first, second],
    refused: [
      (first, "/* except /tasks/* /tree/:code {own_account}"),
      (analyst, "POST PUT DELETE /* except {own_account}"),
      (analyst, "/people/*"),
      (analyst, "/tasks/*"),
      (sue, "/tasks/*"),
    ],
    leavers: [
      (spare, sue.new_request("PUT", "/people/{id_of(spare)}/access", `{"is_enabled":false}`)),
    ],
  }
}

fn with_agency(scene: fn()) { with_tree(_ => scene()) }

test "each route refuses the roles that it isn't for" with scenarios {
  set_time_limit(5m)
  access_test.run(with_agency, set_up_team, [:shared("/*")])
}

test "no sequence of requests breaks a rule" (seed: request_search.Seed) with scenarios {
  set_time_limit(5m)
  request_search.run(with_agency, seed, set_up_team)
}
