import server/scenarios { anonymous, wait }
import ./scenes {
  agency_tree, id_of, log_in, new_analyst, new_coder, send, settle, Team, upload, where_is,
  with_team, with_tree,
}

test "only the supervisor adds people, and a specialty has to be a branch" with scenarios {
  with_tree(sue => {
    (ann, ada) = (new_coder(sue, "ann", ["63", "7"]), new_analyst(sue, "ada"))
    expect ann.get("/me").json_at("specialties") == `["63","7"]`
    expect ada.get("/me").text_at("role") == "analyst"
    expect sue.get("/people").int_at("people.size") == 3

    body = `{"name":"bob","password":"bob password","specialties":["6"]}`
    expect [ann, ada].all(person => person.post("/coders", body).status() == 403)
    expect sue.post("/coders", body.replace(`"bob"`, `"Ann"`)).status() == 409
    for code in ["632", "9"] {
      expect sue.post("/coders", body.replace("6", code)).text_at("error") == "not_a_branch"
    }
  })
}

test "a new tree has to keep every specialty as a branch" with scenarios {
  with_tree(sue => {
    (ann, ada) = (new_coder(sue, "ann", ["7"]), new_analyst(sue, "ada"))
    expect upload(sue, ["6", "63"]).text_at("error") == "specialty_in_use"
    expect upload(sue, ["6", "63", "7"]).text_at("error") == "specialty_in_use"

    wanted = `{"specialties":["6"]}`
    expect sue.put("/people/{id_of(ada)}/specialties", wanted).status() == 404
    expect sue.put("/people/{id_of(ann)}/specialties", wanted).status() == 204
    expect upload(sue, ["6", "63"]).status() == 200
  })
}

test "a tree that loses a specialty and a code is refused for the specialty, and changes nothing"
    with scenarios {
  with_team(team => {
    Team { sue, ann, bob, .. } = team
    dee = new_coder(sue, "dee", ["331"])
    settle(sue, (ann, bob), "baker", "63202")
    send(sue, [("a", "night baker")])
    without_aides = agency_tree.filter(code => not code.starts_with("331"))

    first = upload(sue, without_aides, no_evidence: ["63202"])
    expect first.status() == 409 and first.text_at("error") == "specialty_in_use"
    expect sue.put("/people/{id_of(dee)}/specialties", `{"specialties":["3"]}`).status() == 204
    second = upload(sue, without_aides, no_evidence: ["63202"])
    expect second.status() == 409 and second.text_at("error") == "conflict"

    wait(5s)
    expect sue.get("/tree/33102").status() == 200
    expect sue.get("/tree/63202").json_at("is_evidence") == "true"
    expect where_is(sue, "a") == "waiting 632"
  })
}

test "a disabled person is shut out until they're enabled" with scenarios {
  with_tree(sue => {
    ann = new_coder(sue, "ann")
    path = "/people/{id_of(ann)}/access"
    expect sue.put(path, `{"is_enabled":false}`).status() == 204
    expect ann.get("/me").status() == 401
    expect anonymous().post("/login", "name=ann&password=ann+password", :form).status() == 403
    expect sue.put(path, `{"is_enabled":true}`).status() == 204
    expect log_in("ann").get("/me").status() == 200

    expect sue.put("/people/{id_of(sue)}/access", `{"is_enabled":false}`).status() == 403
    expect sue.put("/people/nobody/access", `{"is_enabled":false}`).status() == 404
  })
}

test "people change their own password, and the supervisor resets a forgotten one" with scenarios {
  with_tree(sue => {
    ann = new_coder(sue, "ann")
    id = id_of(ann)
    change = `{"old_password":"ann password","password":"only ann knows"}`
    expect ann.put("/me/password", change).status() == 200
    expect anonymous().post("/login", "name=ann&password=ann+password", :form).status() == 401
    expect sue.put("/people/{id}/password", `{"password":"ann password"}`).status() == 204
    expect id_of(log_in("ann")) == id
  })
}
