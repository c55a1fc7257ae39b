import server/scenarios { anonymous, kill, start }
import ./scenes { codes, log_in, upload, with_server }

test "the supervisor uploads a tree" with scenarios {
  with_server(() => {
    sue = log_in("sue")
    expect upload(anonymous(), codes).status() == 401
    expect upload(sue, codes).body == `{"codes":10,"occupations":5}`
    expect upload(sue, []).status() == 400
    expect upload(sue, ["6", "731"]).text_at("field") == "codes[1].parent"
  })
}

test "the tree is browsed a level at a time, and survives a crash" with scenarios {
  with_server(() => {
    sue = log_in("sue")
    expect sue.get("/tree/root").status() == 404
    expect upload(sue, codes).status() == 200

    kill()
    start([])
    expect sue.get("/tree/root").int_at("children.size") == 2
    branch = sue.get("/tree/63")
    expect branch.json_at("path") == `["6","63"]` and branch.text_at("title.fr") == "Emploi 63"
    expect branch.json_at("children.1")
      == `{"code":"632","title":{"en":"Job 632","fr":"Emploi 632"},"is_occupation":true}`

    expect upload(sue, ["6"]).status() == 200
    expect sue.get("/tree/63").status() == 404
    expect sue.get("/tree/6").int_at("children.size") == 0
  })
}
