import server/scenarios { anonymous }
import ./scenes { codes, log_in, upload, with_server }

test "the supervisor uploads a tree" with scenarios {
  with_server(() => {
    sue = log_in("sue")
    expect upload(anonymous(), codes).status() == 401
    expect upload(sue, codes).body == `{"codes":10,"occupations":5}`
    expect upload(sue, []).status() == 400
    expect upload(sue, ["6", "731"]).text_at("field") == "codes[1].parent"
  })
}
