import server/scenarios
import ./scenes { with_tree }

test "a quorum is from two to nine" with scenarios {
  with_tree(sue => {
    expect sue.get("/policy").int_at("quorum") == 2
    expect sue.put("/policy", `{"quorum":1}`).status() == 400
    expect sue.put("/policy", `{"quorum":10}`).status() == 400
    expect sue.put("/policy", `{"quorum":9}`).status() == 200
    expect sue.get("/policy").int_at("quorum") == 9
  })
}
