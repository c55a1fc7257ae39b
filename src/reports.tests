import server/scenarios { TestClient }
import ./scenes { ann_and_bo, choose, new_coder, phrase_of, send, with_tree }

// Returns a branch's count, its own answers and its children's counts.
fn counts_at(analyst: TestClient, code: Str) -> (Int, Int, List<Int>) {
  reply = analyst.get("/counts/{code}")
  children = List.filled_by(reply.int_at("children.size"), i => reply.int_at("children.{i}.count"))
  (reply.int_at("count"), reply.int_at("own"), children)
}

test "counts follow answers down the tree, until they're coded" with scenarios {
  with_tree(sue => {
    (ann, bo) = ann_and_bo(sue)
    expect counts_at(sue, "root") == (0, 0, [0, 0])
    send(sue, [("a", "pastry cook"), ("b", "pastry cook"), ("c", "server"), ("d", "trucker")])
    expect counts_at(sue, "root") == (4, 4, [0, 0])

    for (answer, first, second) in [("a", "631", "632"), ("c", "631", "651")] {
      choose(ann, phrase_of(sue, answer), first)
      choose(bo, phrase_of(sue, answer), second)
    }

    send(sue, [("e", "Pastry cook")])
    expect counts_at(sue, "root") == (5, 1, [4, 0])
    expect counts_at(sue, "6") == (4, 1, [3, 0])
    expect counts_at(sue, "63") == (3, 3, [0, 0])

    choose(new_coder(sue, "cy"), phrase_of(sue, "a"), "632")
    expect counts_at(sue, "root") == (2, 1, [1, 0])
    expect counts_at(sue, "632") == (0, 0, [])
    expect sue.get("/counts/9").status() == 404
  })
}
