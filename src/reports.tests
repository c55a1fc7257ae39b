import server/scenarios { TestClient }
import ./phrases { Phrase }
import ./samples { decided_round, title_of }
import ./scenes { ann_and_bob, choose, new_coder, object_to, phrase_of, send, settle, with_tree }

// Returns a branch's count, its own answers and its children's counts.
fn counts_at(analyst: TestClient, code: Str) -> (Int, Int, List<Int>) {
  reply = analyst.get("/counts/{code}")
  children = List.filled_by(reply.int_at("children.size"), i => reply.int_at("children.{i}.count"))
  (reply.int_at("count"), reply.int_at("own"), children)
}

test "counts follow answers down the tree, until they're coded" with scenarios {
  with_tree(sue => {
    (ann, bob) = ann_and_bob(sue)
    expect counts_at(sue, "root") == (0, 0, [0, 0])
    send(sue, [("a", "pastry cook"), ("b", "pastry cook"), ("c", "server"), ("d", "trucker")])
    expect counts_at(sue, "root") == (4, 4, [0, 0])

    for (answer, first, second) in [("a", "631", "632"), ("c", "631", "651")] {
      choose(ann, phrase_of(sue, answer), first)
      choose(bob, phrase_of(sue, answer), second)
    }

    send(sue, [("e", "Pastry cook")])
    expect counts_at(sue, "root") == (5, 1, [4, 0])
    expect counts_at(sue, "6") == (4, 1, [3, 0])
    expect counts_at(sue, "63") == (3, 3, [0, 0])

    choose(new_coder(sue, "cyd"), phrase_of(sue, "a"), "632")
    expect counts_at(sue, "root") == (2, 1, [1, 0])
    expect counts_at(sue, "632") == (0, 0, [])
    expect sue.get("/counts/9").status() == 404
  })
}

// Returns each confused branch's code, phrases, answers and phrases that are still disputed.
fn ranking(analyst: TestClient) -> List<(Text, Int, Int, Int)> {
  reply = analyst.get("/confusion")
  List.filled_by(reply.int_at("branches.size"), i => {
    at = "branches.{i}"
    (
      reply.text_at("{at}.code"),
      reply.int_at("{at}.phrases"),
      reply.int_at("{at}.answers"),
      reply.int_at("{at}.still_disputed"),
    )
  })
}

test "branches are ranked by the phrases that were ever disputed there" with scenarios {
  with_tree(sue => {
    (ann, bob) = ann_and_bob(sue)
    cyd = new_coder(sue, "cyd")
    cashier = settle(sue, (ann, bob), "cashier", "651")
    expect ranking(sue).is_empty()

    send(sue, [("a", "driver"), ("b", "hauler"), ("c", "cook"), ("d", "cook"), ("e", "cook")])
    for (answer, first, second) in [("a", "731", "732"), ("b", "731", "732"), ("c", "631", "632")] {
      choose(ann, phrase_of(sue, answer), first)
      choose(bob, phrase_of(sue, answer), second)
    }

    expect ranking(sue) == [("73", 2, 2, 2), ("63", 1, 3, 1)]

    choose(cyd, phrase_of(sue, "a"), "731")
    choose(cyd, phrase_of(sue, "c"), "731")
    expect object_to(sue, cashier, "632").status() == 200
    expect ranking(sue) == [("73", 2, 2, 1), ("63", 1, 3, 0), ("root", 1, 3, 1), ("6", 1, 1, 1)]
    expect sue.get("/confusion?limit=1").int_at("branches.size") == 1
  })
}

table Branch | place: Place {
  top        | []
  food       | ["6"]
  kitchen    | ["6", "63"]
}

table Job | place: Place {
  cook    | ["6", "63", "631"]
  baker   | ["6", "63", "632"]
  butcher | ["6", "64"]
  soldier | ["8"]
}

// There are few ids, so rows are often saved again with another status or number of answers.
type RowId = Int where 0 <= it < 4
type Choices = List<Job> where it.size <= 4

data Save {
  id: RowId,
  answers: u32,
  with_duties: u32,
  is_split: Bool,
  start: Branch,
  choices: Choices,
}

// This is `index_is_right`, which the proof of the counts supposes.
test "the index has the unresolved answers at each place, after any saves" (saves: List<Save>) {
  var state = State {}
  for save in saves {
    round = decided_round(save.choices.map(job => job.place), start: save.start.place)
    state.phrases.put("{save.id}", Phrase {
      ..title_of("{save.id}", round),
      answers: Int(save.answers),
      is_split: save.is_split,
      with_duties: Int(save.with_duties),
    })

    open = state.phrases.all().values().filter(phrase => phrase.status() is not :coded(_))
    coded = state.phrases.all().values().filter(phrase => phrase.status() is :coded(_))
    for place in Branch.all.map(branch => branch.place) + Job.all.map(job => job.place) {
      here = open.filter(phrase => phrase.status().place() == place)
      withheld = if place.is_empty() { coded.sum(phrase => phrase.leaving()) } else { 0 }
      expect state.phrases.sum_by(it => it.backlog, tree.code_at(place))
        == here.sum(phrase => phrase.answers + phrase.leaving()) + withheld
    }
  }
}
