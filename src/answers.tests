import json
import server/scenarios { Reply, start }
import ./scenes {
  ann_and_bob, choose, log_in, new_analyst, new_coder, phrase_of, post_batch, root_count, send,
  send_duties, small_tree, task_texts, Team, upload, where_is, with_server, with_team, with_tree,
  Written,
}

test "answers with the same language and wording share a phrase" with scenarios {
  with_tree(sue => {
    send(sue, [("a", "Chef"), ("b", " chef! "), ("c", "chef's helper")])
    send(sue, [("d", "chef")], language: "fr")
    expect phrase_of(sue, "a") == phrase_of(sue, "b")
    expect Set.of(["a", "c", "d"].map(id => phrase_of(sue, id))).size == 3
    expect sue.get("/answers/b").text_at("text") == " chef! "
    expect where_is(sue, "a") == "waiting root"
  })
}

test "a batch can be sent again, and is saved whole or not at all" with scenarios {
  with_tree(sue => {
    baker = `{"id":"a","language":"en","text":"baker"}`
    cook = `{"id":"b","language":"en","text":"cook"}`
    post = `{"answers":[` + baker + "," + baker + "]}"
    expect sue.post("/answers", post).body == `{"added":1,"repeated":1}`
    expect sue.post("/answers", post).body == `{"added":0,"repeated":2}`

    for (bad, status) in [
      (baker.replace("baker", "Baker"), 409),
      (baker.replace("en", "fr"), 409),
      (baker.replace("en", "de"), 400),
      (baker.replace("baker", " "), 400),
      (baker.replace("baker", "é".repeat(201)), 400),
    ] {
      expect sue.post("/answers", `{"answers":[` + cook + "," + bad + "]}").status() == status
      expect sue.get("/answers/b").status() == 404
    }
  })
}

test "an empty batch is taken, but not one that's too long or gives two answers one id"
    with scenarios {
  with_team(team => {
    Team { sue, ann, .. } = team
    empty = post_batch(sue, [])
    expect empty.status() == 200 and empty.body == `{"added":0,"repeated":0}`
    too_long = List.filled_by(501, i => Written { id: "{i}", text: "baker" })
    expect post_batch(sue, too_long).status() == 400

    clash = post_batch(sue, [
      Written { id: "a", text: "baker" },
      Written { id: "b", text: "cook" },
      Written { id: "a", text: "Baker" },
    ])
    expect clash.status() == 409 and clash.text_at("error") == "id_in_use"
    expect clash.text_at("field") == "answers[2].id"
    expect sue.get("/answers").int_at("answers.size") == 0
    expect root_count(sue) == 0 and task_texts(ann).is_empty()
  })
}

// Returns a batch of one answer, whose `duties` are this JSON, or are left out if it's empty.
fn manager_with(id: Str, duties: Str) -> Text {
  field = if duties.is_empty() { "" } else { ",\"duties\":{duties}" }
  `{"answers":[{"language":"en","text":"manager","id":` + "\"{id}\"{field}}]}"
}

test "duties are kept as they were sent, and an id can't be sent again with others" with scenarios {
  with_tree(sue => {
    no_duties: List<Text> = ["", "null", `""`]
    all = no_duties + [`"Run a café."`, `"run a cafe"`, `"?"`, `" "`]
    for at, first in all {
      expect sue.post("/answers", manager_with("{at}", first)).int_at("added") == 1
      shown = sue.get("/answers/{at}")
      if no_duties.has(first) {
        expect not shown.contains("duties")
      } else {
        expect shown.json_at("duties") == first
      }

      for again in all {
        reply = sue.post("/answers", manager_with("{at}", again))
        if again == first or (no_duties.has(first) and no_duties.has(again)) {
          expect reply.int_at("repeated") == 1
        } else {
          expect reply.status() == 409 and reply.text_at("field") == "answers[0].id"
        }
      }
    }
  })
}

test "duties have at most 200 characters" with scenarios {
  with_tree(sue => {
    refusal = sue.post("/answers", manager_with("a", json.quote("é".repeat(201))))
    expect refusal.status() == 400 and refusal.text_at("field") == "answers[0].duties"
    expect sue.post("/answers", manager_with("a", json.quote("é".repeat(200)))).status() == 200
  })
}

test "a full batch is taken even if each character is escaped" with scenarios {
  with_tree(sue => {
    longest = `\ud83c\udf5e`.repeat(200)
    answers = List.filled_by(500, i => {
      fields = "\"id\":\"{i.zero_pad(64)}\",\"text\":\"{longest}\",\"duties\":\"{longest}\""
      `{"language":"en",` + fields + "}"
    })

    expect sue.post("/answers", `{"answers":[` + answers.join(",") + "]}").int_at("added") == 500
  })
}

test "duties change nothing for coders until their title is split" with scenarios {
  with_tree(sue => {
    (ann, bob) = ann_and_bob(sue)
    send_duties(sue, [("a", "baker", "make bread"), ("b", "baker", "make cakes")])
    phrase = phrase_of(sue, "a")
    expect task_texts(ann) == ["baker"] and not ann.get("/tasks").contains("make")
    expect not ann.put("/tasks/{phrase}/claim", "").contains("make")
    for coder in [ann, bob] { choose(coder, phrase, "632") }

    send_duties(sue, [("c", "baker", "drive a van"), ("d", "helper", "baker")])
    expect ["a", "b", "c"].all(id => where_is(sue, id) == "coded 632")
    expect where_is(sue, "d") == "waiting root"
  })
}

test "answers need a tree" with scenarios {
  with_server(() => {
    expect log_in("sue").post("/answers", `{"answers":[]}`).text_at("error") == "no_tree"
  })
}

test "analysts read the answers in pages, and coders can't" with scenarios {
  with_tree(sue => {
    (ada, ann) = (new_analyst(sue, "ada"), new_coder(sue, "ann"))
    send(sue, [("c", "cook"), ("a", "baker"), ("b", "baker")])
    first = ada.get("/answers?limit=2")
    expect first.int_at("answers.size") == 2 and first.text_at("answers.1.id") == "b"
    last = ada.get("/answers?limit=2&from={first.text_at("next")}")
    expect last.text_at("answers.0.id") == "c" and not last.contains(`"next"`)
    expect ann.get("/answers").status() == 403 and ann.get("/answers/a").status() == 403
  })
}

test "once there are answers, a tree can grow but its codes stay as they are" with scenarios {
  with_tree(sue => {
    send(sue, [("a", "baker")])
    expect upload(sue, small_tree + ["633", "8", "81"]).status() == 200
    refusal = upload(sue, small_tree)
    expect refusal.status() == 409 and refusal.text_at("error") == "conflict"
    expect refusal.text_at("message").contains("no code can be removed, moved or split")
    expect upload(sue, small_tree + ["633", "8", "81", "6321"]).status() == 409
  })
}

fn ids_in(page: Reply) -> List<Text> {
  List.filled_by(page.int_at("answers.size"), i => page.text_at("answers.{i}.id"))
}

test "a page's link outlasts a restart, and a damaged one is refused" with scenarios {
  with_tree(sue => {
    expect sue.get("/answers?from=junk").status() == 400
    send(sue, [("j1", "baker"), ("j2", "baker"), ("j3", "cook"), ("j4", "cook")])
    first = sue.get("/answers?limit=2")
    next = first.text_at("next")
    expect ids_in(first) == ["j1", "j2"]
    expect ids_in(sue.get("/answers?limit=2&from={next}")) == ["j3", "j4"]

    start([])
    expect ids_in(sue.get("/answers?limit=2&from={next}")) == ["j3", "j4"]
    expect ids_in(sue.get("/answers?limit=2&from=")) == ["j1", "j2"]
    for damaged in [next[..next.size - 1], "junk"] {
      refusal = sue.get("/answers?limit=2&from={damaged}")
      expect refusal.status() == 400 and refusal.text_at("field") == "from"
    }
  })
}

type AnswerNumbers = List<u8> where it.size <= 12
type SmallPage = Int where 1 <= it <= 4
type Damage = cut_end | cut_start | lose | mistype | double

// Returns a different text that isn't empty.
fn Damage.done_to(self, link: Str, at: Int) -> Text {
  (before, char, after) = (link[..at], link[at..at + 1], link[at + 1..])
  match self {
    :cut_end => link[..max(at, 1)]
    :cut_start => link[max(at, 1)..]
    :lose => "{before}{after}"
    :mistype => "{before}{if char == "w" { "A" } else { "w" }}{after}"
    :double => "{before}{char}{char}{after}"
  }
}

// Some of these ids begin others. Each page is followed by an answer that sorts before them all.
test "an export has each answer once, and every damaged link in it is refused" (
  numbers: AnswerNumbers,
  limit: SmallPage,
  damage: Damage,
) with scenarios {
  set_time_limit(5m)
  with_tree(sue => {
    ids = Set.of(numbers.map(number => "j{number}")).keys().sorted()
    send(sue, ids.map(id => (id, "baker")))

    var exported = List<Text>(), from = ""
    loop {
      page = sue.get("/answers?limit={limit}&from={from}")
      exported += ids_in(page)
      if not page.contains(`"next"`) { break }
      from = page.text_at("next")
      for at in 0..from.size {
        refusal = sue.get("/answers?limit={limit}&from={damage.done_to(from, at)}")
        expect refusal.status() == 400 and refusal.text_at("field") == "from"
      }

      send(sue, [("a{99 - exported.size}", "cook")])
    }

    expect exported == ids
  })
}
