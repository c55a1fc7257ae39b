import server/scenarios { TestClient }
import ./scenes { new_analyst, new_coder, phrase_of, send, send_duties, with_tree }

// Returns each wording in a title's ranking, and its number of answers.
fn duties_of(analyst: TestClient, title: Str, query: Str = "") -> List<(Text, Int)> {
  reply = analyst.get("/phrases/{title}/duties{query}")
  List.filled_by(reply.int_at("duties.size"), i => {
    (reply.text_at("duties.{i}.wording"), reply.int_at("duties.{i}.answers"))
  })
}

test "a title's duties are ranked by their answers, and then in code point order" with scenarios {
  with_tree(sue => {
    (ada, ann) = (new_analyst(sue, "ada"), new_coder(sue, "ann"))
    send(sue, [("plain", "manager")])
    title = phrase_of(sue, "plain")
    expect ada.get("/phrases/{title}/duties").body == `{"wordings":0,"duties":[]}`

    // The last two are in the other order in UTF-16.
    tied: List<Text> = ["10", "9", "a", "a\u{0}", "a b", "ab", "\u{e000}", "\u{1f35e}"]
    written = tied.reversed() + ["Zoo!", "?", "", "zoo"]
    send_duties(sue, List.filled_by(written.size, i => ("{i}", "Manager", written[i])))
    send_duties(sue, [("other", "owner", "zoo")])
    send_duties(sue, [("french", "manager", "zoo")], language: "fr")

    expect duties_of(ada, title) == [("zoo", 2)] + tied.map(wording => (wording, 1))
    expect duties_of(sue, title, "?limit=2") == [("zoo", 2), ("10", 1)]
    expect ada.get("/phrases/{title}/duties?limit=2").int_at("wordings") == 9
    expect ada.get("/phrases/{title}/duties?limit=0").status() == 400
    expect ada.get("/phrases/nothing/duties").status() == 404
    expect ann.get("/phrases/{title}/duties").status() == 403
  })
}
