import server/scenarios
import ./scenes { ann_and_bo, choose, phrase_of, send, settle, where_is, with_tree }

test "new wording goes as far down as the settled phrases inside it agree" with scenarios {
  with_tree(sue => {
    coders = ann_and_bo(sue)
    for (text, code) in [
      ("baker", "632"),
      ("cook", "631"),
      ("cashier", "651"),
      ("long haul driver", "731"),
    ] {
      settle(sue, coders, text, code)
    }

    for at, (text, expected) in [
      ("night baker", "waiting 63"),
      ("baker / cook", "waiting 63"),
      ("baker and cashier", "waiting 6"),
      ("baker, long-haul driver", "waiting root"),
      ("long long haul driver at night", "waiting 73"),
      ("long haul", "waiting root"),
      ("bakery manager", "waiting root"),
      ("???", "waiting root"),
    ] {
      send(sue, [("{at}", text)])
      expect where_is(sue, "{at}") == expected
    }
  })
}

test "French wording is matched against French answers only" with scenarios {
  with_tree(sue => {
    coders = ann_and_bo(sue)
    settle(sue, coders, "chef", "631")
    settle(sue, coders, "Pâtissier", "632", language: "fr")
    send(sue, [("a", "chef"), ("b", "patissier"), ("c", "aide-pâtissier")], language: "fr")
    expect ["a", "b", "c"].map(id => where_is(sue, id))
      == ["waiting root", "coded 632", "waiting 63"]
  })
}

test "one coder's decision routes nothing" with scenarios {
  with_tree(sue => {
    (ann, _) = ann_and_bo(sue)
    send(sue, [("a", "baker"), ("b", "baker")])
    choose(ann, phrase_of(sue, "a"), "632")
    send(sue, [("c", "night baker")])
    expect where_is(sue, "c") == "waiting root"
  })
}

test "coders can overrule the branch that a task was sent to" with scenarios {
  with_tree(sue => {
    (ann, bo) = ann_and_bo(sue)
    settle(sue, (ann, bo), "baker", "632")
    send(sue, [("a", "driver for a baker")])
    choose(ann, phrase_of(sue, "a"), "731")
    expect where_is(sue, "a") == "waiting 63"
    choose(bo, phrase_of(sue, "a"), "732")
    expect where_is(sue, "a") == "disputed 73"
  })
}
