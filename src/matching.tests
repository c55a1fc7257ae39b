import tasks
import server/scenarios { TestClient, wait }
import ./model
import ./phrases { Phrase }
import ./samples { decided_round }
import ./scenes {
  agency_tree, ann_and_bob, choose, new_coder, object_to, phrase_of, send, send_duties, settle,
  split_title, task_texts, Team, upload, where_is, with_team, with_tree,
}

test "new wording goes as far down as the settled phrases inside it agree" with scenarios {
  with_tree(sue => {
    coders = ann_and_bob(sue)
    for (text, code) in [
      ("baker", "632"),
      ("cook", "631"),
      ("cashier", "651"),
      ("long haul driver", "731"),
    ] {
      settle(sue, coders, text, code)
    }

    for at, (text, expected) in [
      ("night baker", "waiting 63"),
      ("baker / cook", "waiting 63"),
      ("baker and cashier", "waiting 6"),
      ("baker, long-haul driver", "waiting root"),
      ("long long haul driver at night", "waiting 73"),
      ("long haul", "waiting root"),
      ("bakery manager", "waiting root"),
      ("???", "waiting root"),
    ] {
      send(sue, [("{at}", text)])
      expect where_is(sue, "{at}") == expected
    }
  })
}

test "French wording is matched against French answers only" with scenarios {
  with_tree(sue => {
    coders = ann_and_bob(sue)
    settle(sue, coders, "chef", "631")
    settle(sue, coders, "Pâtissier", "632", language: "fr")
    send(sue, [("a", "chef"), ("b", "patissier"), ("c", "aide-pâtissier")], language: "fr")
    expect ["a", "b", "c"].map(id => where_is(sue, id))
      == ["waiting root", "coded 632", "waiting 63"]
  })
}

test "one coder's decision routes nothing" with scenarios {
  with_tree(sue => {
    (ann, _) = ann_and_bob(sue)
    send(sue, [("a", "baker"), ("b", "baker")])
    choose(ann, phrase_of(sue, "a"), "632")
    send(sue, [("c", "night baker")])
    expect where_is(sue, "c") == "waiting root"
  })
}

test "coders can overrule the branch that a task was sent to" with scenarios {
  with_tree(sue => {
    (ann, bob) = ann_and_bob(sue)
    settle(sue, (ann, bob), "baker", "632")
    send(sue, [("a", "driver for a baker")])
    choose(ann, phrase_of(sue, "a"), "731")
    expect where_is(sue, "a") == "waiting 63"
    choose(bob, phrase_of(sue, "a"), "732")
    expect where_is(sue, "a") == "disputed 73"
  })
}

// Submits an answer with new wording, and returns where it is at once.
fn where_new(sue: TestClient, text: Str, duties: Str = "", language: Str = "en") -> Text {
  id = "{language}.{text}.{duties}".replace(" ", "_").replace(",", "")
  send_duties(sue, [(id, text, duties)], language)
  where_is(sue, id)
}

fn where_soon(sue: TestClient, answer: Str) -> Text {
  wait(5s)
  where_is(sue, answer)
}

test "a longer match wins over the phrases that it covers, until it's lost" with scenarios {
  with_team(team => {
    Team { sue, ann, bob, .. } = team
    dee = new_coder(sue, "dee", ["331"])
    send(sue, [("a", "night nurse aide")])
    settle(sue, (ann, bob), "nurse", "31301")
    expect where_soon(sue, "a") == "waiting 313"
    aide = settle(sue, (ann, bob), "nurse aide", "33102")
    expect where_soon(sue, "a") == "waiting 331"
    expect where_new(sue, "Nurse-aide, days") == "waiting 331"
    expect where_new(sue, "night nurse") == "waiting 313"
    expect task_texts(dee) == ["night nurse aide", "Nurse-aide, days"]
    counts = sue.get("/counts/3")
    expect counts.int_at("count") == 3 and counts.int_at("own") == 0

    expect where_new(sue, "nurse and nurse aide") == "waiting 3"
    expect where_new(sue, "nurse aide and nurse") == "waiting 3"
    expect where_new(sue, "aide nurse") == "waiting 313"
    expect where_new(sue, "night nurse aide", language: "fr") == "waiting root"
    settle(sue, (ann, bob), "cook", "63200")
    expect where_new(sue, "nurse aide cook") == "waiting root"

    expect object_to(sue, aide, "31301").status() == 200
    expect where_soon(sue, "a") == "waiting 313"
    for coder in [ann, bob] { choose(coder, aide, "33102") }
    expect where_soon(sue, "a") == "waiting 331"
    split_title(sue, aide)
    expect where_soon(sue, "a") == "waiting 313"
  })
}

test "phrases that only overlap both count" with scenarios {
  with_team(team => {
    Team { sue, ann, bob, .. } = team
    for (text, code) in [("cook helper", "65201"), ("pastry cook", "63202"), ("cook", "63200")] {
      settle(sue, (ann, bob), text, code)
    }

    expect where_new(sue, "night cook helper") == "waiting 652"
    expect where_new(sue, "head pastry cook") == "waiting 632"
    send(sue, [("a", "night pastry cook helper")])
    expect where_is(sue, "a") == "waiting 6"
    settle(sue, (ann, bob), "pastry cook helper", "65201")
    expect where_soon(sue, "a") == "waiting 652"
  })
}

test "longer duties win among a title's parts" with scenarios {
  with_team(team => {
    Team { sue, ann, bob, .. } = team
    send(sue, [("a", "worker")])
    split_title(sue, phrase_of(sue, "a"))
    for (duties, code) in [("bake", "63202"), ("help bake", "65201")] {
      send_duties(sue, [(code, "worker", duties)])
      for coder in [ann, bob] { choose(coder, phrase_of(sue, code), code) }
    }

    expect where_new(sue, "worker", "help bake bread") == "waiting 652"
    expect where_new(sue, "worker", "bake and help bake") == "waiting 6"
  })
}

test "a title never covers duties, nor duties a title" with scenarios {
  with_team(team => {
    Team { sue, ann, bob, .. } = team
    settle(sue, (ann, bob), "cook", "63200")
    settle(sue, (ann, bob), "cook helper", "65201")
    send_duties(sue, [("a", "night cook helper", "cook")])
    split_title(sue, phrase_of(sue, "a"))
    expect where_is(sue, "a") == "waiting 652"
    for coder in [ann, bob] { choose(coder, phrase_of(sue, "a"), "63200") }
    expect where_new(sue, "night cook helper", "cook helper tasks") == "waiting 6"

    send_duties(sue, [("b", "head cook", "head cook")])
    split_title(sue, phrase_of(sue, "b"))
    for coder in [ann, bob] { choose(coder, phrase_of(sue, "b"), "65201") }
    expect where_new(sue, "head cook", "head cook tasks") == "waiting 6"
  })
}

test "a longer match doesn't move a disputed phrase" with scenarios {
  with_team(team => {
    Team { sue, ann, bob, .. } = team
    settle(sue, (ann, bob), "nurse", "31301")
    send(sue, [("a", "night nurse aide")])
    choose(ann, phrase_of(sue, "a"), "31301")
    choose(bob, phrase_of(sue, "a"), "33102")
    expect where_is(sue, "a") == "disputed 3"
    settle(sue, (ann, bob), "nurse aide", "33102")
    expect where_soon(sue, "a") == "disputed 3"
  })
}

test "a phrase whose code is marked as no evidence covers nothing" with scenarios {
  with_team(team => {
    Team { sue, ann, bob, .. } = team
    send(sue, [("a", "night nurse aide")])
    settle(sue, (ann, bob), "nurse", "31301")
    settle(sue, (ann, bob), "nurse aide", "33102")
    expect upload(sue, agency_tree, no_evidence: ["33102"]).status() == 200
    expect where_new(sue, "day nurse aide") == "waiting 313"
    expect where_soon(sue, "a") == "waiting 313"
    expect upload(sue, agency_tree).status() == 200
    expect where_soon(sue, "a") == "waiting 331"
  })
}

// There are few words, so that runs repeat and overlap, and "a" is the start of three others. One
// of those sorts between "a" and "a a", since its control character comes before a space.
table Word | text: Str {
  a        | "a"
  ab       | "ab"
  a_plus   | "a+"
  a_null   | "a\u{0}"
  b        | "b"
}

type ShortWording = List<Word> where it.size <= 4
type LongWording = List<Word> where it.size <= 12

// A part can't be split, so one that's drawn as `split_title` is left undecided.
type Standing = settled | marked | undecided | one_vote | split | split_title

// The titles of each language, and the parts of two English titles, whose ids begin alike.
table Group   | family: Family {
  english     | Family { language: :en }
  french      | Family { language: :fr }
  parts       | Family { language: :en, title: "a" }
  other_parts | Family { language: :en, title: "a a" }
}

data Known { group: Group, words: ShortWording, standing: Standing = :settled }

fn spelled(words: [Word]) -> Text { words.map(word => "{word.text}").join(" ") }

// Each phrase has an occupation of its own, so a result says exactly which were found.
fn occupation_of(known: Known) -> Place { ["{known.group.name}/{spelled(known.words)}"] }

fn stored(known: Known) -> Phrase {
  own = occupation_of(known)
  choices: List<Place> = match known.standing {
    :settled | :marked => [own, own]
    :split_title => if known.group.family.title.is_empty() { [own, own] } else { [] }
    :undecided => []
    :one_vote => [own]
    :split => [own, ["other"]]
  }

  round = decided_round(choices)
  normal = spelled(known.words)
  Family { language, title } = known.group.family
  is_split = known.standing is :split_title
  if title.is_empty() {
    return Phrase { language, wording: normal, sample: normal, round, is_split }
  }

  // A part's duties always have a word, so this gives it one that no search has.
  part = Part { title, duties: if normal.is_empty() { "z" } else { normal }, sample: normal }
  Phrase { language, wording: title, sample: title, round, part }
}

fn node_of(known: Known) -> tree.Node {
  tree.Node {
    place: occupation_of(known),
    title: tree.Titles { en: "Job", fr: "Emploi" },
    is_occupation: true,
    is_evidence: known.standing is not :marked,
  }
}

// Compares the search with one that tries every phrase at every word, and the evidence that's left
// with the model's.
fn expect_plain_result(phrases: [Known], group: Group, words: [Word]) {
  by_code = Map.of(phrases, known => (occupation_of(known)[0], known))
  var state = State {}
  for code, known in by_code {
    state.phrases.insert(code, stored(known))
    state.nodes.insert(code, node_of(known))
  }

  usable = by_code.values().filter(known => {
    known.standing is :settled and known.group == group and not known.words.is_empty()
  })

  var expected = Map<Text, Place>()
  for first in 0..words.size {
    starting_here = usable.filter(known => words[first..].starts_with(known.words))
    longest = starting_here.max_by(known => known.words.size) else continue
    expected[spelled(longest.words)] = occupation_of(longest)
  }

  normal = spelled(words)
  expect longest_inside(state, group.family, normal) == expected

  settled = usable.map(known => (spelled(known.words), occupation_of(known)[0]))
  evidence = evidence_inside(state, group.family, normal).map(place => tree.code_at(place))
  expect Set.of(evidence) == Set.of(model.uncovered_codes(normal, settled))
}

test "the search finds just what a plain one does" (
  phrases: List<Known>,
  group: Group,
  words: LongWording,
) {
  expect_plain_result(phrases, group, words)
}

// Phrases that are drawn freely seldom nest, so these are runs of the wording itself.
type Position = Int where 0 <= it <= 12

test "nested and overlapping phrases leave just the evidence that the model does" (
  words: LongWording,
  runs: List<(Position, Position, Bool)>,
) {
  phrases = runs.map(((first, size, is_marked)) => Known {
    group: :english,
    words: words.last_items(first).first_items(size % 5),
    standing: if is_marked { :marked } else { :settled },
  })

  expect_plain_result(phrases, :english, words)
}

// Returns every list of up to `size` of these words.
fn wordings_up_to(size: Int, words: [Word]) -> List<List<Word>> {
  var all: List<List<Word>> = [[]]
  for _ in 0..size {
    all = all.flat_map(rest => words.map(word => [word] + rest))
    all.push([])
  }

  all
}

test "the search is right for every pair of short phrases, in every wording of up to five words" {
  vocabulary: List<Word> = [:a, each(:ab, :a_null)]
  phrases = wordings_up_to(3, vocabulary).map(words => Known { group: :french, words })
  for at, first in phrases {
    for second in phrases[at..] {
      for words in wordings_up_to(5, vocabulary) {
        expect_plain_result([first, second], :french, words)
      }
    }
  }
}

// An answer has at most 100 words.
type WordCount = Int where 1 <= it <= 100

// What a settled phrase has after a run of the answer's words. The extra words sort before and
// after all of those.
table Ending | text: Str {
  nothing    | ""
  low_word   | " 0"
  high_word  | " z"
}

// A batch is matched while other writers wait, so its 500 answers get a second between them. Here
// the answer repeats after `period` words, and a settled phrase follows it from each word, for up
// to `overlap` words. A test counts its CPU time in steps, so the machine's speed doesn't matter.
test "a search takes at most 2 ms, however far the settled phrases follow the wording" (
  period: WordCount,
  overlap: WordCount,
  ending: Ending,
) {
  words = List.filled_by(100, i => "w{i % period}")
  wordings = List.filled_by(100, i => words[i..].first_items(overlap).join(" ") + ending.text)
  known = Known { group: :english, words: [] }
  settled = stored(known)
  var state = State {}
  state.nodes.insert(occupation_of(known)[0], node_of(known))
  for normal in wordings {
    state.phrases.put(normal, Phrase { ..settled, wording: normal })
  }

  answer = words.join(" ")
  tasks.isolated(limits: tasks.Limits { cpu: :total(25 * 2ms) }, () => {
    for _ in 0..25 {
      expect evidence_inside(state, Group.english.family, answer).is_empty()
        == (ending is not :nothing)
    }
  })
}
