fn entry(code: Code, parent: Code = root) -> Entry {
  Entry { code, parent, title: Titles { en: "Title", fr: "Titre" } }
}

// Returns the field that an upload is refused for.
fn bad_field(entries: [Entry]) -> Text? {
  _ = build(entries) catch e { return error.field_of(e) }
  none
}

fn chain(depth: Int) -> List<Entry> {
  List.filled_by(depth, i => if i == 0 { entry("0") } else { entry("{i}", "{i - 1}") })
}

test "entries in any order give each code its place" {
  nodes = build([entry("632", "63"), entry("6"), entry("63", "6"), entry("X")]).nodes
  expect nodes["632"].place == ["6", "63", "632"] and nodes[root].place.is_empty()
  expect nodes.keys().filter(code => nodes[code].is_occupation) == ["632", "X"]
}

test "anything but a tree is refused, at the line that's wrong" {
  expect bad_field([entry("a"), entry("a")]) == "codes[1].code"
  expect bad_field([entry("root")]) == "codes[0].code"
  expect bad_field([entry("a", "b"), entry("b", "c")]) == "codes[1].parent"
  expect bad_field([entry("a", "a")]) == "codes[0].parent"
  expect bad_field([entry("top"), entry("a", "b"), entry("b", "a")]) == "codes[1].parent"
}

test "a tree may have ten levels" {
  expect bad_field(chain(10)) is none
  expect bad_field(chain(11)) == "codes[10].parent"
}

test "the shared ancestor is the deepest one" {
  expect shared_ancestor([["a", "b", "c"], ["a", "b", "d"]]) == ["a", "b"]
  expect shared_ancestor([["a", "b", "c"], ["a", "b"], ["a", "b", "c"]]) == ["a", "b"]
  expect shared_ancestor([["a", "b"], ["a", "b"], ["e"]]).is_empty()
  expect shared_ancestor([["a", "b"]]) == ["a", "b"]
}

expect is_identifier("6320.1-a_B") and is_identifier("a".repeat(64))
expect ["", "..", "a/b", "a b", "é", "a".repeat(65)].all(text => not is_identifier(text))
