// The tree of occupation codes. A code with others below it is a branch, and one with none is an
// occupation. Answers are coded to occupations, and wait at branches until then.
import error
import json { Json }

pub const max_codes = 10_000
pub const max_depth = 10

// The branch above every uploaded code.
pub const root = "root"

const identifier_bytes =
  ascii_set_where(byte => byte is 'a'..='z' | 'A'..='Z' | '0'..='9' | '.' | '-' | '_')

// Returns whether `text` can go in a URL's path as it is.
pub fn is_identifier(text: Str) -> Bool {
  1 <= text.size <= 64
    and not text.starts_with(".")
    and text.bytes.all(byte => identifier_bytes.has(byte))
}

pub type Code = Text
  where is_identifier(it), "must be 1 to 64 letters, digits, dashes, underscores or inner dots"

pub type Title = Text
  where not it.is_blank() and it.char_count() <= 300, "must have 1 to 300 characters"

pub data Titles is Json { en: Title, fr: Title }

// The codes on the way down to a code, ending with that code. The root's place is empty.
pub type Place = List<Text>

pub fn code_at(place: [Text]) -> Text {
  claim if place.is_empty() { result == "root" } else { result == place[place.size - 1] }

  place.last() else root
}

pub fn parent_of(place: [Text]) -> Place {
  require not place.is_empty()
  claim result.is_prefix_of(place) and result.size == place.size - 1

  place[..place.size - 1]
}

// Every one of `places` is at or below `branch`, and that's true of nothing deeper.
pub spec fn is_deepest_shared(branch: [Text], places: [Place]) -> Bool {
  (every place in places { branch.is_prefix_of(place) }) and every other: Place {
    if every place in places { other.is_prefix_of(place) } { other.size <= branch.size }
  }
}

pub fn shared_ancestor(places: [Place]) -> Place {
  require not places.is_empty()
  claim is_deepest_shared(result, places)

  first = places[0]
  var depth = 0
  while depth < first.size
      and places.all(place => depth < place.size and place[depth] == first[depth]) {
    depth += 1
  }

  first[..depth]
}

// The phrases that are coded to an occupation steer longer ones only if it's evidence.
pub data Node { place: Place, title: Titles, is_occupation: Bool, is_evidence: Bool = true }

pub spec fn has_branch_at(nodes: SpecMap<Text, Node>, place: [Text]) -> Bool {
  nodes.get(code_at(place)) is some(node) and node.place == place and not node.is_occupation
}

pub spec fn has_occupation_at(nodes: SpecMap<Text, Node>, place: [Text]) -> Bool {
  nodes.get(code_at(place)) is some(node) and node.place == place and node.is_occupation
}

// Each node is kept under its own code, everything above it is a branch, and so is the root.
pub spec fn is_tree(nodes: SpecMap<Text, Node>) -> Bool {
  every code: Text {
    if nodes.get(code) is some(node) {
      code_at(node.place) == code
        and has_branch_at(nodes, [])
        and every depth in 0..node.place.size { has_branch_at(nodes, node.place[..depth]) }
    }
  }
}

// One line of an upload. A code at the top has no parent.
pub data Entry is Json { code: Code, parent: Code = root, title: Titles, is_evidence: Bool = true }

pub type Entries = List<Entry> where 1 <= it.size <= max_codes, "must have 1 to 10,000 codes"

// An upload's nodes by code, including the root.
pub type Tree { pub readonly nodes: Map<Text, Node> }
  claim is_tree(SpecMap.of(@nodes))

// The entries may be in any order.
pub fn build(entries: [Entry]) -> Tree {
  // Each code is under the parent that it was given.
  claim if succeeds {
    every entry in entries {
      result.nodes.get(entry.code) is some(node)
        and not node.place.is_empty()
        and code_at(parent_of(node.place)) == entry.parent
    }
  }

  parents = parents_of(entries)
  branches = Set.of(parents.values())
  root_title = Titles { en: "All occupations", fr: "Toutes les professions" }
  var nodes = Map<Text, Node>()
  nodes[root] = Node { place: [], title: root_title, is_occupation: false }
  for at, entry in entries {
    invariant nodes.get(root) is some(top) and top.place.is_empty() and not top.is_occupation
    invariant every earlier in entries[..at] { nodes.has(earlier.code) }
    invariant every code: Text {
      if nodes.get(code) is some(node) {
        is_path(node.place, parents)
          and code_at(node.place) == code
          and (if node.is_occupation { not branches.has(code) })
      }
    }

    place = place_of(entry.code, parents)
      else fail invalid(at, "parent", "leads to a cycle, or to more than {max_depth} levels")
    is_occupation = not branches.has(entry.code)
    if not is_occupation and not entry.is_evidence {
      fail invalid(at, "is_evidence", "can be false only for an occupation")
    }

    nodes[entry.code] = Node {
      place,
      title: entry.title,
      is_occupation,
      is_evidence: entry.is_evidence,
    }
  }

  prove every code: Text {
    if parents.has(code) { nodes.has(code) }
  }

  prove every code: Text {
    if parents.get(code) is some(parent) { branches.has(parent) }
  }

  proof paths_make_a_tree(SpecMap.of(nodes), parents)
  Tree { nodes }
}

// Returns each code's parent, once it has checked that those are codes too.
fn parents_of(entries: [Entry]) -> Map<Text, Text> {
  claim if succeeds {
    every entry in entries {
      entry.code != root and result.get(entry.code) == entry.parent
    }
  }

  claim if succeeds {
    every code: Text {
      if result.has(code) {
        any entry in entries { entry.code == code }
      }
    }
  }

  var parents = Map<Text, Text>()
  for at, entry in entries {
    if entry.code == root {
      fail invalid(at, "code", "is reserved for the top of the tree")
    }

    if parents.has(entry.code) { fail invalid(at, "code", "is listed twice") }
    parents[entry.code] = entry.parent
  }

  for at, entry in entries {
    if entry.parent != root and not parents.has(entry.parent) {
      fail invalid(at, "parent", "isn't one of the codes")
    }
  }

  parents
}

// Returns none if the root isn't reached within `max_depth` levels.
fn place_of(code: Str, parents: Map<Text, Text>) -> Place? {
  claim if result is some(place) { is_path(place, parents) and code_at(place) == code }

  var upward = List<Text>(), current: Text = code
  while current != root {
    invariant if upward.is_empty() { current == code } else { upward[0] == code }
    invariant every at in 0..upward.size {
      upward[at] != root
        and parents.get(upward[at]) == if at + 1 < upward.size { upward[at + 1] } else { current }
    }

    if upward.size == max_depth { return none }
    upward.push(current)
    current = parents.get(current) else panic("every parent has been checked")
  }

  upward.reversed()
}

// Each code in `place` is the child of the one before it, and the first is the root's.
spec fn is_path(place: [Text], parents: Map<Text, Text>) -> Bool {
  every at in 0..place.size {
    place[at] != root and parents.get(place[at]) == if at == 0 { root } else { place[at - 1] }
  }
}

proof fn one_path_to_each_code(one: Place, other: Place, parents: Map<Text, Text>) {
  require is_path(one, parents), is_path(other, parents), code_at(one) == code_at(other)
  claim one == other
  decreases one.size

  if not one.is_empty() and not other.is_empty() {
    one_path_to_each_code(one[..one.size - 1], other[..other.size - 1], parents)
  }
}

proof fn paths_make_a_tree(nodes: SpecMap<Text, Node>, parents: Map<Text, Text>) {
  require has_branch_at(nodes, [])
  require every code: Text {
    if parents.has(code) { nodes.has(code) }
  }

  require every code: Text {
    if nodes.get(code) is some(node) {
      is_path(node.place, parents) and code_at(node.place) == code
    }
  }

  require every code: Text {
    if parents.get(code) is some(parent) { nodes.get(parent)?.is_occupation != true }
  }

  claim is_tree(nodes)

  prove every place: Place {
    if is_path(place, parents) {
      every depth in 0..place.size { has_branch_at(nodes, place[..depth]) }
    }
  } by {
    prove every depth in 0..place.size { has_branch_at(nodes, place[..depth]) } by {
      if nodes.get(code_at(place[..depth])) is some(above) {
        one_path_to_each_code(above.place, place[..depth], parents)
      }
    }
  }
}

fn invalid(at: Int, field: Str, take reason: error.Sentence) -> error.Error {
  error.with_field(error.bad_request(reason, code: "bad_tree"), "codes[{at}].{field}")
}
