// Sends a phrase as far down the tree as the settled phrases inside it agree. So once coders have
// settled "baker", "night baker" waits at the branch that holds the bakers' code. A part also
// goes by the settled parts of its title whose duties are inside its own. The longer match wins, so
// "nurse" has no say in "night nurse aide" once "nurse aide" is settled.
import ./phrases { Family, Part }
import ./state { State }
import ./tree { is_deepest_shared, Place }
import ./wording { Language }

// Raise this when the rules here change, and the phrases that are saved will be matched again. In
// version 1, no phrase covered another. Version 2 kept the moves that it owed in a table that's no
// longer read.
pub const version = 3

// Returns the branch where a phrase with this wording should wait.
pub fn start_for(state: State, language: Language, normal: Str, part: Part? = none) -> Place {
  claim if state.is_valid() and state.nodes.has(tree.root) {
    tree.has_branch_at(state.nodes.contents(), result)
  }

  var evidence = evidence_inside(state, Family { language }, normal)
  if part is some(own) {
    evidence += evidence_inside(state, Family { language, title: own.title }, own.duties)
  }

  branch_for(evidence)
}

// Returns the occupations of the settled phrases in `normal`, but for those that are marked as no
// evidence, or that longer ones cover.
fn evidence_inside(state: State, family: Family, normal: Str) -> List<Place> {
  claim every place in result { may_steer(state, family, place) }

  found = longest_inside(state, family, normal)
  uncovered(normal, found.keys()).map(settled => found[settled])
}

// Returns those of `wordings` that occur somewhere in `normal` with no longer one covering them.
fn uncovered(normal: Str, wordings: [Text]) -> Set<Text> {
  require wordings.all(words => not words.is_empty())
  claim every words: Text {
    result.has(words) == any start in 0..normal.size { counts_at(normal, wordings, start, words) }
  }

  // Covering never leaves a phrase without evidence, which would send it back to the root.
  claim every words in wordings {
    every start in 0..normal.size {
      if occurs_at(normal, start, words) { not result.is_empty() }
    }
  }

  longest_first = wordings.sorted_by(each => -each.size)
  var kept = Set<Text>(), covered_to = 0
  for start in 0..normal.size {
    invariant every words: Text {
      kept.has(words) == any earlier in 0..start { counts_at(normal, wordings, earlier, words) }
    }

    // The matches so far reach exactly to `covered_to`.
    invariant every words in wordings {
      every earlier in 0..start {
        if occurs_at(normal, earlier, words) { earlier + words.size <= covered_to }
      }
    }

    invariant covered_to == 0
      or (not kept.is_empty() and any words in wordings {
        any earlier in 0..start {
          occurs_at(normal, earlier, words) and earlier + words.size == covered_to
        }
      })

    if start > 0 and normal[start - 1] != ' ' { continue }

    // This covers the others that start here. An earlier one covers it, unless it reaches further.
    longest = longest_first.first_where(each => is_at(normal, start, each)) else continue
    if start + longest.size > covered_to {
      kept.add(longest)
      covered_to = start + longest.size
    }
  }

  kept
}

spec fn occurs_at(normal: [u8], start: Int, words: [u8]) -> Bool {
  end = start + words.size
  0 <= start < end <= normal.size
    and normal[start..end] == words
    and (start == 0 or normal[start - 1] == ' ')
    and (end == normal.size or normal[end] == ' ')
}

// The words are one of `wordings`, they occur at `start`, and no longer one takes in all of them.
spec fn counts_at(normal: [u8], wordings: [Text], start: Int, words: Text) -> Bool {
  wordings.has(words) and occurs_at(normal, start, words) and every longer in wordings {
    every first in 0..=start {
      if longer.size > words.size and occurs_at(normal, first, longer) {
        first + longer.size < start + words.size
      }
    }
  }
}

// Returns whether `normal` has these words from `start` on, and the last of them is whole.
fn is_at(normal: [u8], start: Size, words: [u8]) -> Bool {
  rest = normal[start..].strip_prefix(words) else return false
  rest.is_empty() or rest[0] == ' '
}

// Returns the deepest branch that holds all of these occupations, or the root if there are none.
fn branch_for(occupations: [Place]) -> Place {
  require occupations.all(place => not place.is_empty())
  claim if occupations.is_empty() {
    result.is_empty()
  } else {
    is_deepest_shared(result, occupations.map(place => tree.parent_of(place)))
  }

  // Similar wording always leaves the last choice to coders.
  claim every place in occupations { result.is_prefix_of(place) and result.size < place.size }

  if occupations.is_empty() { return [] }
  tree.shared_ancestor(occupations.map(place => tree.parent_of(place)))
}

spec fn may_steer(state: State, family: Family, place: Place) -> Bool {
  is_agreed_code(state, family, place) and state.nodes.row(tree.code_at(place))?.is_evidence == true
}

spec fn is_agreed_code(state: State, family: Family, place: Place) -> Bool {
  any id: Text {
    state.phrases.row(id) is some(phrase)
      and phrase.language == family.language
      and (if phrase.part is some(part) {
        part.title == family.title
      } else {
        family.title.is_empty()
      })
      and not phrase.is_split
      and phrase.round.status() == :coded(place)
  }
}

// Returns, for each word of `normal`, the longest run of whole words from there that is one of a
// family's settled phrases, with its occupation. One that's marked as no evidence is passed over,
// since it would steer the phrase if it covered another.
//
// An answer can have 5,000 runs, which is too many to look up. So from each word this tries the
// longest run first, and skips the shorter ones that its neighbor in the index rules out. That
// takes a lookup or two for each word, and for each settled phrase that it comes across.
fn longest_inside(state: State, family: Family, normal: Str) -> Map<Text, Place> {
  // Only a code that coders have agreed on, in this family, can be evidence, and never a split
  // title's.
  claim every _, place in result { may_steer(state, family, place) }

  var found = Map<Text, Place>(), tried = Set<Text>(), rest = normal
  while not rest.is_empty() {
    invariant every _, place in found { may_steer(state, family, place) }

    var run = rest
    while not run.is_empty() and tried.add(run) {
      nearest = last_settled_through(state, family, run) else break
      if nearest == run
          and state.phrases.find(it => it.settled, family.key(run)) is some((id, phrase)) {
        prove state.phrases.row(id) is some(saved) and identical(saved, phrase)
        prove phrase.language == family.language
        prove phrase.round.status() == :coded(phrase.status().place())
        place = phrase.status().place()
        if is_evidence(state, place) {
          found[run] = place
          break
        }
      }

      // A settled phrase that begins the run sorts no later than `nearest`, so it begins that too.
      run = without_last_word(run)
      while not nearest.starts_with(run) { run = without_last_word(run) }
    }

    rest = rest.cut(' ').1 else ""
  }

  found
}

fn is_evidence(state: State, place: Place) -> Bool {
  state.nodes.read(tree.code_at(place), node => node.is_evidence)
    else panic("no code is removed once there are answers")
}

// Returns this wording if it's settled, or else the settled one that sorts just before it.
fn last_settled_through(state: State, family: Family, normal: Str) -> Text? {
  settled = state.phrases.all_by(it => it.settled).under((family.language.name, family.title))
  nearest = try settled.through(family.key(normal)).reversed().limit(1).values().first()
  copy nearest.own_wording()
}

fn without_last_word(run: Str) -> Str {
  (before, last) = run.cut_last(' ')
  if last is none { "" } else { before }
}
