// Sends a phrase as far down the tree as the settled phrases inside it agree. So once coders have
// settled "baker", "night baker" waits at the branch that holds the bakers' code.
import ./state { State }
import ./tree { is_deepest_shared, Place }
import ./wording { Language }

// Returns the branch where a phrase with this wording should wait.
pub fn start_for(state: State, language: Language, normal: Str) -> Place {
  claim if state.is_valid() and state.nodes.has(tree.root) {
    tree.has_branch_at(state.nodes.contents(), result)
  }

  branch_for(settled_inside(state, language, normal))
}

// Returns the deepest branch that holds all of these occupations, or the root if there are none.
fn branch_for(occupations: [Place]) -> Place {
  require occupations.all(place => not place.is_empty())
  claim if occupations.is_empty() {
    result.is_empty()
  } else {
    is_deepest_shared(result, occupations.map(place => tree.parent_of(place)))
  }

  // Similar wording always leaves the last choice to coders.
  claim every place in occupations { result.is_prefix_of(place) and result.size < place.size }

  if occupations.is_empty() { return [] }
  tree.shared_ancestor(occupations.map(place => tree.parent_of(place)))
}

spec fn is_evidence(state: State, language: Language, place: Place) -> Bool {
  any id: Text {
    state.phrases.row(id) is some(phrase)
      and phrase.language == language
      and phrase.round.status() == :coded(place)
  }
}

// Returns the occupation of each settled phrase that is a run of whole words in `normal`.
fn settled_inside(state: State, language: Language, normal: Str) -> List<Place> {
  // Only a code that coders have agreed on, in this language, is evidence.
  claim every place in result { is_evidence(state, language, place) }

  words = normal.words().list()
  var found = Set<Place>()

  // Whether a longer settled phrase begins with each run that has been looked up. Without this, an
  // answer that repeats one word could take thousands of lookups.
  var leads_on = Map<Text, Bool>()
  for first in 0..words.size {
    invariant every place in found { is_evidence(state, language, place) }

    var run = ""
    for word in words[first..] {
      run.add(word)
      if not leads_on.has(run) {
        if state.phrases.find(it => it.settled, (language.name, run)) is some((id, phrase)) {
          prove state.phrases.row(id) is some(saved) and identical(saved, phrase)
          prove phrase.language == language
          prove phrase.round.status() == :coded(phrase.status().place())
          found.add(phrase.status().place())
        }

        longer = state.phrases.all_by(it => it.settled).with_prefix((language.name, "{run} "))
        leads_on[run] = longer.limit(1).count() > 0
      }

      if not leads_on[run] { break }
      run.add(" ")
    }
  }

  found.keys()
}
