// What a phrase's human decisions add up to: a code, a disagreement, or too little to say.
import server/store
import ./tree { has_branch_at, has_occupation_at, is_deepest_shared, Node, Place }

pub const min_quorum = 2
pub const max_quorum = 9

// How many different coders have to choose a code.
pub type Quorum = Int where min_quorum <= it <= max_quorum

pub data Decision { coder: Text, place: Place, at: Moment }

// One attempt to code a phrase. `start` is the branch where its task waits until coders disagree.
pub type Round {
  pub readonly quorum: Quorum,
  pub readonly start: Place,
  pub readonly decisions: List<Decision> = [],
}
  // No coder is counted twice.
  // allow(slow-guard): a round has at most one decision for each of the agency's coders.
  claim every i in 0..@decisions.size {
    every j in 0..i { @decisions[i].coder != @decisions[j].coder }
  }

pub Round is store.Row
pub Round is Equal

pub fn Round.new(quorum: Quorum, take start: Place) -> Round { Round { quorum, start } }

// Sends a waiting task to another branch. `State.rules` keeps this away from any other.
pub fn Round.move_to(edit self, take start: Place) { @start = start }

// `State.rules` keeps this away from a round that has a code.
pub fn Round.set_quorum(edit self, quorum: Quorum) { @quorum = quorum }

pub fn Round.has_decided(self, coder: Str) -> Bool {
  @decisions.any(decision => decision.coder == coder)
}

pub fn Round.add(edit self, take decision: Decision) {
  require not @has_decided(decision.coder)
  claim @decisions == old @decisions + [old decision]
  claim @quorum == old @quorum and @start == old @start

  @decisions.push(decision)
}

pub fn Round.votes_for(self, place: Place) -> Int {
  @decisions.count(decision => decision.place == place)
}

pub fn Round.choices(self) -> List<Place> {
  claim result.size == @decisions.size
  claim every at in 0..result.size { result[at] == @decisions[at].place }

  @decisions.map(decision => decision.place)
}

// A coded phrase is at its occupation, and any other is at the branch where its task waits.
pub type Status = waiting(Place) | disputed(Place) | coded(Place)

pub fn Status.place(self) -> Place {
  match self {
    :waiting(place) | :disputed(place) | :coded(place) => place
  }
}

pub spec fn is_agreed(round: Round, place: Place) -> Bool {
  in_favor = round.decisions.count(decision => decision.place == place)
  in_favor >= round.quorum and in_favor > round.decisions.size - in_favor
}

pub fn Round.status(self) -> Status {
  claim if result is :coded(place) { is_agreed(self, place) }
  claim if result is not :coded(_) {
    every decision in @decisions { not is_agreed(self, decision.place) }
  }

  // Nobody can code a phrase alone.
  claim if result is :coded(place) {
    any first in @decisions {
      any second in @decisions {
        first.coder != second.coder and first.place == place and second.place == place
      }
    }
  }

  claim if result is :disputed(branch) {
    is_deepest_shared(branch, @choices())
      and any decision in @decisions { decision.place != @decisions[0].place }
  }

  // Until coders differ the task doesn't move, which would give away what they chose.
  claim if result is :waiting(branch) {
    branch == @start and every decision in @decisions { decision.place == @decisions[0].place }
  }

  for decision in @decisions {
    votes = @votes_for(decision.place)
    if votes >= @quorum and votes > @decisions.size / 2 { return :coded(decision.place) }
  }

  if @decisions.all(decision => decision.place == @decisions[0].place) { return :waiting(@start) }

  :disputed(tree.shared_ancestor(@choices()))
}

pub spec fn Round.is_on(self, nodes: SpecMap<Text, Node>) -> Bool {
  has_branch_at(nodes, @start)
    and every decision in @decisions { has_occupation_at(nodes, decision.place) }
}

// A code is always an occupation in the tree, and a task is always at one of its branches.
pub proof fn status_is_on_tree(round: Round, nodes: SpecMap<Text, Node>) {
  require tree.is_tree(nodes), round.is_on(nodes)
  claim match round.status() {
    :coded(place) => has_occupation_at(nodes, place)
    :waiting(place) | :disputed(place) => has_branch_at(nodes, place)
  }
}
