// The stored data, and the rules that every change to it has to follow.
import server/saved_state { Tx }
import server/store
import ./access { supervisor_role }
import ./tree { Node }

pub data NodeIndexes { parent: store.Index<Text> }

pub NodeIndexes is store.Indexes<Text, Node> {
  fn add_keys(edit self, _code: Text, node: Node) {
    if not node.place.is_empty() { @parent.add(tree.code_at(tree.parent_of(node.place))) }
  }
}

// The codes of the branches where a coder may work.
pub type Specialties = List<Text> where it.size <= 100, "can have at most 100 branches"

pub type State {
  pub nodes: store.Table<Text, Node, store.InMemory, NodeIndexes> = store.Table(),  // by code
  pub coders: store.Table<Text, Specialties> = store.Table(),                       // by account id
}

pub State is store.Tables

pub const database = saved_state.Database<State>.new()

pub fn State.has_branch(self, code: Str) -> Bool {
  @nodes.get(code) is some(node) and not node.is_occupation
}

pub State is saved_state.Stored {
  keeps_members = true

  fn rules(before: State, after: State, edit tx: Tx) {
    // A new table won't compile until it's listed here.
    State { nodes, coders } = after

    is_supervisor = tx.role >= supervisor_role
    tx.guard_rule(
      "only a supervisor changes the tree or the coders",
      nodes.all_changes(before.nodes, (_, _, _) => is_supervisor)
        and coders.all_changes(before.coders, (_, _, _) => is_supervisor),
    )
  }
}
