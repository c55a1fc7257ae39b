// The stored data, and the rules that every change to it has to follow.
import server/saved_state { Tx }
import server/store
import ./access { supervisor_role }
import ./tree { Node }

pub data NodeIndexes { parent: store.Index<Text> }

pub NodeIndexes is store.Indexes<Text, Node> {
  fn add_keys(edit self, _code: Text, node: Node) {
    if not node.place.is_empty() { @parent.add(tree.code_at(tree.parent_of(node.place))) }
  }
}

pub type State {
  pub nodes: store.Table<Text, Node, store.InMemory, NodeIndexes> = store.Table(),  // by code
}

pub State is store.Tables

pub const database = saved_state.Database<State>.new()

pub State is saved_state.Stored {
  keeps_members = true

  fn rules(before: State, after: State, edit tx: Tx) {
    // A new table won't compile until it's listed here.
    State { nodes } = after

    is_supervisor = tx.role >= supervisor_role
    tx.guard_rule(
      "only a supervisor changes the tree",
      nodes.all_changes(before.nodes, (_, _, _) => is_supervisor),
    )
  }
}
