// The store's rules on what the supervisor sets up: the tree, the coders and the quorum.
part of state

fn check_setup_rules(before: State, after: State, edit tx: Tx) {
  State { nodes, coders, answers, quorum, .. } = after

  is_supervisor = tx.role >= supervisor_role
  tx.guard_rule(
    "only a supervisor changes the tree, the coders or the quorum",
    nodes.all_changes(before.nodes, (_, _, _) => is_supervisor)
      and coders.all_changes(before.coders, (_, _, _) => is_supervisor)
      and (is_supervisor or quorum == before.quorum),
  )

  // Phrases and decisions store places, which this keeps true.
  codes_stay = answers.size() == 0 or nodes.all_changes(before.nodes, (_, was, now) => {
    was is none or (now?.place == was?.place and now?.is_occupation == was?.is_occupation)
  })

  kept_codes_stay = tx.keeps_rule("a code keeps its place once there are answers", codes_stay)
  proved require kept_codes_stay
}
