// Who the supervisor is. No route can disable one, so whoever starts the service decides.
import settings
import server/members { Member }
import server/rules
import server/saved_state { Tx }
import ./access { is_supervisor, supervisor_role }
import ./state { database }

// Adds the supervisor whom the settings name, if they're new, and makes them the only one with
// access. Call it before serving.
pub fn install_supervisor() {
  members.add_admin_from_env("SUPERVISOR_NAME", "SUPERVISOR_PASSWORD", database, supervisor_role)
  name = settings.text("SUPERVISOR_NAME") else return
  named = database.members().by_name(name) else return
  if not is_supervisor(named) { return }

  // An ordinary restart saves nothing, so that it still works on a full disk.
  active = database.members().list().items.filter(each => is_supervisor(each) and not each.disabled)
  if active != [named] {
    database.change(rules.no_caller(), (_, tx) => hand_over(edit tx, active, named))
  }
}

fn hand_over(edit tx: Tx, active: [Member], named: Member) {
  proved require is_supervisor(named)

  // Nobody is shut out unless a different supervisor has been let in.
  claim before members.disable(_, id, _, _) {
    id != named.id and members.enable(id: named.id) returned _
  }

  tx.allow_when_full()
  members.enable(edit tx, named.id, members.allowed_by_app(), database)
  for other in active {
    if other.id != named.id {
      members.disable(edit tx, other.id, members.allowed_by_app(), database)
    }
  }
}
