// Who may do what. A handler's first parameter says who may call it.
import error
import server/http
import server/members { Member }
import server/verbs
import ./state { State }
import ./tree { Place }

// A role includes those below it, and a coder's is 0.
pub const analyst_role = 1
pub const supervisor_role = 2

pub type Analyst = verbs.HasRole<Text, analyst_role>
pub type Supervisor = http.Staff<Text>

pub fn is_supervisor(member: Member) -> Bool { member.role >= supervisor_role }

// Analysts and supervisors can read everyone's decisions, so they're never coders.
pub check Coder { pub readonly id: Text, pub readonly specialties: List<Text> }

pub fn coder(state: State, id: Str) -> Coder {
  claim succeeds == (state.coders.row(id) is not none)
  claim if succeeds {
    result.id == id and state.coders.row(id) == result.specialties
  }

  specialties = state.coders.get(id) else fail error.forbidden("only a coder may do this")
  Coder { id, specialties }
}

pub fn Coder.covers(self, branch: Place) -> Bool {
  claim result == any code in @specialties { code == tree.root or branch.has(code) }

  @specialties.has(tree.root) or branch.any(code => @specialties.has(code))
}
