// The supervisor's routes for coders and analysts. Nobody joins by themselves, since one person
// with two accounts could agree with themselves.
import error
import json { Json }
import server/http { Request, Response }
import server/members { Member }
import server/verbs { Verbs }
import ./access { analyst_role, Supervisor, supervisor_role }
import ./state { database, Specialties, State }

pub fn add_routes(edit router: http.Router<Text>) {
  router.read("GET /people", list)
  router.write("PUT /people/:id/specialties", set_specialties)
  router.write("PUT /people/:id/access", set_access)
  router.with(members.slow, group => {
    group.write("POST /coders", add_coder)
    group.write("POST /analysts", add_analyst)
    group.write("PUT /people/:id/password", reset_password)
  })
}

type Role = coder | analyst | supervisor

pub data PersonView is Json {
  id: Text,
  name: Text,
  role: Role,
  is_enabled: Bool,
  specialties: List<Text>,
}

pub fn view(state: State, member: Member) -> PersonView {
  role: Role = if member.role >= supervisor_role {
    :supervisor
  } else if member.role >= analyst_role {
    :analyst
  } else {
    :coder
  }

  specialties: List<Text> = if state.coders.get(member.id) is some(found) { found } else { [] }
  PersonView {
    id: member.id,
    name: member.name,
    role,
    is_enabled: not member.disabled,
    specialties,
  }
}

data People is Json { people: List<PersonView> }

fn list(_: Supervisor, request: Request) -> People {
  everyone = database.members().list().items
  database.read(request, state => People { people: everyone.map(member => view(state, member)) })
}

data NewCoder is Json { name: Text, password: Text, specialties: Specialties }

fn add_coder(supervisor: Supervisor, request: Request, new: NewCoder) -> Response {
  password = members.hash_password(new.password, database)
  database.write(request, supervisor, (state, tx) => {
    check_specialties(state, new.specialties)
    member = members.add_account(edit tx, new.name, password, database).to_member()
    state.coders.insert(member.id, new.specialties)
    http.json_of(201, view(state, member))
  })
}

data NewAnalyst is Json { name: Text, password: Text }

// An analyst can read every decision, so no route turns one into a coder.
fn add_analyst(supervisor: Supervisor, request: Request, new: NewAnalyst) -> Response {
  password = members.hash_password(new.password, database)
  database.write(request, supervisor, (state, tx) => {
    member = members.add_account(edit tx, new.name, password, database).to_member()
    members.set_role(edit tx, member.id, analyst_role, members.as_staff(supervisor), database)
    http.json_of(201, view(state, Member { ..member, role: analyst_role }))
  })
}

data NewSpecialties is Json { specialties: Specialties }

fn set_specialties(
  supervisor: Supervisor,
  request: Request,
  id: Str,
  new: NewSpecialties,
) -> Response {
  database.write(request, supervisor, (state, _) => {
    if not state.coders.has(id) { fail error.not_found() }
    check_specialties(state, new.specialties)
    state.coders.put(id, new.specialties)
    http.empty(204)
  })
}

fn check_specialties(state: State, specialties: Specialties) {
  for at, code in specialties {
    if not state.has_branch(code) {
      problem = error.bad_request("isn't a branch of the tree", code: "not_a_branch")
      fail error.with_field(problem, "specialties[{at}]")
    }
  }
}

data Access is Json { is_enabled: Bool }

// An account is disabled and never removed, so that each decision keeps its author.
fn set_access(supervisor: Supervisor, request: Request, id: Str, wanted: Access) -> Response {
  database.write(request, supervisor, (_, tx) => {
    if wanted.is_enabled {
      members.enable(edit tx, id, members.as_staff(supervisor), database)
    } else {
      members.disable(edit tx, id, members.as_staff(supervisor), database)
    }

    http.empty(204)
  })
}

data NewPassword is Json { password: Text }

// Without this, a coder who forgot their password would need a second account.
fn reset_password(supervisor: Supervisor, request: Request, id: Str, new: NewPassword) -> Response {
  password = members.hash_password(new.password, database)
  database.write(request, supervisor, (_, tx) => {
    members.set_password(edit tx, id, password, members.as_staff(supervisor), database)
    http.empty(204)
  })
}
