import json
import server/scenarios { anonymous, Reply, set_disk_fault, start, TestClient }
import ./scenes {
  id_of, log_in, new_analyst, new_coder, object_to, settle, Team, with_team, with_tree,
}

// An empty name is the same as none.
fn start_as(name: Str, password: Str) {
  start(["SUPERVISOR_NAME={name}", "SUPERVISOR_PASSWORD={password}"])
}

fn try_log_in(name: Str) -> Reply {
  login = json.object().put("name", name).put("password", "{name} password")
  anonymous().post("/login", login.finish())
}

// Returns each person's name and role, with a note if they're disabled.
fn roster(supervisor: TestClient) -> List<Text> {
  reply = supervisor.get("/people")
  List.filled_by(reply.int_at("people.size"), i => {
    note = if reply.json_at("people.{i}.is_enabled") == "true" { "" } else { " disabled" }
    "{reply.text_at("people.{i}.name")} {reply.text_at("people.{i}.role")}{note}"
  })
}

test "starting with another supervisor's name hands the service over" with scenarios {
  with_team(team => {
    Team { sue, ann, bob, .. } = team
    phrase = settle(sue, (ann, bob), "baker", "63202")
    expect object_to(sue, phrase, "63200").status() == 200
    objector = id_of(sue)
    coders: List<Text> = ["ann coder", "bob coder", "cyd coder"]

    start_as("sam", "sam password")
    sam = log_in("sam")
    for name in ["sam", "", "ann"] {
      start_as(name, "sam password")
      expect sue.get("/answers").status() == 401 and try_log_in("sue").status() == 403
      expect roster(sam) == ["sue supervisor disabled"] + coders + ["sam supervisor"]
      expect ann.get("/tasks").status() == 200
    }

    expect sam.get("/phrases/{phrase}").text_at("rounds.0.objection.by") == objector

    start_as("sue", "another password")
    expect roster(log_in("sue")) == ["sue supervisor"] + coders + ["sam supervisor disabled"]
    expect sue.get("/answers").status() == 401 and sam.get("/answers").status() == 401
  })
}

test "the supervisor's name ignores case and outer spaces, as a login does" with scenarios {
  with_tree(_ => {
    expect anonymous().post("/login", `{"name":" SUE ","password":"sue password"}`).status() == 200
  })
}

// What an operator may set SUPERVISOR_NAME to, and the supervisor whom that names, if any.
table Name   | text: Str       | supervisor: Str? {
  sue        | "sue"           | "sue"
  sam        | "sam"           | "sam"
  other_case | "SUE"           | "sue"
  padded     | " sue "         | "sue"
  address    | "pat@agency.ca" | "pat@agency.ca"
  unset      | ""              | none
  coder      | "ann"           | none
  analyst    | "ada"           | none
  not_a_name | "sam/sue"       | none
}

type Password = usual | too_short | missing
data Start { name: Name, password: Password }
type Starts = List<Start> where it.size <= 6

test "after any starts, the last supervisor who was named is the only one with access" (
  starts: Starts,
) with scenarios {
  set_time_limit(5m)
  with_tree(sue => {
    (ann, ada) = (new_coder(sue, "ann"), new_analyst(sue, "ada"))
    var known: List<Text> = ["sue"], current = "sue", token = copy sue, ended = List<TestClient>()
    for step in starts {
      start_as(step.name.text, match step.password {
        :usual => "{step.name.text} password"
        :too_short => "x"
        :missing => ""
      })

      if step.name.supervisor is some(named)
          and named != current
          and (known.has(named) or step.password is :usual) {
        known.push_unique(named)
        current = named
        ended.push(replace(edit token, log_in(named)))
      }

      supervisors =
        known.map(name => "{name} supervisor{if name == current { "" } else { " disabled" }}")
      expect roster(token).sorted() == (supervisors + ["ada analyst", "ann coder"]).sorted()
      expect known.all(name => try_log_in(name).status() == if name == current { 200 } else { 403 })
      expect ended.all(client => client.get("/me").status() == 401)
      expect [ann, ada].all(client => client.get("/me").status() == 200)
    }
  })
}

test "whatever fails during a handover, the service starts with exactly one supervisor"
    with scenarios {
  with_tree(sue => {
    simulate(() => start_as("sam", "sam password"))
    if sue.get("/me").status() == 200 {
      expect roster(sue) == ["sue supervisor"]  // Sam couldn't be added.
    } else {
      expect roster(log_in("sam")) == ["sue supervisor disabled", "sam supervisor"]
    }
  })
}

test "a start that changes nobody's access needs no room on the disk" with scenarios {
  with_tree(sue => {
    set_disk_fault(:full)
    start([])
    expect sue.get("/me").status() == 200
  })
}
