import server/scenarios { anonymous, Reply, start, TestClient }
import ./scenes { id_of, log_in, phrase_of, send, settle, Team, with_team }

// An empty name is the same as none.
fn start_as(name: Str, password: Str) {
  start(["SUPERVISOR_NAME={name}", "SUPERVISOR_PASSWORD={password}"])
}

fn try_log_in(name: Str) -> Reply {
  anonymous().post("/login", "name={name}&password={name}+password", :form)
}

// Returns each person's name and role, with a note if they're disabled.
fn roster(supervisor: TestClient) -> List<Text> {
  reply = supervisor.get("/people")
  List.filled_by(reply.int_at("people.size"), i => {
    note = if reply.json_at("people.{i}.is_enabled") == "true" { "" } else { " disabled" }
    "{reply.text_at("people.{i}.name")} {reply.text_at("people.{i}.role")}{note}"
  })
}

test "starting with another supervisor's name hands the service over" with scenarios {
  with_team(team => {
    Team { sue, ann, bob, .. } = team
    phrase = settle(sue, (ann, bob), "baker", "63202")
    expect sue.post("/phrases/{phrase}/objection", `{"code":"63200"}`).status() == 200
    objector = id_of(sue)
    coders: List<Text> = ["ann coder", "bob coder", "cyd coder", "dee coder"]

    start_as("sam", "sam password")
    sam = log_in("sam")
    for name in ["sam", "", "ann"] {
      start_as(name, "sam password")
      expect sue.get("/answers").status() == 401 and try_log_in("sue").status() == 403
      expect roster(sam) == ["sue supervisor disabled"] + coders + ["sam supervisor"]
      expect ann.get("/tasks").status() == 200
    }

    expect sam.get("/phrases/{phrase}").text_at("rounds.0.objection.by") == objector

    start_as("sue", "another password")
    expect roster(log_in("sue")) == ["sue supervisor"] + coders + ["sam supervisor disabled"]
    expect sue.get("/answers").status() == 401 and sam.get("/answers").status() == 401
  })
}
