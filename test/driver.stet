// What the scripts share: starting the built server, and calling it as its users do.
import exec
import json { Json }
import settings
import web

const password = "a long password"

data Login is Json { name: Text, password: Text }
data NewCoder is Json { name: Text, password: Text, specialties: List<Text> }
data Session is Json { token: Text }
pub data Titles is Json { en: Text, fr: Text }
pub data Entry is Json { code: Text, parent: Text, title: Titles }
data Upload is Json { codes: List<Entry> }
data Choice is Json { code: Text }
pub data Policy is Json { quorum: Int }

// Starts the server, and waits until it says that it's ready.
pub fn start(folder: Str = "data") -> exec.Child {
  program = settings.program("PROGRAM") else panic("PROGRAM isn't set")
  options = exec.Start {
    env: [
      exec.Variable { name: "DATA", value: folder },
      exec.Variable { name: "SUPERVISOR_NAME", value: "sue" },
      exec.Variable { name: "SUPERVISOR_PASSWORD", value: password },
    ],
    output: :pipe,
    error: :inherit,
    overrides: exec.any_environment(),
  }

  :started(server) = exec.start(program, options) else panic("the server didn't start")
  if Exec.stream(server, :output)?.next() is none { panic("the server didn't start") }
  server
}

pub fn log_in(name: Str) -> web.Client {
  url = settings.url("URL") else panic("URL isn't set")
  var api = web.Client { site: web.site(url) }
  token = api.post_json<Session>("/login", json.encode(Login { name, password })).token
  api.auth = web.bearer_from_secret(copy token, url)
  api
}

pub fn upload(supervisor: web.Client, take codes: List<Entry>) {
  body = json.encode(Upload { codes })
  _ = supervisor.request("/tree", web.Request { method: "PUT", body: :json(body) })
}

// Adds two coders who may claim any task.
pub fn add_coders(supervisor: web.Client) -> List<web.Client> {
  ["ann", "bob"].map(name => {
    coder = NewCoder { name, password, specialties: ["root"] }
    _ = supervisor.post("/coders", :json(json.encode(coder)))
    log_in(name)
  })
}

pub fn decide(coder: web.Client, task: Str, code: Str) {
  _ = coder.request("/tasks/{task}/claim", web.Request { method: "PUT" })
  _ = coder.post("/tasks/{task}/decision", :json(json.encode(Choice { code })))
}

pub fn set_quorum(supervisor: web.Client, quorum: Int) {
  body = json.encode(Policy { quorum })
  _ = supervisor.request("/policy", web.Request { method: "PUT", body: :json(body) })
}
