// What the scripts share: starting the built server, and calling it as its users do.
import exec
import json { Json }
import settings
import web

const password = "a long password"
pub const batch_size = 500

data Login is Json { name: Text, password: Text }
data NewCoder is Json { name: Text, password: Text, specialties: List<Text> }
data Session is Json { token: Text }
pub data Titles is Json { en: Text, fr: Text }
pub data Entry is Json { code: Text, parent: Text, title: Titles }
data Upload is Json { codes: List<Entry> }
data Choice is Json { code: Text }
pub data Policy is Json { quorum: Int }
pub data Answer is Json { id: Text, language: Text = "en", text: Text, duties: Text? = none }
data Batch is Json { answers: List<Answer> }
pub data Outcome is Json { branch: Text?, code: Text? }
pub data Result is Json { id: Text, phrase: Text, outcome: Outcome, origin: Text? }
data Page is Json { answers: List<Result>, next: Text? }
pub data Counts is Json { count: Int, own: Int }

// Starts the server, and waits until it says that it's ready.
pub fn start(folder: Str = "data") -> exec.Child {
  program = settings.program("PROGRAM") else panic("PROGRAM isn't set")
  options = exec.Start {
    env: [
      exec.Variable { name: "DATA", value: folder },
      exec.Variable { name: "SUPERVISOR_NAME", value: "sue" },
      exec.Variable { name: "SUPERVISOR_PASSWORD", value: password },
    ],
    output: :pipe,
    error: :inherit,
    overrides: exec.any_environment(),
  }

  :started(server) = exec.start(program, options) else panic("the server didn't start")
  if Exec.stream(server, :output)?.next() is none { panic("the server didn't start") }
  server
}

pub fn log_in(name: Str) -> web.Client {
  url = settings.url("URL") else panic("URL isn't set")
  var api = web.Client { site: web.site(url) }
  token = api.post_json<Session>("/login", json.encode(Login { name, password })).token
  api.auth = web.bearer_from_secret(copy token, url)
  api
}

pub fn upload(supervisor: web.Client, take codes: List<Entry>) {
  body = json.encode(Upload { codes })
  _ = supervisor.request("/tree", web.Request { method: "PUT", body: :json(body) })
}

// Adds two coders who may claim any task.
pub fn add_coders(supervisor: web.Client) -> List<web.Client> {
  ["ann", "bob"].map(name => {
    coder = NewCoder { name, password, specialties: ["root"] }
    _ = supervisor.post("/coders", :json(json.encode(coder)))
    log_in(name)
  })
}

// Submits `count` answers in full batches, and passes `answer` each number from 0.
pub fn submit(supervisor: web.Client, count: Int, answer: fn(Int) -> Answer) {
  for first in 0..count by batch_size {
    answers = List.filled_by(min(batch_size, count - first), i => answer(first + i))
    _ = supervisor.post("/answers", :json(json.encode(Batch { answers })))
  }
}

pub fn result_of(analyst: web.Client, answer: Str) -> Result {
  analyst.get_json<Result>("/answers/{answer}")
}

// Reads every page of answers.
pub fn all_results(analyst: web.Client) -> List<Result> {
  var results = List<Result>(), cursor = ""
  loop {
    page = analyst.get_json<Page>("/answers?limit=1000&from={cursor}")
    results += page.answers
    cursor = page.next else return results
  }
}

pub fn counts_at(analyst: web.Client, code: Str) -> Counts {
  analyst.get_json<Counts>("/counts/{code}")
}

pub fn split(supervisor: web.Client, title: Str) {
  _ = supervisor.request("/phrases/{title}/split", web.Request { method: "POST" })
}

pub fn decide(coder: web.Client, task: Str, code: Str) {
  _ = coder.request("/tasks/{task}/claim", web.Request { method: "PUT" })
  _ = coder.post("/tasks/{task}/decision", :json(json.encode(Choice { code })))
}

pub fn set_quorum(supervisor: web.Client, quorum: Int) {
  body = json.encode(Policy { quorum })
  _ = supervisor.request("/policy", web.Request { method: "PUT", body: :json(body) })
}
