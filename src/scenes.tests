// Helpers for the tests that run the real server on a simulated network, disk and clock.
import codec
import json { Json }
import server/scenarios { Reply, TestClient, anonymous, as_user }
import ./main

pub fn with_server(scene: fn()) {
  supervisor = ["SUPERVISOR_NAME=sue", "SUPERVISOR_PASSWORD=sue password"]
  scenarios.run(main.main, settings: supervisor, scene)
}

pub fn log_in(name: Str) -> TestClient {
  as_user(name)
    .with_login(anonymous().post("/login", "name={name}&password={name}+password", :form))
}

// Its occupations have three digits, and each level adds one.
pub const small_tree: List<Text> = ["6", "63", "631", "632", "65", "651", "7", "73", "731", "732"]

// A part of the agency's real tree.
pub const agency_tree: List<Text> = [
  "3", "313", "31301",      // nurses
  "331", "33102",           // nurse aides
  "6", "600", "60020",      // store managers
  "60030",                  // restaurant managers
  "632", "63200", "63202",  // cooks and bakers
  "641", "64100",           // salespeople
  "652", "65201",           // kitchen helpers
  "9", "99999",             // what can't be coded
]

// Each code goes under the longest of the others that it begins with.
pub fn upload(supervisor: TestClient, codes: [Text], no_evidence: [Text] = []) -> Reply {
  entries = codes.map(code => {
    above = codes.filter(other => other != code and code.starts_with(other))
    parent = above.max_by(other => other.size) else "root"
    title = json.object().put("en", "Job {code}").put("fr", "Emploi {code}")
    fields = json.object().put("code", code).put("parent", parent).object("title", title)
    if no_evidence.has(code) { fields.put("is_evidence", false).finish() } else { fields.finish() }
  })

  supervisor.put("/tree", "\{\"codes\":[{entries.join(",")}]}")
}

// Runs a scene on a server that has a tree, and passes it the supervisor.
pub fn with_tree(codes: [Text] = small_tree, scene: fn(TestClient)) {
  with_server(() => {
    supervisor = log_in("sue")
    expect upload(supervisor, codes).status() == 200
    scene(supervisor)
  })
}

pub data Team { sue: TestClient, ann: TestClient, bob: TestClient, cyd: TestClient }

// Runs a scene on the agency's tree, with the supervisor and three coders who may claim any task.
pub fn with_team(scene: fn(Team)) {
  with_tree(agency_tree, sue => {
    (ann, bob) = ann_and_bob(sue)
    scene(Team { sue, ann, bob, cyd: new_coder(sue, "cyd") })
  })
}

pub fn new_coder(supervisor: TestClient, name: Str, specialties: [Text] = ["root"]) -> TestClient {
  body = json.object()
    .put("name", name)
    .put("password", "{name} password")
    .put("specialties", specialties)
    .finish()
  expect supervisor.post("/coders", body).status() == 201
  log_in(name)
}

pub fn new_analyst(supervisor: TestClient, name: Str) -> TestClient {
  body = json.object().put("name", name).put("password", "{name} password").finish()
  expect supervisor.post("/analysts", body).status() == 201
  log_in(name)
}

pub fn id_of(person: TestClient) -> Text { person.get("/me").text_at("id") }

pub data Written is Json { id: Text, language: Text = "en", text: Text, duties: Text? = none }
data Batch is Json { answers: List<Written> }

pub fn post_batch(supervisor: TestClient, answers: [Written]) -> Reply {
  supervisor.post("/answers", json.encode(Batch { answers }))
}

// Submits answers, each of which is an id and a text.
pub fn send(supervisor: TestClient, answers: [(Text, Text)], language: Str = "en") {
  batch = answers.map(((id, text)) => Written { id, language, text })
  expect post_batch(supervisor, batch).status() == 200
}

// Submits answers, each of which is an id, a text and duties.
pub fn send_duties(supervisor: TestClient, answers: [(Text, Text, Text)], language: Str = "en") {
  batch = answers.map(((id, text, duties)) => Written { id, language, text, duties })
  expect post_batch(supervisor, batch).status() == 200
}

pub fn phrase_of(analyst: TestClient, answer: Str) -> Text {
  analyst.get("/answers/{answer}").text_at("phrase")
}

// Returns an answer's status and its code or branch, as in "coded 632" or "disputed 63".
pub fn where_is(analyst: TestClient, answer: Str) -> Text {
  reply = analyst.get("/answers/{answer}")
  status = reply.text_at("outcome.status")
  "{status} {reply.text_at(if status == "coded" { "outcome.code" } else { "outcome.branch" })}"
}

pub fn root_count(analyst: TestClient) -> Int { analyst.get("/counts/root").int_at("count") }

pub fn task_texts(coder: TestClient) -> List<Text> {
  reply = coder.get("/tasks")
  List.filled_by(reply.int_at("tasks.size"), i => reply.text_at("tasks.{i}.text"))
}

// Claims a phrase's task and decides on it.
pub fn choose(coder: TestClient, phrase: Str, code: Str) {
  expect coder.put("/tasks/{phrase}/claim", "").status() == 200
  expect post_decision(coder, phrase, code).status() == 200
}

pub fn post_decision(coder: TestClient, phrase: Str, code: Str) -> Reply {
  coder.post("/tasks/{phrase}/decision", json.object().put("code", code).finish())
}

pub fn object_to(person: TestClient, phrase: Str, code: Str) -> Reply {
  person.post("/phrases/{phrase}/objection", json.object().put("code", code).finish())
}

// Adds two coders who may claim any task.
pub fn ann_and_bob(supervisor: TestClient) -> (TestClient, TestClient) {
  (new_coder(supervisor, "ann"), new_coder(supervisor, "bob"))
}

// Submits an answer that both coders then give this code, and returns its phrase.
pub fn settle(
  supervisor: TestClient,
  coders: (TestClient, TestClient),
  text: Str,
  code: Str,
  language: Str = "en",
) -> ignorable Text {
  answer = "{language}-{codec.hex(text)}"
  send(supervisor, [(answer, text)], language)
  phrase = phrase_of(supervisor, answer)
  choose(coders.0, phrase, code)
  choose(coders.1, phrase, code)
  phrase
}

pub fn set_quorum(supervisor: TestClient, quorum: Int) {
  expect supervisor.put("/policy", json.object().put("quorum", quorum).finish()).status() == 200
}

// Returns the quorum that each round of an answer's phrase shows.
pub fn quorums_of(analyst: TestClient, answer: Str) -> List<Int> {
  reply = analyst.get("/phrases/{phrase_of(analyst, answer)}")
  List.filled_by(reply.int_at("rounds.size"), i => reply.int_at("rounds.{i}.quorum"))
}

pub fn split_title(supervisor: TestClient, title: Str) -> ignorable Reply {
  reply = supervisor.post("/phrases/{title}/split", "")
  expect reply.status() == 200
  reply
}
