// Runs generated steps on the server and on a plain model, and compares the two after each one.
// The model calls none of the service's code. In the test tree a code begins with its ancestors'
// codes, so here a branch is just a prefix, and the root is "".
import json
import server/scenarios { TestClient, kill, start, wait }
import ./scenes { codes, new_coder, phrase_of, send, task_texts, where_is, with_tree }

table Title   | text: Str {
  baker       | "baker"
  cook        | "cook"
  night_baker | "night baker"
  both        | "cook night baker"
}

table Job | code: Str {
  baker   | "632"
  cook    | "631"
  cashier | "651"
  trucker | "731"
}

table Person | specialty: Str {
  ann        | ""
  bo         | ""
  cy         | ""
  di         | "6"
  eve        | "63"
}

type Step =
  | submit(Title)
  | decide(Person, Title, Job)
  | everyone_decides(Title, Job)
  | object(Title, Job)
  | crash

type Steps = List<Step> where it.size <= 20

data Entry {
  answers: List<(Text, Bool)> = [],  // each id, and whether it came after the phrase was coded
  votes: List<(Person, Text)> = [],
  reopened_at: Text? = none,
  parted_at: Set<Text> = Set(),
}

fn Entry.code(self) -> Text? {
  Job.all.map(job => "{job.code}").first_where(code => {
    agreeing = @votes.count(vote => vote.1 == code)
    agreeing >= 2 and 2 * agreeing > @votes.size
  })
}

fn Entry.is_split(self) -> Bool { Set.of(@votes.map(vote => vote.1)).size > 1 }

fn common_prefix(texts: [Text]) -> Text {
  var prefix = copy texts[0]
  while not texts.all(text => text.starts_with(prefix)) { _ = prefix.pop() }
  prefix
}

fn named(branch: Str) -> Text {
  if branch.is_empty() { "root" } else { branch }
}

data Model { entries: Map<Title, Entry> = Map(), submitted: Int = 0 }

fn Model.status(self, title: Title) -> (Text, Text) {
  entry = @entries[title]
  if entry.code() is some(code) { return ("coded", code) }
  if entry.is_split() {
    return ("disputed", common_prefix(entry.votes.map(vote => vote.1)))
  }

  if entry.reopened_at is some(branch) { return ("disputed", branch) }

  var branches = List<Text>()
  for other, settled in @entries {
    if title.text.contains(other.text) and settled.code() is some(code) { branches.push(code[..2]) }
  }

  ("waiting", if branches.is_empty() { "" } else { common_prefix(branches) })
}

fn Model.may_claim(self, person: Person, title: Title) -> Bool {
  (status, branch) = @status(title)
  status != "coded"
    and branch.starts_with(person.specialty)
    and @entries[title].votes.all(vote => vote.0 != person)
}

fn Model.note_dispute(edit self, title: Title) {
  (status, branch) = @status(title)
  if status == "disputed" { @entries[title].parted_at.add(named(branch)) }
}

fn Model.unresolved(self, is_counted: fn(Str) -> Bool) -> Int {
  @entries.keys().sum(title => {
    (status, branch) = @status(title)
    if status != "coded" and is_counted(branch) { @entries[title].answers.size } else { 0 }
  })
}

data World { sue: TestClient, coders: List<TestClient>, model: Model = Model {} }

fn World.submit(edit self, title: Title) {
  id = "{@model.submitted}"
  @model.submitted += 1
  send(@sue, [(id, title.text)])
  edit entry = @model.entries.get_or_insert(title, Entry {})
  entry.answers.push((id, entry.code() is not none))
}

// Submits an answer first if the title has none.
fn World.phrase(edit self, title: Title) -> Text {
  if not @model.entries.has(title) { @submit(title) }
  phrase_of(@sue, @model.entries[title].answers[0].0)
}

fn body_for(job: Job) -> Text { json.object().put("code", job.code).finish() }

fn World.decide(edit self, person: Person, title: Title, job: Job) {
  task = "/tasks/{@phrase(title)}"
  (coder, may) = (@coders[Int(person)], @model.may_claim(person, title))
  expect (coder.put("{task}/claim", "").status() == 200) == may
  expect coder.post("{task}/decision", body_for(job)).status() == if may { 200 } else { 409 }
  if may {
    @model.entries[title].votes.push((person, job.code))
    @model.note_dispute(title)
  }
}

fn World.object(edit self, title: Title, job: Job) {
  path = "/phrases/{@phrase(title)}/objection"
  edit entry = @model.entries[title]
  choices: List<Text> = if entry.code() is some(code) {
    [code]
  } else {
    entry.votes.map(vote => vote.1)
  }

  may = if entry.code() is some(code) { code != job.code } else { entry.is_split() }
  expect @sue.post(path, body_for(job)).status() == if may { 200 } else { 409 }
  if may {
    entry.reopened_at = common_prefix(choices + ["{job.code}"])
    entry.votes.clear()
    for edit answer in entry.answers { answer.1 = false }
    @model.note_dispute(title)
  }
}

fn World.compare_answers(self) {
  for title, entry in @model.entries {
    (status, place) = @model.status(title)
    for (id, came_later) in entry.answers {
      expect where_is(@sue, id) == "{status} {named(place)}"
      if status != "coded" { continue }
      expect @sue.get("/answers/{id}").text_at("origin")
        == if came_later {
          "automatic"
        } else if entry.is_split() {
          "majority"
        } else {
          "agreement"
        }
    }
  }
}

fn World.compare_tasks(self) {
  for person in Person.all {
    titles = @model.entries.keys().filter(title => @model.may_claim(person, title))
    in_order = titles.sorted_by(title => -@model.entries[title].answers.size)
    expect task_texts(@coders[Int(person)]) == in_order.map(title => "{title.text}")
  }
}

fn World.compare_reports(self) {
  for branch in codes.filter(code => code.size < 3) + [""] {
    reply = @sue.get("/counts/{named(branch)}")
    expect reply.int_at("count") == @model.unresolved(at => at.starts_with(branch))
    expect reply.int_at("own") == @model.unresolved(at => at == branch)
    for i in 0..reply.int_at("children.size") {
      child = reply.text_at("children.{i}.code")
      expect reply.int_at("children.{i}.count") == @model.unresolved(at => at.starts_with(child))
    }
  }

  var expected = Map<Text, Int>(), ranked = Map<Text, Int>()
  for _, entry in @model.entries {
    for branch in entry.parted_at { expected.increment(branch) }
  }

  reply = @sue.get("/confusion")
  for i in 0..reply.int_at("branches.size") {
    ranked[reply.text_at("branches.{i}.code")] = reply.int_at("branches.{i}.phrases")
  }

  expect ranked == expected and ranked.values().reversed().is_sorted()
}

test "the server agrees with a plain model" (steps: Steps) with scenarios {
  set_time_limit(5m)
  with_tree(sue => {
    coders = Person.all.map(person => new_coder(sue, person.name, [named(person.specialty)]))
    var world = World { sue, coders }
    for step in steps {
      match step {
        :submit(title) => world.submit(title)
        :decide(person, title, job) => world.decide(person, title, job)
        :everyone_decides(title, job) => for person in Person.all {
          world.decide(person, title, job)
        }
        :object(title, job) => world.object(title, job)
        :crash => {
          kill()
          start([])
        }
      }

      wait(2s)  // for waiting phrases to be matched again
      world.compare_answers()
      world.compare_tasks()
      world.compare_reports()
    }
  })
}
