// Runs generated steps on the server and on a plain model, and compares the two after each one.
// The model calls none of the service's code. In the test tree a code begins with its ancestors'
// codes, so here a branch is just a prefix, and the root is "".
import json
import server/scenarios { Reply, TestClient, kill, start, wait }
import ./scenes {
  id_of, new_coder, object_to, phrase_of, post_decision, send_duties, set_quorum, small_tree,
  upload, where_is, with_tree,
}

// "Cook" is said in both languages, and is a different phrase in each. A row with duties is a
// phrase of its own only once its title is split.
table Title              | text: Str           | language: Str | duties: Str {
  baker                  | "baker"             | "en"          | ""
  cook                   | "cook"              | "en"          | ""
  night_baker            | "night baker"       | "en"          | ""
  both                   | "cook night baker"  | "en"          | ""
  cook_night             | "cook night"        | "en"          | ""
  baker_twice            | "baker night baker" | "en"          | ""
  cook_fr                | "cook"              | "fr"          | ""
  night_cook_fr          | "cook de nuit"      | "fr"          | ""
  baker_cooks            | "baker"             | "en"          | "cook"
  baker_cooks_pies       | "baker"             | "en"          | "cook pies"
  baker_cooks_pies_daily | "baker"             | "en"          | "cook pies daily"
  night_baker_cooks_pies | "night baker"       | "en"          | "cook pies"
  cook_fr_pies           | "cook"              | "fr"          | "pies"
}

fn Title.without_duties(self) -> Title {
  Title.all.first_where(row => (row.text, row.language, row.duties) == (@text, @language, ""))
    else panic("each title has a row with no duties")
}

// The last three are at other depths, and are only in some editions of the tree.
table Job     | code: Str {
  baker       | "632"
  cook        | "631"
  cashier     | "651"
  trucker     | "731"
  soldier     | "8"
  butcher     | "64"
  pastry_chef | "6331"
}

type Edition = first | uneven | grown | split_baker

fn Edition.codes(self) -> List<Text> {
  match self {
    :first => small_tree
    :uneven => small_tree + ["64", "8"]
    :grown => small_tree + ["64", "8", "633", "6331"]
    :split_baker => small_tree + ["64", "8", "6321"]
  }
}

type Field = everything | services | kitchens | tills_and_trucks | pastry | nothing

fn Field.branches(self) -> List<Text> {
  match self {
    :everything => [""]
    :services => ["6"]
    :kitchens => ["63"]
    :tills_and_trucks => ["65", "7"]
    :pastry => ["633"]
    :nothing => []
  }
}

table Person | first_field: Field {
  ann        | :everything
  bob        | :everything
  cyd        | :everything
  dee        | :services
  eve        | :kitchens
}

type SmallQuorum = Int where 2 <= it <= 4

type Step =
  | submit(Title)
  | hold(Person, Title)
  | release(Person, Title)
  | decide(Person, Title, Job)  // claims the task first
  | decide_without_claiming(Person, Title, Job)
  | holder_decides(Title, Job)
  | everyone_decides(Title, Job)
  | object(Title, Job)
  | split(Title)
  | set_quorum(SmallQuorum)
  | reassign(Person, Field)
  | revise(Edition)
  | flip_mark(Job)  // sets or clears its mark of no evidence
  | twenty_minutes_pass
  | crash

type Steps = List<Step> where it.size <= 30

// `came_later` says whether it came after its phrase was coded.
data Sent { id: Text, written: Title, came_later: Bool = false }

data Entry {
  id: Text,
  quorum: Int,
  earlier_quorums: List<Int> = [],  // of the rounds that were set aside
  answers: List<Sent> = [],
  votes: List<(Person, Text)> = [],
  reopened_at: Text? = none,
  parted_at: Set<Text> = Set(),
  holder: Person? = none,
  minutes_held: Int = 0,
}

fn Entry.code(self) -> Text? {
  Job.all.map(job => "{job.code}").first_where(code => {
    agreeing = @votes.count(vote => vote.1 == code)
    agreeing >= @quorum and 2 * agreeing > @votes.size
  })
}

fn Entry.has_dissent(self) -> Bool { Set.of(@votes.map(vote => vote.1)).size > 1 }

fn Entry.has_vote_by(self, person: Person) -> Bool { @votes.any(vote => vote.0 == person) }

fn common_prefix(texts: [Text]) -> Text {
  var prefix = copy texts[0]
  while not texts.all(text => text.starts_with(prefix)) { _ = prefix.pop() }
  prefix
}

fn named(branch: Str) -> Text {
  if branch.is_empty() { "root" } else { branch }
}

fn is_branch(tree: [Text], code: Str) -> Bool {
  tree.any(other => other != code and other.starts_with(code))
}

fn is_occupation(tree: [Text], code: Str) -> Bool { tree.has(code) and not is_branch(tree, code) }

data Model {
  entries: Map<Title, Entry> = Map(),
  split: Set<Title> = Set(),
  submitted: Int = 0,
  quorum: Int = 2,
  tree: List<Text>,
  no_evidence: List<Text> = [],
  fields: List<Field>,  // by person
}

// Returns the phrase that an answer belongs to.
fn Model.home(self, written: Title) -> Title {
  if @split.has(written.without_duties()) { written } else { written.without_duties() }
}

fn Model.status(self, title: Title) -> (Text, Text) {
  entry = @entries[title]
  if entry.code() is some(code) { return ("coded", code) }
  if entry.has_dissent() {
    return ("disputed", common_prefix(entry.votes.map(vote => vote.1)))
  }

  if entry.reopened_at is some(branch) { return ("disputed", branch) }

  var titles = List<(Text, Text)>(), parts = List<(Text, Text)>()
  for other, settled in @entries {
    code = settled.code() else continue
    if @no_evidence.has(code) or @split.has(other) or other.language != title.language { continue }
    if other.duties.is_empty() {
      titles.push((other.text, code))
    } else if other.text == title.text {
      parts.push((other.duties, code))
    }
  }

  evidence = uncovered_codes(title.text, titles) + uncovered_codes(title.duties, parts)
  branches = evidence.map(code => copy code[..code.size - 1])
  ("waiting", if branches.is_empty() { "" } else { common_prefix(branches) })
}

// `positions` are those of the words that a settled phrase matches.
data Occurrence { code: Text, positions: Set<Int> }

// Returns a code for each place where a settled wording is in `text`, and no longer one covers it.
pub fn uncovered_codes(text: Str, settled: [(Text, Text)]) -> List<Text> {
  words = text.words().list()
  var found = List<Occurrence>()
  for (wording, code) in settled {
    for first in 0..words.size {
      var positions = Set<Int>()
      for last in first..words.size {
        positions.add(last)
        if words[first..=last].join(" ") == wording { found.push(Occurrence { code, positions }) }
      }
    }
  }

  found
    .filter(one => {
      not found.any(other => {
        other.positions.size > one.positions.size and other.positions.has_all(one.positions)
      })
    })
    .map(one => one.code)
}

// Returns the error that a claim gets, or "ok".
fn Model.answer_to_claim(self, person: Person, title: Title) -> Text {
  (status, branch) = @status(title)
  entry = @entries[title]
  if status == "coded" { return "already_coded" }
  if not @fields[Int(person)].branches().any(specialty => branch.starts_with(specialty)) {
    return "outside_specialty"
  }

  if entry.has_vote_by(person) { return "already_decided" }
  if entry.holder is some(holder) and holder != person { "held_by_another" } else { "ok" }
}

fn Model.note_dispute(edit self, title: Title) {
  (status, branch) = @status(title)
  if status == "disputed" { @entries[title].parted_at.add(named(branch)) }
}

fn Model.unresolved(self, is_counted: fn(Str) -> Bool) -> Int {
  @entries.keys().sum(title => {
    (status, branch) = @status(title)
    if status != "coded" and is_counted(branch) { @entries[title].answers.size } else { 0 }
  })
}

data World { sue: TestClient, coders: List<TestClient>, model: Model }

// Returns a refusal's status and error, or just the status of a success.
fn ending(reply: Reply) -> Text {
  if reply.status() < 300 { return "{reply.status()}" }
  "{reply.status()} {reply.text_at("error")}"
}

fn World.file(edit self, id: Str, written: Title) {
  fresh = Entry { id: phrase_of(@sue, id), quorum: @model.quorum }
  edit entry = @model.entries.get_or_insert(@model.home(written), fresh)
  entry.answers.push(Sent { id, written, came_later: entry.code() is not none })
}

fn World.submit(edit self, written: Title) {
  id = @model.submitted.zero_pad(3)
  @model.submitted += 1
  send_duties(@sue, [(id, written.text, written.duties)], written.language)
  @file(id, written)
}

// Returns the phrase for what's written, and submits an answer first if there's no such phrase.
fn World.find(edit self, written: Title) -> Title {
  if not @model.entries.has(@model.home(written)) { @submit(written) }
  @model.home(written)
}

fn World.phrase(self, title: Title) -> Text { @model.entries[title].id }

fn World.split(edit self, title: Title) {
  reply = @sue.post("/phrases/{@phrase(title)}/split", "")
  expect ending(reply) == if title.duties.is_empty() { "200" } else { "409 is_part" }
  if not title.duties.is_empty() or not @model.split.add(title) { return }

  leaving = @model.entries[title].answers.filter(sent => sent.written != title)
  @model.entries[title].answers.retain(sent => sent.written == title)
  for sent in leaving { @file(sent.id, sent.written) }
}

fn World.hold(edit self, person: Person, title: Title) {
  path = "/tasks/{@phrase(title)}/claim"
  reply = @coders[Int(person)].put(path, "")
  answer = @model.answer_to_claim(person, title)
  if answer != "ok" {
    expect ending(reply) == "{if answer == "outside_specialty" { 403 } else { 409 }} {answer}"
    return
  }

  expect reply.text_at("question.code") == named(@model.status(title).1)
  @model.entries[title].holder = person
  @model.entries[title].minutes_held = 0
}

fn World.release(edit self, person: Person, title: Title) {
  path = "/tasks/{@phrase(title)}/claim"
  edit entry = @model.entries[title]
  may = entry.holder == person
  expect ending(@coders[Int(person)].delete(path)) == if may { "204" } else { "409 not_held" }
  if may { entry.holder = none }
}

fn World.send_decision(edit self, person: Person, title: Title, job: Job) {
  reply = post_decision(@coders[Int(person)], @phrase(title), job.code)
  edit entry = @model.entries[title]
  expected = if not is_occupation(@model.tree, job.code) {
    "400 not_an_occupation"
  } else if entry.has_vote_by(person) {
    "409 already_decided"
  } else if entry.holder != person {
    "409 not_held"
  } else {
    "200"
  }

  expect ending(reply) == expected
  if expected == "200" {
    entry.votes.push((person, job.code))
    entry.holder = none
    @model.note_dispute(title)
  }
}

fn World.decide(edit self, person: Person, title: Title, job: Job) {
  @hold(person, title)
  @send_decision(person, title, job)
}

fn World.object(edit self, title: Title, job: Job) {
  reply = object_to(@sue, @phrase(title), job.code)
  edit entry = @model.entries[title]
  choices: List<Text> = if entry.code() is some(code) {
    [code]
  } else {
    entry.votes.map(vote => vote.1)
  }

  expected = if not is_occupation(@model.tree, job.code) {
    "400 not_an_occupation"
  } else if entry.code() is some(code) {
    if code == job.code { "409 same_code" } else { "200" }
  } else {
    if entry.has_dissent() { "200" } else { "409 still_open" }
  }

  expect ending(reply) == expected
  if expected == "200" {
    entry.reopened_at = common_prefix(choices + ["{job.code}"])
    entry.earlier_quorums.push(entry.quorum)
    entry.quorum = @model.quorum
    entry.votes.clear()
    for edit answer in entry.answers { answer.came_later = false }
    @model.note_dispute(title)
  }
}

fn World.change_quorum(edit self, quorum: Int) {
  set_quorum(@sue, quorum)
  @model.quorum = quorum
  for title in @model.entries.keys() {
    edit entry = @model.entries[title]
    if entry.code() is not none { continue }
    entry.quorum = quorum
    if entry.code() is not none { entry.holder = none }
  }
}

fn World.reassign(edit self, person: Person, field: Field) {
  path = "/people/{id_of(@coders[Int(person)])}/specialties"
  body = json.object().put("specialties", field.branches().map(code => named(code))).finish()
  may = field.branches().all(code => is_branch(@model.tree, code))
  expect ending(@sue.put(path, body)) == if may { "204" } else { "400 not_a_branch" }
  if may { @model.fields[Int(person)] = field }
}

fn World.revise(edit self, tree: [Text], no_evidence: [Text]) {
  status = upload(@sue, tree, no_evidence).status()
  if no_evidence.any(code => is_branch(tree, code)) {
    expect status == 400
    return
  }

  keeps_specialties =
    @model.fields.all(field => field.branches().all(code => is_branch(tree, code)))
  keeps_codes = @model.tree.all(
    code => tree.has(code) and is_branch(tree, code) == is_branch(@model.tree, code)
  )
  may = keeps_specialties and (keeps_codes or @model.submitted == 0)
  expect status == if may { 200 } else { 409 }
  if may {
    @model.tree = tree
    @model.no_evidence = no_evidence
  }
}

fn World.flip_mark(edit self, job: Job) {
  others = @model.no_evidence.filter(code => code != job.code)
  @revise(
    @model.tree,
    if @model.no_evidence.has(job.code) { others } else { others + ["{job.code}"] },
  )
}

fn World.run(edit self, step: Step) {
  match step {
    :submit(title) => @submit(title)
    :hold(person, title) => @hold(person, @find(title))
    :release(person, title) => @release(person, @find(title))
    :decide(person, title, job) => @decide(person, @find(title), job)
    :decide_without_claiming(person, title, job) => @send_decision(person, @find(title), job)
    :holder_decides(written, job) => {
      title = @model.home(written)
      if @model.entries.get(title)?.holder is some(holder) { @send_decision(holder, title, job) }
    }
    :everyone_decides(title, job) => for person in Person.all { @decide(person, @find(title), job) }
    :object(title, job) => @object(@find(title), job)
    :split(title) => @split(@find(title))
    :set_quorum(quorum) => @change_quorum(quorum)
    :reassign(person, field) => @reassign(person, field)
    :revise(edition) => @revise(edition.codes(), @model.no_evidence)
    :flip_mark(job) => @flip_mark(job)

    // All of the other steps together take less than ten minutes, so the model doesn't time them.
    :twenty_minutes_pass => {
      wait(20m)
      for title in @model.entries.keys() {
        edit entry = @model.entries[title]
        entry.minutes_held += 20
        if entry.minutes_held >= 30 { entry.holder = none }
      }
    }
    :crash => {
      kill()
      start([])
    }
  }
}

fn World.compare_answers(self) {
  for title, entry in @model.entries {
    (status, place) = @model.status(title)
    shown = @sue.get("/phrases/{entry.id}")
    quorums = List.filled_by(shown.int_at("rounds.size"), i => shown.int_at("rounds.{i}.quorum"))
    expect quorums == entry.earlier_quorums + [entry.quorum]
    expect shown.int_at("rounds.{quorums.size - 1}.decisions.size") == entry.votes.size
    expect shown.int_at("answers") == entry.answers.size
    expect shown.text_at("outcome.status") == status
    expect shown.json_at("is_split") == "{@model.split.has(title)}"
    for Sent { id, came_later, .. } in entry.answers {
      expect phrase_of(@sue, id) == entry.id
      expect where_is(@sue, id) == "{status} {named(place)}"
      if status != "coded" { continue }
      reply = @sue.get("/answers/{id}")
      expect reply.int_at("outcome.agreeing") == entry.votes.count(vote => vote.1 == place)
      expect reply.int_at("outcome.decisions") == entry.votes.size
      expect reply.text_at("origin")
        == if came_later {
          "automatic"
        } else if entry.has_dissent() {
          "majority"
        } else {
          "agreement"
        }
    }
  }
}

fn World.compare_tasks(self) {
  for person in Person.all {
    titles = @model.entries.keys().filter(title => {
      @model.answer_to_claim(person, title) == "ok" and not @model.entries[title].answers.is_empty()
    })

    expected = titles.sorted_by(title => -@model.entries[title].answers.size).map(title => {
      "{title.language} {title.text} / {title.duties} at {named(@model.status(title).1)}"
    })

    reply = @coders[Int(person)].get("/tasks")
    listed = List.filled_by(reply.int_at("tasks.size"), i => {
      fields = ["language", "text", "branch"].map(name => reply.text_at("tasks.{i}.{name}"))
      has_duties = reply.json_at("tasks.{i}").contains("duties")
      duties = if has_duties { reply.text_at("tasks.{i}.duties") } else { "" }
      "{fields[0]} {fields[1]} / {duties} at {fields[2]}"
    })

    expect listed == expected
  }
}

fn World.compare_duties(self) {
  sent = @model.entries.values().flat_map(entry => entry.answers.map(answer => answer.written))
  for title in @model.entries.keys().filter(title => title.duties.is_empty()) {
    rows = Title.all.filter(row => row != title and row.without_duties() == title and sent.has(row))
    expected = rows
      .map(row => (-sent.count(each => each == row), "{row.duties}", row))
      .sorted_by(line => (line.0, line.1[..]))
    reply = @sue.get("/phrases/{@phrase(title)}/duties")
    expect reply.int_at("wordings") == rows.size and reply.int_at("duties.size") == rows.size
    for i, (fewer, duties, row) in expected {
      line = json.object().put("wording", duties).put("answers", -fewer)
      expect reply.json_at("duties.{i}")
        == if @model.split.has(title) {
          line.put("phrase", @phrase(row)).finish()
        } else {
          line.finish()
        }
    }
  }
}

fn World.compare_reports(self) {
  for branch in @model.tree.filter(code => is_branch(@model.tree, code)) + [""] {
    reply = @sue.get("/counts/{named(branch)}")
    expect reply.int_at("count") == @model.unresolved(at => at.starts_with(branch))
    expect reply.int_at("own") == @model.unresolved(at => at == branch)
    children = @model.tree.filter(code => code[..code.size - 1] == branch).sorted()
    expect reply.int_at("children.size") == children.size
    for i, child in children {
      expect reply.text_at("children.{i}.code") == child
      expect reply.int_at("children.{i}.count") == @model.unresolved(at => at.starts_with(child))
    }
  }

  var expected = Map<Text, (Int, Int)>(), ranked = Map<Text, (Int, Int)>()
  for _, entry in @model.entries {
    for branch in entry.parted_at {
      (phrases, answers) = expected.get(branch) else (0, 0)
      expected[branch] = (phrases + 1, answers + entry.answers.size)
    }
  }

  reply = @sue.get("/confusion")
  for i in 0..reply.int_at("branches.size") {
    at = "branches.{i}"
    ranked[reply.text_at("{at}.code")] =
      (reply.int_at("{at}.phrases"), reply.int_at("{at}.answers"))
  }

  expect ranked == expected and ranked.values().reversed().is_sorted()
}

fn compare_with_model(edition: Edition, steps: [Step]) {
  with_tree(sue => {
    fields = Person.all.map(person => person.first_field)
    coders = Person.all.map(person => {
      new_coder(sue, person.name, person.first_field.branches().map(code => named(code)))
    })

    var world = World { sue, coders, model: Model { tree: small_tree, fields } }
    world.revise(edition.codes(), [])
    for step in steps {
      world.run(step)
      wait(2s)  // for waiting phrases to be matched again
      world.compare_answers()
      world.compare_tasks()
      world.compare_duties()
      world.compare_reports()
    }
  })
}

test "the server agrees with a plain model" (edition: Edition, steps: Steps) with scenarios {
  set_time_limit(5m)
  compare_with_model(edition, steps)
}

// Generated steps seldom line up as they do in the tests below.
test "a claim outlasts a move, new specialties, an objection and a crash" with scenarios {
  compare_with_model(:first, [
    :everyone_decides(:baker, :baker),
    :hold(:eve, :night_baker),
    :object(:baker, :trucker),
    :hold(:eve, :night_baker),
    :reassign(:eve, :nothing),
    :twenty_minutes_pass,
    :crash,
    :holder_decides(:night_baker, :cook),
    :decide(:ann, :night_baker, :baker),
    :hold(:dee, :night_baker),
    :object(:night_baker, :trucker),
    :release(:bob, :night_baker),
    :holder_decides(:night_baker, :baker),
    :hold(:bob, :night_baker),
    :twenty_minutes_pass,
    :twenty_minutes_pass,
    :decide_without_claiming(:bob, :night_baker, :baker),
    :hold(:cyd, :night_baker),
    :release(:cyd, :night_baker),
  ])
}

test "a tree grows to uneven depths, under a changing quorum, in both languages" with scenarios {
  compare_with_model(:uneven, [
    :submit(:night_cook_fr),
    :submit(:both),
    :everyone_decides(:cook, :butcher),
    :reassign(:eve, :pastry),
    :revise(:split_baker),
    :revise(:grown),
    :reassign(:eve, :pastry),
    :set_quorum(3),
    :everyone_decides(:cook_fr, :pastry_chef),
    :decide(:eve, :night_cook_fr, :pastry_chef),
    :decide(:ann, :night_cook_fr, :cook),
    :everyone_decides(:baker, :soldier),
    :object(:cook, :pastry_chef),
    :everyone_decides(:cook, :cook),
    :revise(:uneven),
  ])
}

test "a quorum falls and rises over ties, claims, late answers and an objection" with scenarios {
  compare_with_model(:first, [
    :set_quorum(4),
    :submit(:both),
    :everyone_decides(:baker, :baker),
    :decide(:ann, :cook, :cook),
    :decide(:bob, :cook, :cook),
    :decide(:cyd, :cook, :baker),
    :decide(:dee, :cook, :cashier),
    :decide(:ann, :night_baker, :trucker),
    :decide(:bob, :night_baker, :trucker),
    :submit(:night_baker),
    :hold(:cyd, :night_baker),
    :set_quorum(3),
    :set_quorum(2),
    :holder_decides(:night_baker, :cook),
    :decide_without_claiming(:cyd, :night_baker, :cook),
    :submit(:night_baker),
    :object(:cook, :cook),
    :set_quorum(4),
    :decide(:ann, :cook, :cook),
    :decide(:bob, :cook, :cook),
    :set_quorum(2),
  ])
}

test "marks come and go over waiting, disputed and coded phrases in both languages" with scenarios {
  compare_with_model(:first, [
    :flip_mark(:baker),
    :revise(:split_baker),
    :submit(:both),
    :submit(:night_cook_fr),
    :everyone_decides(:baker, :baker),
    :everyone_decides(:cook, :trucker),
    :everyone_decides(:cook_fr, :trucker),
    :hold(:ann, :both),
    :flip_mark(:baker),
    :flip_mark(:trucker),
    :decide(:ann, :night_baker, :trucker),
    :decide(:bob, :night_baker, :cook),
    :crash,
    :flip_mark(:baker),
    :revise(:uneven),
    :decide(:cyd, :night_baker, :trucker),
    :flip_mark(:trucker),
    :holder_decides(:both, :baker),
  ])
}

test "titles are split while they're coded, disputed, held and waiting" with scenarios {
  compare_with_model(:first, [
    :submit(:baker_cooks_pies),
    :submit(:baker),
    :everyone_decides(:baker_cooks, :baker),
    :submit(:baker_cooks),
    :submit(:baker),
    :decide(:ann, :night_baker_cooks_pies, :baker),
    :split(:night_baker),
    :hold(:bob, :night_baker),
    :decide(:ann, :cook_fr_pies, :cook),
    :decide(:bob, :cook_fr_pies, :cashier),
    :hold(:cyd, :cook_fr),
    :set_quorum(3),
    :split(:cook_fr),
    :split(:baker),
    :split(:baker),
    :split(:baker_cooks),
    :crash,
    :everyone_decides(:cook, :trucker),
    :everyone_decides(:baker_cooks, :cook),
    :submit(:baker_cooks),
    :flip_mark(:cook),
    :flip_mark(:cook),
    :holder_decides(:cook_fr, :cook),
    :set_quorum(2),
    :submit(:cook_fr),
    :submit(:night_cook_fr),
    :object(:baker, :cook),
    :submit(:baker),
    :everyone_decides(:baker, :cook),
    :object(:baker_cooks, :trucker),
    :everyone_decides(:baker_cooks_pies, :baker),
    :submit(:night_baker),
  ])
}

test "longer matches come and go over titles and parts" with scenarios {
  compare_with_model(:first, [
    :submit(:both),
    :submit(:baker_twice),
    :submit(:night_baker_cooks_pies),
    :everyone_decides(:baker, :trucker),
    :everyone_decides(:night_baker, :baker),
    :hold(:eve, :both),
    :everyone_decides(:cook, :trucker),
    :set_quorum(3),
    :decide(:ann, :cook_night, :cashier),
    :decide(:bob, :cook_night, :cashier),
    :set_quorum(2),
    :flip_mark(:baker),
    :flip_mark(:baker),
    :object(:cook_night, :cook),
    :everyone_decides(:cook_night, :cook),
    :split(:night_baker),
    :split(:baker),
    :submit(:baker_cooks_pies_daily),
    :everyone_decides(:baker_cooks, :trucker),
    :everyone_decides(:baker_cooks_pies, :cook),
    :crash,
    :object(:baker_cooks_pies, :baker),
    :holder_decides(:both, :baker),
  ])
}
