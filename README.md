# Coding survey job titles

This HTTP service turns a survey's written answers, such as "night baker", into codes from a tree of
occupations. A **supervisor** uploads the tree and the answers, which are in English or French. The
service sends each answer as far down the tree as earlier decisions allow, and **coders** choose
from there. Once enough coders agree on a wording, later answers with that wording are coded
automatically. **Analysts** read the codes, where they came from, and where coders disagree most.

## Coding a survey

Build the service and start it, with a name and a password for its supervisor:

    stet build
    SUPERVISOR_NAME=sue SUPERVISOR_PASSWORD='a long password' tmp/main

In another shell, define three helpers and sign in as Sue:

    call() { curl -s -X "$2" "127.0.0.1:8080$3" -H "Authorization: Bearer $1" ${4:+--json "$4"}; echo; }
    field() { sed "s/.*\"$1\":\"\([^\"]*\)\".*/\1/"; }
    login() { curl -s 127.0.0.1:8080/login -d "name=$1&password=a+long+password" | field token; }
    SUE=$(login sue)

Upload a tree, and send the first answer:

    call $SUE PUT /tree '{"codes": [
      {"code": "632", "title": {"en": "Food service", "fr": "Services alimentaires"}},
      {"code": "63200", "parent": "632", "title": {"en": "Cooks", "fr": "Cuisiniers"}},
      {"code": "63202", "parent": "632", "title": {"en": "Bakers", "fr": "Boulangers"}}]}'
    call $SUE POST /answers '{"answers": [{"id": "r1", "language": "en", "text": "Baker"}]}'

Add two coders. Each of them finds the task, claims it and chooses the bakers' code:

    for name in ann bob; do
      call $SUE POST /coders '{"name": "'$name'", "password": "a long password", "specialties": ["root"]}'
      CODER=$(login $name)
      TASK=$(call $CODER GET /tasks | field id)
      call $CODER PUT /tasks/$TASK/claim
      call $CODER POST /tasks/$TASK/decision '{"code": "63202"}'
    done

Send two more answers, and read the results:

    call $SUE POST /answers '{"answers": [
      {"id": "r2", "language": "en", "text": "BAKER."},
      {"id": "r3", "language": "en", "text": "night baker"}]}'
    call $SUE GET /answers
    call $SUE GET /counts/root

The answer r1 is coded 63202 by `agreement`, and r2 has that code as `automatic`. The answer r3
waits at 632, where a coder only has to choose between cooks and bakers. It's the one that the
counts show.

## How an answer gets its code

Answers with the same language and wording are one **phrase**, which has one task and one code. A
phrase is always in one of three states.

- It's **waiting** until coders settle it or differ. Its **evidence** is the settled phrases of its
  language that are inside it, and it waits at the deepest branch that holds all of their codes, or
  at `root` if there are none. Evidence only chooses a branch, and never gives a code.
- It's **disputed** if its coders differ. It then goes to the branch where their choices part, for
  other coders to settle.
- It's **coded**, or settled, once a **quorum** of different coders have chosen one occupation, and
  they're a majority of those who decided. The quorum is two until the supervisor changes it.

A coded answer's `origin` is `agreement` if the coders were unanimous, `majority` if they weren't,
and `automatic` if it came after they had settled its phrase.

The supervisor can mark an occupation, such as one for junk, as no evidence. The phrases that have
that code then steer no others.

### The longer match wins

A settled phrase is passed over wherever a longer one covers it, by matching those very words. Say
that "nurse" is settled under 313 and "nurse aide" under 331, which are both under 3.

| Phrase | Waits at | Why |
|-|-|-|
| night nurse aide | 331 | "nurse aide" covers "nurse". |
| night nurse | 313 | Only "nurse" is there. |
| nurse and nurse aide | 3 | The first "nurse" isn't covered, so both count. |

Phrases that only overlap both count, as "pastry cook" and "cook helper" do in "night pastry cook
helper".

### Splitting a vague title

An answer may have **duties** as well as its title. They change nothing until the supervisor
**splits** a vague title, such as "manager". Its answers with duties then move to **parts**, which
are phrases of their own, one for each wording of duties. A split can't be undone, so look at the
duties first. This goes on from the example above:

    call $SUE POST /answers '{"answers": [
      {"id": "r4", "language": "en", "text": "helper", "duties": "knead dough"},
      {"id": "r5", "language": "en", "text": "helper", "duties": "make soup"},
      {"id": "r6", "language": "en", "text": "helper"}]}'
    TITLE=$(call $SUE GET /answers/r4 | field phrase)
    call $SUE GET /phrases/$TITLE/duties
    call $SUE POST /phrases/$TITLE/split
    call $CODER GET /tasks

The answers r4 and r5 are now tasks that show their duties, and r6 is a task without any.

A split title is no longer evidence. A part's evidence is the settled titles inside its title, and
the settled parts of that title whose duties are inside its own. So if "nurse" is settled under 313,
splitting "nurse aide" sends its parts to 313.

NOTES.md has the finer rules.

## Routes

Bodies are JSON, and an error is `{"error", "message"}`, with `field` if one is at fault. The
supervisor may also use the analysts' routes.

| Who | Route | What it takes or gives |
|-|-|-|
| Anyone | `POST /login`, `GET /healthz` | `{name, password}`, for a bearer `token` |
| Signed in | `GET /me`, `POST /logout` | |
| | `PUT /me/password` | `{old_password, password}`, for a new `token` |
| | `GET /tree/:code` | A code's titles, path and children, and an occupation's `is_evidence`. The top is `root` |
| Supervisor | `PUT /tree` | `{codes: [{code, parent, title: {en, fr}, is_evidence}]}`: the whole tree, of up to 10,000 codes, 10 levels and 32 MiB. `is_evidence` is true if left out, and only an occupation's can be false |
| | `POST /answers` | `{answers: [{id, language, text, duties}]}`: up to 500, in `en` or `fr`. `text` and the optional `duties` each have up to 200 characters |
| | `PUT /policy` | `{quorum}`, from 2 to 9, for every phrase that isn't coded. With 200,000 of those it takes 2 to 8 s |
| | `POST /phrases/:id/objection` | `{code}`, which reopens a coded or disputed phrase |
| | `POST /phrases/:id/split` | Splits a title for good, and replies with its phrase once every answer has moved. 50,000 take about 1 s, or 7 s if their duties are long. A part gets 409 |
| | `POST /coders` | `{name, password, specialties}`, which are codes of branches |
| | `POST /analysts`, `GET /people` | `{name, password}` |
| | `PUT /people/:id/specialties`, `/access`, `/password` | `{specialties}`, `{is_enabled}`, `{password}` |
| Coder | `GET /tasks?limit=` | What they may claim, those with the most answers first. A part's task has `duties` |
| | `PUT /tasks/:id/claim` | Holds a task for 30 minutes, and gives the choices at its branch |
| | `DELETE /tasks/:id/claim` | Gives it back |
| | `POST /tasks/:id/decision` | `{code}`, which is an occupation: a code with no children |
| Analyst | `GET /answers?from=&limit=`, `GET /answers/:id` | Each answer's `duties`, `outcome` and `origin`. Pass a page's `next` as `from` until there's none |
| | `GET /phrases/:id` | Who decided what, and when, and `is_split`. A part has its `duties`, and its title's id as `part_of` |
| | `GET /phrases/:id/duties?limit=` | How many `wordings` a title's duties have, and the commonest as `duties: [{wording, answers}]`. Once it's split, each has its part's id as `phrase`. A part gets 409 |
| | `GET /counts/:code` | Unresolved answers: a branch's `count`, its `own` and its children's |
| | `GET /confusion?limit=` | The branches where the most phrases have been disputed |
| | `GET /policy` | |

## Running the service

The service listens on `HOST` and `PORT`, which default to 127.0.0.1 and 8080. It saves in the
folder `DATA`, which defaults to data/. It also keeps every row in memory, where 500,000 answers in
180,000 phrases took about 200 MB.

**To replace the supervisor,** start the service with another `SUPERVISOR_NAME`. That supervisor is
added if they're new, or enabled, and every other one is disabled before any request is served. If
the name is unset, is a coder's or an analyst's, or can't be added, nobody's access changes.
Starting never changes an existing password.

**If the disk or memory fills** partway through a split or a new quorum, the request gets 507 within
15 s of when the work stalls. The message says that the work has begun, and it finishes by itself
once there's room, or after a restart with room. A request for another quorum meanwhile gets 507 and
changes nothing. Work that's only slow is never cut off. The 507 can come later in two cases:

- Nearly full memory can slow the work for a while before it stalls. That took 10 to 20 s in a
  trial.
- Requests for quorums get their refusals in turn, about ten a second, so the last of a long queue
  can wait for more than 15 s.

**After a crash,** a data file that something has cut short can open without its latest answers, and
only a line in the log says so.

**Before an upgrade,** take a backup, since an earlier version may refuse the data afterward. If the
new version matches phrases differently, it matches all of the waiting ones again after its first
start. That needs room on the disk, and took 3 to 6 s for 200,000 phrases.

## What's proved and what's only tested

`stet prove --thorough` checks the proofs, and `stet test --thorough --scripts` runs the tests. The
numbers here are those of the rules in NOTES.md. The sections after the table say how far each proof
goes.

| Rule | Promise | How it's checked |
|-|-|-|
| 1 | A code needs a quorum of different coders, who are a majority. | **Proved** |
| 2 | Automatic results are never evidence, and coders decide independently. | **Proved in part** |
| 3 | A disagreement is at the deepest branch that the choices share. | **Proved** |
| 4 | A branch's count is its own unresolved answers plus its children's counts. | **Proved in part** |
| 5 | A task is held by one coder at a time, who claimed it within their specialties. | **Proved** |
| 6 | No route or job removes an answer, changes what was sent or counts it twice. | **Proved** |
| 7 | A code keeps its place once there are answers. | **Proved** |
| 8 | Every decision is an occupation in the tree, and every task is at a branch. | **Proved** |
| 9 | Starting never disables the last supervisor. | **Proved** |
| 10 | Waiting phrases stop going by a code that's marked as no evidence. | Only tested |
| 11 | A split title's code never reaches an answer with duties. | **Proved** |
| 12 | A split is for good, and keeps every decision. | **Proved** |
| 13 | Where a phrase ends up waiting doesn't depend on the order of events. | Only tested |
| 14 | A longer match gives no code, and moves no dispute. | **Proved** |
| 15 | A split or a new quorum is finished before its 200, and survives a crash. | Only tested |

### Proved

A **job** is work that the service does in the background. Where a sentence says "no route or job",
the proof also covers any that are added later.

- **Codes (1).** A phrase is coded exactly when a quorum of its decisions, and more than half of
  them, choose one code. No coder has two of those decisions. Analysts are shown that code with its
  true number of votes, unless rule 11 withholds it. No route or job files an answer under another
  wording, or changes a phrase's wording or language.
- **Quorums (1).** Only an objection changes a coded phrase's quorum or decisions, and it keeps them
  on record. Every open phrase has the quorum in force, except while a new one is being applied. A
  new quorum either codes an open phrase and ends its claim, or leaves its branch and claim alone.
- **Decisions (2).** No route or job adds a decision, except one from the task's holder in their own
  name. A holder who hasn't decided yet may choose any occupation, and that's the one that's saved.
- **Independence (2).** A task's line in the list, a claim's reply, and any refusal of a claim, a
  release or a decision show how the phrase stands, but not what others chose. It stands as if
  nobody had decided until coders differ or reach the quorum.
- **Evidence (2, 14).** Coders agreed on every code that's found as evidence, in the same language,
  for an unsplit title or a part of the same title. None of those codes is marked as no evidence. Of
  the phrases that are found, exactly those that occur uncovered are kept, and at least one does.
  The branch that's worked out is the deepest one above all of the codes that it's given.
- **Disagreements (3, 14).** If coders differ and no code has won, the phrase is at exactly the
  deepest branch that their choices share. An objection reopens it at the deepest one that it shares
  with the code or the disputed choices. Only a decision, an objection or a quorum that codes it
  moves it from there.
- **Counts (4).** In a reply, a branch's count is its own answers plus its children's counts. Those
  are the real unresolved answers, provided that the store's index has the right total for each
  code.
- **Claims (5).** A claim is granted exactly when the task is open, in the coder's specialties, new
  to them and not held by someone else. It lasts 30 minutes. No route or job grants any other claim,
  or takes a task from its holder unless the phrase is then coded.
- **Answers (6).** Once there's a tree, a well-formed batch of different ids is accepted, unless an
  id belongs to another answer. Each answer is stored as it was sent, and is counted exactly once,
  even during a split. No route or job removes one, changes what was sent, or moves it except from a
  split title to its part.
- **The tree (7, 8).** An accepted upload is a tree, with each code under the parent that it was
  given. Every decision is one of its occupations, and every task is at one of its branches. Once
  there are answers, no route or job removes a code, moves it, or makes an occupation a branch or
  back.
- **The supervisor (9).** Starting disables nobody unless it has enabled a different supervisor in
  the same change.
- **Splits (11, 12).** An answer with duties never shows a split title's code, even before it has
  moved. The only part that it can be put in is the one for that very title and those duties. Duties
  with no words count as none. Any title can be split, a part can't, and splitting again changes
  nothing. A split leaves every decision and claim as it was, a new part has no decisions, and
  nothing undoes a split.

### Where the proofs stop

- They trust the store's own operations, including saving to disk.
- They cover the function that a handler calls, and not the HTTP around it. A request that they call
  accepted can still panic, or run out of time, memory or disk.
- The proof of independence leaves out timing, the reply to a saved decision, and the branches of
  longer phrases, which do hint at a settled code.
- Three facts are proved of a new store and of every change, but aren't checked in an earlier
  version's data. Two are rule 8 and that nobody holds a coded phrase, and the proofs of rules 1 and
  4 rely on those. The third is that open phrases have the quorum in force, which `PUT /policy`
  restores.

### Checked at every change, but not proved

Only a supervisor edits the tree, the coders or the quorum, splits a title or sets decisions aside.
No analyst or supervisor adds a decision.

### Only tested

Anything that isn't listed above is only tested. These are the main things.

- **Matching.** The tests cover normalizing the wording, finding the right settled phrases, passing
  on just their codes and saving the phrase at that branch. They also cover whether and how soon
  waiting phrases move, including those in old data.
- **Jobs.** The tests check that splits and quorums are finished despite crashes, races and disk
  faults. A full disk and full memory are simulated, and real shortages have only been tried by
  hand.
- **Replies.** The tests cover origins, the index's totals, both rankings, page links, and the
  order, length and spellings of a coder's list. They call every route in two worlds that differ
  only in what other coders chose.
- **Access and input.** The tests cover each route's roles, reading requests and writing JSON. They
  check that a start leaves just the named supervisor, that valid trees are accepted, and that each
  code with no children can be chosen.

The whole server is also compared with a plain model on generated steps. Scripts run the built
server on the largest tree and batches, a split of 50,000 answers and a new quorum for 200,000
phrases, and time the moves after 500 parts are coded together. One more script does that for 10,000
titles. It takes over a minute, so run it by hand:

    stet build && stet build slow/title_moves.stet --dev -o tmp/title_moves
    (TOP=$PWD; cd "$(mktemp -d)" &&
      PROGRAM=$TOP/tmp/main PORT=8099 URL=http://127.0.0.1:8099 "$TOP/tmp/title_moves")
