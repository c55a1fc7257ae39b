# Coding survey job titles

An HTTP service that routes written job descriptions down a tree of occupation codes, and asks
human coders only about the levels that remain uncertain.

Answers with the same language and wording are one **phrase**. A phrase is:

- **waiting** at the deepest branch that the settled phrases inside it agree on. Once "baker" is
  settled, "night baker" waits just above the bakers' code. With no such evidence it's at `root`.
- **disputed** at the branch where its coders' choices part, for other coders to settle.
- **coded** once a quorum of different coders, who are also a majority, have chosen one occupation.
  Its later answers get that code automatically.

NOTES.md has the finer rules, and the questions that the brief left open.

## Running it

    stet build
    SUPERVISOR_NAME=sue SUPERVISOR_PASSWORD='a long password' tmp/main

It listens on `HOST` and `PORT` (127.0.0.1:8080), and saves in the folder `DATA` (data/). Rows are
kept in memory: 500,000 answers in 180,000 phrases took about 200 MB. In another shell:

    call() { curl -s -X "$2" "127.0.0.1:8080$3" -H "Authorization: Bearer $1" ${4:+--json "$4"}; echo; }
    field() { sed "s/.*\"$1\":\"\([^\"]*\)\".*/\1/"; }
    login() { curl -s 127.0.0.1:8080/login -d "name=$1&password=a+long+password" | field token; }

    SUE=$(login sue)
    call $SUE PUT /tree '{"codes": [
      {"code": "632", "title": {"en": "Food service", "fr": "Services alimentaires"}},
      {"code": "63200", "parent": "632", "title": {"en": "Cooks", "fr": "Cuisiniers"}},
      {"code": "63202", "parent": "632", "title": {"en": "Bakers", "fr": "Boulangers"}}]}'
    call $SUE POST /answers '{"answers": [{"id": "r1", "language": "en", "text": "Baker"}]}'

    for name in ann bo; do
      call $SUE POST /coders '{"name": "'$name'", "password": "a long password", "specialties": ["root"]}'
      CODER=$(login $name)
      TASK=$(call $CODER GET /tasks | field id)
      call $CODER PUT /tasks/$TASK/claim
      call $CODER POST /tasks/$TASK/decision '{"code": "63202"}'
    done

    call $SUE POST /answers '{"answers": [
      {"id": "r2", "language": "en", "text": "BAKER."},
      {"id": "r3", "language": "en", "text": "night baker"}]}'
    call $SUE GET /answers      # r1 is coded by agreement, r2 automatically, and r3 waits at 632
    call $SUE GET /counts/root

## Routes

Bodies are JSON, and an error is `{"error", "message"}`, with `field` if one is at fault. The
supervisor may also use the analysts' routes.

| Who | Route | What it takes or gives |
|-|-|-|
| Anyone | `POST /login`, `GET /healthz` | `{name, password}`, for a bearer `token` |
| Signed in | `GET /me`, `POST /logout` | |
| | `PUT /me/password` | `{old_password, password}`, for a new `token` |
| | `GET /tree/:code` | A code's titles, path and children. The top is `root` |
| Supervisor | `PUT /tree` | `{codes: [{code, parent, title: {en, fr}}]}`: the whole tree, of up to 10,000 codes, 10 levels and 32 MiB |
| | `POST /answers` | `{answers: [{id, language, text}]}`: up to 500, in `en` or `fr`, of up to 200 characters |
| | `PUT /policy` | `{quorum}`, from 2 to 9 |
| | `POST /phrases/:id/objection` | `{code}`, which reopens a coded or disputed phrase |
| | `POST /coders` | `{name, password, specialties}`, which are codes of branches |
| | `POST /analysts`, `GET /people` | `{name, password}` |
| | `PUT /people/:id/specialties`, `/access`, `/password` | `{specialties}`, `{is_enabled}`, `{password}` |
| Coder | `GET /tasks?limit=` | What they may claim, those with the most answers first |
| | `PUT /tasks/:id/claim` | Holds a task for 30 minutes, and gives the choices at its branch |
| | `DELETE /tasks/:id/claim` | Gives it back |
| | `POST /tasks/:id/decision` | `{code}`, which is an occupation: a code with no children |
| Analyst | `GET /answers?from=&limit=`, `GET /answers/:id` | Each answer's `outcome` and `origin`. Pass a page's `next` as `from` until there's none |
| | `GET /phrases/:id` | Who decided what, and when |
| | `GET /counts/:code` | Unresolved answers: a branch's `count`, its `own` and its children's |
| | `GET /confusion?limit=` | The branches where the most phrases have been disputed |
| | `GET /policy` | |

An `origin` is `agreement` if coders were unanimous, `majority` if they weren't, and `automatic` if
the answer came after they had settled its phrase.

## What's proved

- A phrase is coded exactly when a quorum of its decisions, and more than half of them, choose one
  code. No coder has two of those decisions, so nobody codes a phrase alone.
- No route or background job adds a decision, except one from the coder who holds the task, in their
  own name. So automatic results never become decisions.
- When coders differ and no code has won, the phrase is at exactly the deepest branch that all of
  their choices share. An objection reopens it at the deepest one that it shares with the code, or
  with the disputed choices.
- Similar wording sends a phrase to the deepest branch above all of the codes that were found, and
  never to one of those codes. Finding them is only tested.
- A branch's count is its own answers plus its children's counts, and is the total of all that wait
  at or below it. Looking up how many wait at each branch, and writing the reply, are only tested.
- A claim is granted exactly when the task is open, in the coder's specialties, new to them and not
  held by someone else. No route or job takes a task from the coder who holds it.
- No route or job changes or removes an answer, or counts it other than once in its phrase.

The proofs take the store's own operations on trust.

**Checked at every change:** only a supervisor edits the tree, the coders or the quorum, or sets
decisions aside, and no code moves once there are answers.

**Only tested:** normalizing wording, checking an uploaded tree, moving waiting phrases as evidence
changes, origins, the confusion ranking, the roles for each route, what coders are shown, races,
and surviving crashes and disk faults. The whole server is also compared with a plain model on
generated steps, and the built one is run on the largest tree and batches.
