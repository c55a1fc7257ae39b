# Coding survey job titles

An HTTP service that routes written job descriptions down a tree of occupation codes, and asks
human coders only about the levels that remain uncertain.

Answers with the same language and wording are one **phrase**. A phrase is:

- **waiting** at the deepest branch that the settled phrases inside it agree on. Once "baker" is
  settled, "night baker" waits just above the bakers' code. With no such evidence it's at `root`.
  The supervisor can mark an occupation, such as the one for junk, as no evidence.
- **disputed** at the branch where its coders' choices part, for other coders to settle.
- **coded** once a quorum of different coders, who are also a majority, have chosen one occupation.
  Its later answers get that code automatically.

An answer may also have **duties**. They change nothing until the supervisor **splits** a vague
title, such as "manager". Then its answers with duties are in **parts**, one phrase for each wording
of duties, and the title is no longer evidence. A part's evidence is the settled titles inside its
title, and the settled parts of that title whose duties are inside its own.

**The longer match wins.** A settled phrase is passed over wherever a longer one covers it, by
matching those very words. If "nurse" is settled under 313 and "nurse aide" under 331:

| Phrase | Waits at | Why |
|-|-|-|
| night nurse aide | 331 | "nurse aide" covers "nurse" |
| night nurse | 313 | Only "nurse" is there |
| nurse and nurse aide | 3 | The first "nurse" isn't covered, so both count |

Phrases that only overlap both count, as "pastry cook" and "cook helper" do in "night pastry cook
helper". A part's title and its duties are each matched on their own. A split title covers nothing,
and nor does a phrase whose code is marked as no evidence.

NOTES.md has the finer rules.

## Running it

    stet build
    SUPERVISOR_NAME=sue SUPERVISOR_PASSWORD='a long password' tmp/main

It listens on `HOST` and `PORT` (127.0.0.1:8080), and saves in the folder `DATA` (data/). Rows are
kept in memory: 500,000 answers in 180,000 phrases took about 200 MB. After a crash, a data file
that something has cut short can open without its latest answers, and only a line in the log says
so.

On an earlier version's data, the waiting phrases are all matched again after the first start, which
finishes any moves that it owed. 200,000 took 3 to 6 s. That start needs room on the disk. Take a
backup first, since the earlier version then refuses the data.

To replace the supervisor, start it with another `SUPERVISOR_NAME`. That supervisor is added if
they're new, or enabled, and every other one is disabled before any request is served. If the name
is unset, is a coder's or an analyst's, or can't be added, nobody's access changes. Starting never
changes an existing password.

In another shell:

    call() { curl -s -X "$2" "127.0.0.1:8080$3" -H "Authorization: Bearer $1" ${4:+--json "$4"}; echo; }
    field() { sed "s/.*\"$1\":\"\([^\"]*\)\".*/\1/"; }
    login() { curl -s 127.0.0.1:8080/login -d "name=$1&password=a+long+password" | field token; }

    SUE=$(login sue)
    call $SUE PUT /tree '{"codes": [
      {"code": "632", "title": {"en": "Food service", "fr": "Services alimentaires"}},
      {"code": "63200", "parent": "632", "title": {"en": "Cooks", "fr": "Cuisiniers"}},
      {"code": "63202", "parent": "632", "title": {"en": "Bakers", "fr": "Boulangers"}}]}'
    call $SUE POST /answers '{"answers": [{"id": "r1", "language": "en", "text": "Baker"}]}'

    for name in ann bo; do
      call $SUE POST /coders '{"name": "'$name'", "password": "a long password", "specialties": ["root"]}'
      CODER=$(login $name)
      TASK=$(call $CODER GET /tasks | field id)
      call $CODER PUT /tasks/$TASK/claim
      call $CODER POST /tasks/$TASK/decision '{"code": "63202"}'
    done

    call $SUE POST /answers '{"answers": [
      {"id": "r2", "language": "en", "text": "BAKER."},
      {"id": "r3", "language": "en", "text": "night baker"}]}'
    call $SUE GET /answers      # r1 is coded by agreement, r2 automatically, and r3 waits at 632
    call $SUE GET /counts/root

To split a title, look at its duties first, since a split can't be undone. Its parts still go by the
shorter titles inside it: with "nurse" settled under 313, splitting "nurse aide" sends its parts to
313.

    call $SUE POST /answers '{"answers": [
      {"id": "r4", "language": "en", "text": "helper", "duties": "knead dough"},
      {"id": "r5", "language": "en", "text": "helper", "duties": "make soup"},
      {"id": "r6", "language": "en", "text": "helper"}]}'
    TITLE=$(call $SUE GET /answers/r4 | field phrase)
    call $SUE GET /phrases/$TITLE/duties
    call $SUE POST /phrases/$TITLE/split
    call $CODER GET /tasks      # r4 and r5 are now tasks that show their duties, and r6 is a third

## Routes

Bodies are JSON, and an error is `{"error", "message"}`, with `field` if one is at fault. The
supervisor may also use the analysts' routes.

| Who | Route | What it takes or gives |
|-|-|-|
| Anyone | `POST /login`, `GET /healthz` | `{name, password}`, for a bearer `token` |
| Signed in | `GET /me`, `POST /logout` | |
| | `PUT /me/password` | `{old_password, password}`, for a new `token` |
| | `GET /tree/:code` | A code's titles, path and children, and an occupation's `is_evidence`. The top is `root` |
| Supervisor | `PUT /tree` | `{codes: [{code, parent, title: {en, fr}, is_evidence}]}`: the whole tree, of up to 10,000 codes, 10 levels and 32 MiB. `is_evidence` is true if left out, and only an occupation's can be false |
| | `POST /answers` | `{answers: [{id, language, text, duties}]}`: up to 500, in `en` or `fr`. `text` and the optional `duties` each have up to 200 characters |
| | `PUT /policy` | `{quorum}`, from 2 to 9, for every phrase that isn't coded. With 200,000 of those it takes 2 to 8 s |
| | `POST /phrases/:id/objection` | `{code}`, which reopens a coded or disputed phrase |
| | `POST /phrases/:id/split` | Splits a title for good, and replies with its phrase once every answer has moved. 50,000 take about 1 s, or 7 s if their duties are long. A part gets 409 |
| | `POST /coders` | `{name, password, specialties}`, which are codes of branches |
| | `POST /analysts`, `GET /people` | `{name, password}` |
| | `PUT /people/:id/specialties`, `/access`, `/password` | `{specialties}`, `{is_enabled}`, `{password}` |
| Coder | `GET /tasks?limit=` | What they may claim, those with the most answers first. A part's task has `duties` |
| | `PUT /tasks/:id/claim` | Holds a task for 30 minutes, and gives the choices at its branch |
| | `DELETE /tasks/:id/claim` | Gives it back |
| | `POST /tasks/:id/decision` | `{code}`, which is an occupation: a code with no children |
| Analyst | `GET /answers?from=&limit=`, `GET /answers/:id` | Each answer's `duties`, `outcome` and `origin`. Pass a page's `next` as `from` until there's none |
| | `GET /phrases/:id` | Who decided what, and when, and `is_split`. A part has its `duties`, and its title's id as `part_of` |
| | `GET /phrases/:id/duties?limit=` | How many `wordings` a title's duties have, and the commonest as `duties: [{wording, answers}]`. Once it's split, each has its part's id as `phrase`. A part gets 409 |
| | `GET /counts/:code` | Unresolved answers: a branch's `count`, its `own` and its children's |
| | `GET /confusion?limit=` | The branches where the most phrases have been disputed |
| | `GET /policy` | |

If the disk or memory fills partway through a split or a new quorum, the request gets 507 within
15 s. Its message says that the work has begun, and that finishes by itself once there's room, or
after a restart with room. A request for another quorum meanwhile gets 507 and changes nothing. Work
that's only slow is never cut off.

An `origin` is `agreement` if coders were unanimous, `majority` if they weren't, and `automatic` if
the answer came after they had settled its phrase.

## What's proved

The numbers are those of the rules in NOTES.md. Rules 10, 13 and 15 are only tested. A **round** is a
phrase's decisions since it began or was last objected to, and a **job** is work that the service
does in the background.

1. **A code needs enough coders.** A phrase is coded exactly when a quorum of its decisions, and more
   than half of them, choose one code, and no coder has two of those decisions. That's the code that
   an analyst is shown for its answers, with the true number of votes, except as rule 11 says.
   - No route or job changes a coded phrase's quorum or decisions, except by an objection, which
     keeps them on record. So changing the quorum never removes or changes a code, nor any decision.
   - Except while a new quorum is being applied, every open phrase has the one that's in force. In
     data that an earlier version saved, that starts with the next `PUT /policy`. An open phrase
     that gets a new quorum either becomes coded, which ends any claim on it, or keeps its branch
     and its claim. That the answers it already had aren't then shown as `automatic`, and that the
     work finishes before the reply, are only tested.
   - No route or job files an answer under a phrase with other wording, or changes a phrase's
     wording or language. Normalizing the wording is only tested, and so is that the text and any
     duties that a coder is shown have the phrase's wording.
2. **Evidence is human and independent.**
   - No route or job adds a decision, except one from the coder who holds the task, in their own
     name. The holder's first decision in a round is accepted if it names an occupation, and that's
     the occupation that's saved.
   - A claim's reply, a task's line in the list, and any refusal of a claim, a release or a decision
     are the same whichever codes the other coders chose, as long as the phrase stands the same:
     coded, or waiting or disputed at one branch. It stands as if nobody had decided until coders
     differ or reach the quorum. The proof leaves out timing, the reply to a decision that has been
     saved, and the branches of longer phrases, which do hint at a settled code. That the list's
     order and length give nothing away is only tested.
   - Every code that similar wording gives as evidence is one that coders agreed on in the same
     language, for a title that isn't split or for a part of the same title. None is marked as no
     evidence.
   - The branch that's worked out from the evidence is the deepest one above all of its codes.
   - The steps around those two are only tested: finding the right settled phrases in a title or
     its duties, passing on just their codes, and saving the phrase at that branch.
3. **A disagreement is at the deepest shared branch.** When coders differ and no code has won, the
   phrase is at exactly the deepest branch that all of their choices share. An objection reopens it
   at the deepest one that the objection shares with the code, or with the disputed choices, and
   keeps the old round on record. No route or job moves it from there, except by a decision,
   another objection or a new quorum that codes it.
4. **Counts add up.** In the reply, a branch's count is its own answers plus its children's counts.
   Each of those numbers is the phrases' real unresolved answers, provided that the store's index
   has the right total for each code. The prover can't see into that total, so it's only tested.
5. **Claims.** A claim is granted exactly when the task is open, in the coder's specialties, new to
   them and not held by someone else. It's then that coder's for 30 minutes. No route or job grants
   any other claim, or takes a task from the coder who holds it unless the phrase is then coded.
6. **Answers are kept.** Each answer in an accepted batch is stored with the text, language and
   duties that were sent. No route or job removes one or changes those, or moves it except from a
   split title to the part for its duties. It's counted exactly once, even partway through a split.
   Once there's a tree, a well-formed batch whose ids are all different is accepted, unless one
   belongs to another answer.
7. **Codes stay.** Once there are answers, no route or job removes a code, moves it, or turns an
   occupation into a branch or back.
8. **Everything is on the tree.** An accepted upload is a tree, with each code under the parent that
   it was given. Every decision is one of its occupations, and every task is at one of its branches.
   That each code with no children can be chosen as an occupation is only tested.
9. **Starting never disables the last supervisor.** It disables nobody unless it has enabled a
   different person, who is a supervisor, in the same change. That it picks the one who's named, and
   disables just the other supervisors, is only tested.

And for splits:

11. **A split title's code never reaches an answer with duties,** even one that has yet to move. No
    route or job puts an answer in a part with another title or other duties, or files a new one
    that has duties under a split title. So rule 1 applies to that very title and those duties.
    Duties with no words, such as "?", count as none, so such an answer does get the title's code.
    That every answer does move, before the reply or after a restart, is only tested.
12. **A split keeps every decision.** Each of its steps leaves every phrase's decisions, quorum,
    claim and record of disputes as they were, and a new part has no decisions. Any title can be
    split, a request for a part is refused, and splitting again changes nothing. No route or job
    undoes a split, or makes a part of a title that isn't split.

And for longer matches:

14. **A longer match gives no code, and moves no dispute.** By rules 1 to 3, a code takes a quorum of
    coders' own decisions, and no job moves a disputed phrase by matching it again.
    - Of the settled phrases that were found inside a phrase, those that are kept are exactly the
      ones that occur somewhere with no longer one covering them. Covering never removes them all.
      As in rule 2, finding them and using the result are only tested.

**Where the proofs stop.** They take the store's own operations on trust, including saving to disk.
Where a request is said to be accepted, the proof doesn't rule out a panic or running out of time,
memory or disk.
A sentence that says "no route or job" also covers any that are added later. Those about a request
or a reply cover the function that its handler calls, so reading the request, passing on the right
caller and writing the JSON are only tested.

Two facts are proved of a new store and of every change to it, but aren't checked in data that an
earlier version saved: rule 8, and that nobody holds a claim on a coded phrase. The proofs of rules
1 and 4 rely on them.

**Checked at every change, but not proved:** only a supervisor edits the tree, the coders or the
quorum, splits a title or sets decisions aside, and no analyst or supervisor adds a decision.

**Only tested,** besides what's named above: that every valid tree is accepted, that waiting phrases
do move as evidence and marks change (rule 10), to the same branch in any order or all at once (rule
13) and in an earlier version's data, how soon they move, origins, the rankings of confusion and of
duties, that a title with no answers is in nobody's list, page links, the roles for each route,
races, and surviving crashes and disk faults.

- The whole server is compared with a plain model on generated steps. They use both languages,
  quorums that change from 2 to 4, open and expired claims, changing specialties and marks, duties
  and splits, and a tree that grows unevenly.
- Access is checked after generated series of starts, and exports with each link damaged.
- Every route is called by other coders in two worlds that differ only in what the first ones chose.
- The search for settled phrases, and the evidence that's left after covering, are compared with
  plain versions on generated and on small cases. They're held to a limit on their work where up to
  100 phrases overlap an answer.
- After generated series of codes gained and lost, marks and restarts, every waiting phrase has to
  be where it would be if it were new, within about twice the work of a mark.
- Generated queues of splits and quorums are sent while the disk or memory fills partway, and to a
  slow disk. Those shortages are simulated, and real ones have only been tried by hand.
- The built server is run on the largest tree and batches, and changes the quorum of 200,000
  phrases. It splits a title of 50,000 answers, and does so again with a kill partway. It codes
  500 parts that are inside 50,000, and 10,000 titles that are inside 190,000, and has 20 s for the
  moves, also with a kill or an objection partway.
