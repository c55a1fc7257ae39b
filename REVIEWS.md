# Reviews

## 2027-01-07, at 9e6c3ef
One bug, of speed. I saw no wrong code, branch or count, no lost data and no panic.

### Bug: lowering the quorum causes minutes of work if it codes many phrases
**Input.** Use a tree with 63202 under 632, two coders who have `root`, and a quorum of 3.
1. Send the 10,000 titles "fieldI roleJ", for I and J from 0 to 99.
2. Send the 190,000 titles "levelK fieldI roleJ", for K from 0 to 18.
3. Both coders choose 63202 for each of the first 10,000.
4. Send `PUT /policy` with `{"quorum": 2}`, and watch `own` in `GET /counts/632`.

**Right answer.** The reply takes 2 to 8 s, as README.md says of 200,000 phrases, and `own` reaches
190,000 "within seconds", as NOTES.md says is usual. The program can do that: on the same data,
setting or clearing 63202's mark of no evidence moves those same 190,000 phrases in 3 s.

**What it did.** In both of two runs, the reply took 15 s, and the last phrase moved after 100 s,
with a core busy throughout. At the reply over 80,000 had yet to move, and at 35 s about 1,300.
Until a phrase moves, the specialists in 632 can't see it. Other requests were served promptly,
and the final counts were right.
- With just 1,000 titles decided in step 3, the reply took 10.5 s. Raising the quorum took 1.5 s.
- A more natural survey had 400,000 answers in 209,000 phrases, of one to four words drawn from
  5,000 by Zipf's law. With its 10,000 commonest phrases decided, the reply took 16 s and the work
  92 s. With 30,000, the work took 173 s. Matching every phrase again, after a mark, took 3 s.

### For the owner to decide
These follow from README.md and NOTES.md, so they aren't bugs. I saw each one, and it could hurt.
- **Different jobs can share a code unseen.** Once "C developer" is settled, "C# developer" gets its
  code automatically, and so it is with "retraité" and "retraite". Once "???" is coded as junk, so
  is "-" with the duties "bake bread", unless that title is split.
- **A coder can't take back a slip.** After Ann chooses the wrong code, her new claim gets 409, and
  so does the supervisor's objection, until other coders have decided.
- **Disabling a bad coder doesn't undo their work.** Ann claimed all 500 fresh tasks and was then
  disabled. They stayed out of Bob's list, and no route frees them before their 30 minutes are up.
  Her earlier decision still made up the quorum for a code.
- **New wording can be in nobody's list.** If the coders have every top branch but not `root`, none
  of them sees "cook". The only sign is `own` in `GET /counts/root`.
- **A replaced supervisor can still sign in as a coder** who has kept the password that the
  supervisor gave them. And if `SUPERVISOR_NAME` is a coder's, the service starts with just a
  warning in its log, and the old supervisor keeps full access.

### What I tried, on the built server
- 12,000 random steps against a model of my own: answers in both languages, nested and overlapping
  matches, duties, decisions, objections, splits, quorums, marks and kills. Outcomes, origins,
  counts, task lists and the confusion ranking all agreed.
- The routes for the survey and for people, as a stranger and in each role. Six coders claiming one
  task, one decision sent four times at once, repeated answers, and page links cut short.
- Control and invisible characters, ligatures, symbols, other scripts, and the limits on length.
- Two splits of one title of 100,000 answers, with a new quorum, an upload and a kill partway.
- Data that the first version (bd88010) saved, a second server on the same data, and a handover.
- The largest tree, with full batches of the longest answers and duties.

I didn't try a full disk, damaged data files, or waiting for a claim to run out.

## 2027-01-07, at a09e7a4
A second review of the same code, looking where the first didn't. One bug, of speed, which may be
the one above by another way. I saw no wrong final code, branch or count, and no panic.

### Bug: coding many parts of a split title together causes minutes of work
**Input.** Use a tree with 63202 under 632, two coders who have `root`, and a quorum of 3.
1. Send "manager", and split it.
2. Send it with the 500 duties "w0" to "w499". Both coders choose 63202 for each.
3. Send it with 50,000 longer duties. The Kth is "nK" and then 25 words "wI", where I is
   (K + 17 × J) mod 500, for J from 0 to 24.
4. Send `PUT /policy` with `{"quorum": 2}`, and watch `own` in `GET /counts/632`.

**Right answer.** It reaches 50,000 "within seconds", as NOTES.md says is usual. On the same data,
setting or clearing 63202's mark of no evidence moves those same parts in 7 s.

**What it did.** The reply took 5 s, the last part moved after 74 s, and the work went on for 120 s.
- A more natural survey took **over 10 minutes**. "Store manager" had 100,000 answers in 82,000
  parts, with duties of 1 to 40 words drawn from 5,000 by Zipf's law, and its 3,000 commonest parts
  decided among 243 occupations. After a minute 7,700 answers were still at the wrong branch, after
  five 600, and after ten 9. Matching them all again, after a mark, took 8 s.
- It doesn't need a new quorum. With a quorum of 2, and those decisions sent by a script in 15 s,
  1,900 answers had yet to move after two minutes, and the server was still busy after five. A mark
  that was set then had 2,800 answers left to move two minutes later.

### For the owner to decide
I saw each of these, and it could hurt, but none breaks a rule.
- **A split can send a title's answers to the wrong specialists.** With "nurse" settled under 313
  and "nurse aide" under 331, split "nurse aide". Its part "bathe residents" waits at 313, and the
  coder who has 331 doesn't see it.
- **A tie that nobody is left to break is hard to find.** If the only two coders differ, the phrase
  is in nobody's list. `GET /confusion` counts it, but no route lists such phrases, so the
  supervisor has to page through the answers for its id.
- **An objection erases dissent from an answer's origin.** Coders differed on "cook", the supervisor
  objected, and they then agreed. Its answer shows `agreement`, from 2 decisions. The same two coders
  can also overrule an objection by choosing as before, and `automatic` then becomes `agreement`.
- **An upload that leaves out a mark clears it, and the reply doesn't say so.** "A baker" went from
  632 to `root` once the junk answer "a" was evidence again.
- **The supervisor can code alone,** by resetting two coders' passwords and signing in as them.
- **If room runs out partway, a request hangs with no error.** A split and a new quorum did when the
  files couldn't grow, and a split did when memory was full. I waited 15 to 60 s. Uploads got 507,
  and `/healthz` said ok. The work was finished after a restart with room.
- **After a kill, a data file that's cut short can open without its latest answers.** With half of
  the file, 2,500 of 5,001 were gone, and the only sign was a line in the log about incomplete
  bytes. After a clean stop, the service refuses such a file.

### What I tried, on the built server
- Claims just before and after their 30 minutes, with a renewal and a kill between.
- Each data file removed, emptied, cut short or with a bit flipped. The folder replaced while in
  use, and reached through a link. Full memory, and a limit on file size in place of a full disk.
- Data from c805727, f1f9c10 and 1ce2792, with claims, objections, a stranded quorum or half a
  split, and a kill just after the first start. Then going back, which each of them refused.
- Six changes of quorum in a queue, callers who hang up, and a stop partway. 300 splits at once
  during an export. Repeated idempotency keys, by another coder and after a kill.
- The list of a coder who has decided 199,000 open tasks, a tree that's 10,000 codes wide, and
  200,000 parts with long duties. The natural survey's final branches all matched a model of mine.
- Accented and look-alike names, odd ids, French typography, malformed JSON, trees with cycles, and
  3,778 altered page links.

I didn't try a disk that was really full, a power failure, or the backup tools.
