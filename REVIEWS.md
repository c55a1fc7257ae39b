# Reviews

## 2027-01-07, at 9e6c3ef
One bug, of speed. I saw no wrong code, branch or count, no lost data and no panic.

### Bug: lowering the quorum causes minutes of work if it codes many phrases
**Input.** Use a tree with 63202 under 632, two coders who have `root`, and a quorum of 3.
1. Send the 10,000 titles "fieldI roleJ", for I and J from 0 to 99.
2. Send the 190,000 titles "levelK fieldI roleJ", for K from 0 to 18.
3. Both coders choose 63202 for each of the first 10,000.
4. Send `PUT /policy` with `{"quorum": 2}`, and watch `own` in `GET /counts/632`.

**Right answer.** The reply takes 2 to 8 s, as README.md says of 200,000 phrases, and `own` reaches
190,000 "within seconds", as NOTES.md says is usual. The program can do that: on the same data,
setting or clearing 63202's mark of no evidence moves those same 190,000 phrases in 3 s.

**What it did.** In both of two runs, the reply took 15 s, and the last phrase moved after 100 s,
with a core busy throughout. At the reply over 80,000 had yet to move, and at 35 s about 1,300.
Until a phrase moves, the specialists in 632 can't see it. Other requests were served promptly,
and the final counts were right.
- With just 1,000 titles decided in step 3, the reply took 10.5 s. Raising the quorum took 1.5 s.
- A more natural survey had 400,000 answers in 209,000 phrases, of one to four words drawn from
  5,000 by Zipf's law. With its 10,000 commonest phrases decided, the reply took 16 s and the work
  92 s. With 30,000, the work took 173 s. Matching every phrase again, after a mark, took 3 s.

### For the owner to decide
These follow from README.md and NOTES.md, so they aren't bugs. I saw each one, and it could hurt.
- **Different jobs can share a code unseen.** Once "C developer" is settled, "C# developer" gets its
  code automatically, and so it is with "retraité" and "retraite". Once "???" is coded as junk, so
  is "-" with the duties "bake bread", unless that title is split.
- **A coder can't take back a slip.** After Ann chooses the wrong code, her new claim gets 409, and
  so does the supervisor's objection, until other coders have decided.
- **Disabling a bad coder doesn't undo their work.** Ann claimed all 500 fresh tasks and was then
  disabled. They stayed out of Bob's list, and no route frees them before their 30 minutes are up.
  Her earlier decision still made up the quorum for a code.
- **New wording can be in nobody's list.** If the coders have every top branch but not `root`, none
  of them sees "cook". The only sign is `own` in `GET /counts/root`.
- **A replaced supervisor can still sign in as a coder** who has kept the password that the
  supervisor gave them. And if `SUPERVISOR_NAME` is a coder's, the service starts with just a
  warning in its log, and the old supervisor keeps full access.

### What I tried, on the built server
- 12,000 random steps against a model of my own: answers in both languages, nested and overlapping
  matches, duties, decisions, objections, splits, quorums, marks and kills. Outcomes, origins,
  counts, task lists and the confusion ranking all agreed.
- The routes for the survey and for people, as a stranger and in each role. Six coders claiming one
  task, one decision sent four times at once, repeated answers, and page links cut short.
- Control and invisible characters, ligatures, symbols, other scripts, and the limits on length.
- Two splits of one title of 100,000 answers, with a new quorum, an upload and a kill partway.
- Data that the first version (bd88010) saved, a second server on the same data, and a handover.
- The largest tree, with full batches of the longest answers and duties.

I didn't try a full disk, damaged data files, or waiting for a claim to run out.
