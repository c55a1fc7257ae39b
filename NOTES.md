# Notes

## Open questions
None.

## Rules that must always hold
1. No answer gets a code until enough different coders have chosen that code for its wording: a
   majority of those who decided, and at least the quorum that its round shows. Changing the quorum
   never removes or changes a code or a decision.
2. Automatic results never count as evidence. Only a coder adds a decision, in their own name, and
   without seeing anyone else's.
3. A disagreement reopens at exactly the deepest branch that the choices share.
4. Each branch's count is its own unresolved answers plus its children's counts.
5. A task is held by one coder at a time, and is only claimed within their specialties.
6. An answer that was accepted is never lost, and its id, language, text and duties never change.
   Only a split moves it to another phrase, and it's counted exactly once, even during a split.
7. A code never changes its place in the tree once there are answers.
8. An answer's code is always an occupation in the tree, and a task is always at one of its
   branches.
9. Starting the service never disables its last supervisor.
10. Once phrases have had time to move, a code that's marked as no evidence steers none of them.
11. Once a title is split, an answer with duties has a code only if enough different coders chose it
    for that very title and those duties.
12. A split is for good, and never removes, copies or changes a decision.
13. Once phrases have had time to move, where one waits doesn't depend on when it arrived, or on the
    order in which its evidence was settled, or on whether that was together or one at a time.
14. A longer match never gives a code, and never moves a disputed phrase.
15. A split or a new quorum replies 200 only when it's finished, and one that has begun is finished
    once there's room.

## Other rules

### Wording and evidence
- Wording ignores case and accents, and any run of spaces and punctuation is one break between
  words. So "night-baker" is "night baker", "C# developer" is "C developer" and "retraité" is
  "retraite", but "R.N." isn't "RN". Word order, spelling, plurals and gender all matter. Answers
  that are all punctuation are one phrase in each language. Coders see only the spelling that came
  first.
- Duties have a wording by the same rules. Missing, null and empty duties are all none. Duties with
  no words, such as "?", are kept and shown, but otherwise count as none.
- A settled phrase is inside another if its words are there whole, in order and side by side. Only
  evidence covers, so if "nurse aide" is split or its code is marked, "night nurse aide" goes by
  "nurse". A title never covers duties, nor duties a title, and a part is evidence only for the
  other parts of its title.
- A waiting phrase moves, usually within seconds, when its evidence changes, and keeps its decisions
  and its claim. Any number of changes together take about as long as a mark does, or longer while a
  new quorum is being applied. New changes don't put off earlier moves, and one decision's moves
  don't wait for a mark's. After a crash or a full disk, the moves go on as soon as they can.

### Quorums and splits
- A phrase that a new quorum codes is settled as if by a decision, so a decision that follows gets
  409. A phrase on which every coder has agreed, but too few for the quorum, is in nobody's list
  until the quorum is lowered or a coder is added.
- Other requests are served during a new quorum or a split, and may find it partly done. A second
  quorum, or a second split of the same title, waits its turn. Work that a crash or a stop cuts off
  has begun if `GET /policy` shows its number, or the title shows `is_split`.
- From a split's first moment, the title counts only its answers without duties. An answer that has
  yet to move still names the title as its `phrase`. It's shown and counted at the title's branch,
  or as waiting at `root` if the title is coded. A line of duties has no `phrase` until its part is
  made.
- A part starts with the quorum in force, and coders who decided on its title may decide on it. Its
  task shows the duties as one answer wrote them. An answer that a split moved is never `automatic`.
- A split title keeps its code and its record of disputes, and the answers that stay keep their
  origins. If none stays, it's in nobody's list, but can still be claimed by its id, decided and
  objected to, and it still counts in the confusion ranking.
- Work has stalled once it has saved nothing for 8 s, and the disk is full or three quarters of the
  memory limit is in use. A request that waits behind it, or comes meanwhile, gets 507 too. The
  message says that the work has begun if it's for the same title or the same quorum.

### Coders and objections
- A specialty covers its branch and all below it, so only coders who have `root` see a task at the
  top. A coder may choose an occupation outside the task's branch, since the routing can be wrong.
- A coder may hold any number of tasks, and claiming one again renews the claim. It lasts its 30
  minutes even if they sign out, are disabled or lose that specialty. Without the specialty, the
  task is left out of their list and can't be renewed. A disabled coder's decisions still count.
- Before deciding, a coder learns only whether the phrase is coded or disputed, and its branch. That
  can say a lot: a dispute at a branch with two occupations means that both were chosen. The reply
  to their own decision shows the code if it settles the phrase.
- An objection isn't a vote. It sets the phrase's decisions aside, and every coder may decide again,
  so it's also the way out of a tie. It's refused until the decisions since the last one have
  settled or differed. Answers lose their code meanwhile, so an analyst's earlier copy can go out of
  date.
- A branch's confusion counts each phrase that was ever disputed at exactly that branch, once.

### Answers and the tree
- A batch is saved whole or not at all. An answer that's sent again under its id is skipped, and
  different text, duties or language under that id is refused. Duties are compared as they were
  written, so "?" isn't the same as none.
- A batch that takes over five seconds to match gets 422, and has to be sent in smaller parts. That
  takes long answers that each nearly match over a thousand settled phrases, or contain as many
  whose codes are marked as no evidence.
- A `from` that can't be read as a page's `next` gets 400, and an empty one gets the first page.
- Once there are answers, an upload can add codes and change titles and marks, so a new edition of
  the classification needs a new data folder. Each upload sets every mark, and clears one that it
  leaves out.
- A tree gets 409 `specialty_in_use` if a coder's specialty would no longer be a branch in it. That
  comes before the 409 `conflict` of one that breaks rule 7.

### People
- A person's role never changes. The supervisor sets first passwords and resets them, and so is
  trusted to give each person one account and not to sign in as a coder.
- `SUPERVISOR_NAME` is matched as at login, ignoring case and outer spaces. If a handover can't be
  saved, the service doesn't start. A disabled supervisor's objections stay on record, and their old
  tokens don't work again if they're named later.
