# Notes

## Open questions
None.

## Rules that must always hold
1. No answer gets a code until enough different coders have chosen that code for its wording: a
   majority of those who decided, and at least the quorum that its round shows. Changing the quorum
   never removes or changes a code or a decision.
2. Automatic results never count as evidence. Only a coder adds a decision, in their own name, and
   without seeing anyone else's.
3. A disagreement reopens at exactly the deepest branch that the choices share.
4. Each branch's count is its own unresolved answers plus its children's counts.
5. A task is held by one coder at a time, and is only claimed within their specialties.
6. An answer that was accepted is never lost, and its id, language, text and duties never change.
   Only a split moves it to another phrase, and it's counted exactly once, even during a split.
7. A code never changes its place in the tree once there are answers.
8. An answer's code is always an occupation in the tree, and a task is always at one of its
   branches.
9. Starting the service never disables its last supervisor.
10. Once phrases have had time to move, a code that's marked as no evidence steers none of them.
11. Once a title is split, an answer with duties has a code only if enough different coders chose it
    for that very title and those duties.
12. A split is for good, and never removes, copies or changes a decision.
13. Once phrases have had time to move, where one waits doesn't depend on when it arrived, or on the
    order in which its evidence was settled, or on whether that was together or one at a time.
14. A longer match never gives a code, and never moves a disputed phrase.
15. A split or a new quorum replies 200 only when it's finished, and one that has begun is finished
    once there's room.

## Other rules
- The quorum is two until the supervisor changes it. A phrase on which every coder has agreed, but
  too few for the quorum, is in nobody's list until the quorum is lowered or a coder is added.
- A new quorum has reached every phrase that isn't coded by the time `PUT /policy` replies. Coded
  phrases and rounds that were set aside keep the one that they had. Sending the same number again
  mends the phrases that an earlier version left with another.
- A phrase whose decisions meet a new quorum, and are a majority, is coded as if a decision had
  settled it. Any claim on it ends, so a later decision gets 409. Every other open phrase keeps its
  decisions, its claim and its branch.
- Other requests are served while a new quorum is applied, and may find that only some phrases have
  it yet. A second `PUT /policy` waits its turn. One that a crash or a stop cuts off is finished
  after the restart, if `GET /policy` shows its number.
- Coders decide on each wording, and not on each answer. Answers with the same language and wording
  are one phrase, with one task and one code, until that title is split. Then those with duties are
  one phrase, a part, for each wording of duties.
- Duties have a wording by the same rules as titles. Missing, null and empty duties are all none.
  Duties with no words, such as "?" or a space, are kept and shown, but otherwise count as none.
- A part starts with no decisions and the quorum in force, and coders who decided on its title may
  decide on it. Its task shows the title's first spelling, and the duties as one answer wrote them.
  An answer that a split moved is never `automatic`, since it came before any decision on its part.
- A split title's own phrase keeps its decisions, code, claim and record of disputes, and its
  answers keep their origins. While it has none it's in nobody's list, but it can still be claimed
  by its id, decided and objected to, and it still counts as a phrase in the confusion ranking.
- Other requests are served during a split. From its first moment the title shows `is_split` and
  counts only its answers without duties. An answer that has yet to move still names the title as
  its `phrase`, but has no code: it's shown and counted at the title's branch, or as waiting at
  `root` if the title is coded. A line of duties has no `phrase` until its part is made.
- A second request to split waits for the first to finish. A split that a crash or a stop cuts off
  is finished after the restart, if the title shows `is_split`.
- A split or a new quorum gets 507 once it has saved nothing for 8 s, if the disk is full or three
  quarters of the memory limit is in use. Time alone never ends a request. One that's waiting behind
  it, or that comes while it's stalled, gets 507 too. Those for quorums get theirs in turn, several
  a second. The message says that the work has begun if it's for the same title or the same quorum.
- Similar wording never gives a code. "Night baker" is sent to the branch that holds the code for
  "baker", and coders choose from there. Only the same wording is coded automatically.
- One language is never evidence for the other, since a word such as "chef" means different jobs.
- An accent or a mark never tells two jobs apart: "C# developer" is "C developer", and "retraité" is
  "retraite". Coders see only the spelling that came first, and the other gets its code.
- Wording ignores case and accents, and any run of spaces and punctuation is one break between words.
  So "night-baker" is "night baker", but "R.N." isn't "RN". Word order, spelling, plurals and gender
  all matter, so "boulanger" and "boulangère" are two phrases. Answers that are all punctuation are
  one phrase in each language.
- A settled phrase is inside another if its words are there whole, in order and side by side.
- A settled phrase has no say wherever a longer one covers it, by matching those very words. It
  still counts if it also occurs uncovered, and phrases that only overlap both count. A title never
  covers duties, nor duties a title.
- Only evidence covers. So a split title covers nothing, and by rule 10 nor does a phrase whose code
  is marked as no evidence: if "nurse aide" has such a code, "night nurse aide" goes by "nurse".
- A split title is evidence for nothing, not even its own parts. A part's evidence is the settled
  titles inside its title, and the settled parts of that title whose duties are inside its duties.
  A part is evidence for nothing else, and similar duties never give a code.
- A waiting phrase moves, usually within seconds, when a phrase inside it gains or loses its code or
  is split, or that code's mark of no evidence is set or cleared. A disputed one moves only by a
  decision or an objection.
- However many phrases gain or lose their codes together, the waiting ones move in about the time
  that a mark takes. Changes that keep arriving don't put off earlier moves, and one decision's
  moves don't wait for a mark's. Moves are slower while a new quorum is being applied.
- Waiting phrases that an earlier version saved are all matched again soon after the first start,
  while requests are served, and keep their decisions and claims. After a crash, or on a full disk,
  that goes on as soon as it can.
- An occupation that's marked as no evidence is otherwise like any other: coders can choose it,
  disputes over it are placed as usual, and the same wording gets it automatically. Each upload sets
  every mark, so one that leaves a mark out clears it.
- Before deciding, a coder learns only whether the phrase is coded or disputed, and its branch. That
  can say a lot: a dispute at a branch with two occupations means that both were chosen. The reply
  to their own decision shows the code if it settles the phrase, and the task "night baker" shows
  the branch of the code for "baker". After an objection they may decide on it again, knowing that.
- A coder may choose an occupation outside the task's branch, since the routing can be wrong.
- There's no built-in code for an answer that can't be coded. The supervisor can put one in the tree.
- A specialty covers its branch and all below it, so a task at the top needs a quorum of coders who
  have `root`, unless they differ or new evidence moves it.
- A coder may hold any number of tasks. Disabling them stops their renewals, but each claim still
  lasts its 30 minutes.
- Claiming a task again renews the claim. A claim lasts its 30 minutes even if the task is no longer
  in the coder's specialties, but then it's left out of their list and can't be renewed.
- An objection isn't a vote. It sets the phrase's decisions aside, and every coder may decide again,
  so it's also the way out of a tie that nobody is left to break. It's refused until the decisions
  since the last one have settled or split.
- Answers lose their code while it's disputed, even if they've been delivered, so an analyst's
  earlier copy can go out of date.
- A batch is saved whole or not at all. An answer that's sent again under its id is skipped, and
  different text, different duties or another language under that id is refused. Duties are compared
  as they were written, so "?" isn't the same as none.
- A batch that takes over five seconds to match gets 422, and has to be sent in smaller parts. That
  takes long answers that each nearly match over a thousand settled phrases, or contain as many
  whose codes are marked as no evidence.
- A `from` that can't be read as a page's `next` gets 400. An empty or missing one gets the first
  page of answers.
- A branch's confusion counts each phrase that was ever disputed at exactly that branch, once.
- Once there are answers, the tree can gain codes and change its titles and marks, but no code can
  move or go. A new edition of the classification needs a new data folder.
- A tree is refused if a coder's specialty would no longer be a branch in it.
- `SUPERVISOR_NAME` is matched as at login, ignoring case and outer spaces. If a handover can't be
  saved, the service doesn't start. A disabled supervisor's objections stay on record, and their old
  tokens don't work again if they're named later.
- A person's role never changes, and supervisors and analysts can't code. A disabled coder's
  decisions still count.
- The supervisor sets first passwords and resets them, and so is trusted to give each person one
  account and not to sign in as a coder.
