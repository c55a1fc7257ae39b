# Notes

## Open questions
The brief leaves these open. Each has the answer that the service gives today.

- **How many decisions are enough?** Two different coders, who also have to be more than half of
  those who decided. The supervisor can raise the two, up to nine.
- **Do coders decide on each answer, or on each wording?** On each wording. An answer is only its
  text, so answers with the same language and wording are one phrase, with one task and one code.
- **May similar wording give a code?** No. "Night baker" is sent to the branch that holds the code
  for "baker", and coders choose from there. Only the same wording is coded automatically.
- **Is English evidence for French?** No, since a word such as "chef" means different jobs in each.
- **What happens to answers that were delivered, if their code is later disputed?** They lose the
  code until coders settle it again, so an analyst's earlier copy can go out of date.
- **Can the tree be revised?** Once there are answers it can gain codes and change titles, but no
  code can move or go. A new edition of the classification needs a new data folder.

## Rules that must always hold
1. No answer gets a code until enough different coders have chosen that code for its wording.
2. Automatic results never count as evidence. Only a coder adds a decision, in their own name, and
   without seeing anyone else's.
3. A disagreement reopens at exactly the deepest branch that the choices share.
4. Each branch's count is its own unresolved answers plus its children's counts.
5. A task is held by one coder at a time, and is only claimed within their specialties.
6. An answer that was accepted is never lost, changed or counted twice.
7. A code never changes its place in the tree once there are answers.

## Other rules
