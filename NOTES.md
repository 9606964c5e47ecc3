# Notes

## Open questions about the spec
- **Is a turn charged when only some of its reviewers miss the deadline?** The spec says "never", so
  no: one missed deadline returns the whole turn, and the author keeps the critiques that did come.
- **Does "follows feedback" mean "comes after it" or "takes its advice"?** A program can't judge the
  advice, so it means that the draft came after a critique and differs from the draft critiqued.
- **How is credit between two friends limited?** By a number that the teacher sets, for the whole
  term and for each direction, so that one friend can't use up the other's share.
- **What if absent classmates leave a student nothing to critique?** The student may take a turn in
  advance, and later critiques pay it off. The teacher may also critique, and be a turn's reviewer.
- **What can a portfolio need?** A number of finished poems and of workshop turns, and for each
  finished poem a number of revisions and of replies.

## Rules that must always hold
1. I earn credit at most once for a classmate's draft, and never for my own.
2. I can't earn more credit from one friend's drafts than the teacher's limit.
3. My poem counts as revised only if the new draft follows someone else's feedback on an earlier one.
4. A reviewer's missed deadline never costs me a turn.
5. I get a turn only by paying for it in critiques, and in advance only if I've nothing to critique.
6. I always have a next task, and I can finish my portfolio even if every classmate is absent.
7. What the teacher has logged is never lost or half saved.
