# Reviews

## 2027-01-07, after "Give a turn a few more days"

### Tried
- Extensions at the edge of each date rule, repeated, undone and backdated, and together with
  revisions, absences, new prices, later turns and turns taken in advance.
- 400 random terms through the built command, each begun by the build from before this ticket.
  Credit, turns, missed deadlines and `owed` all agreed with a separate model. Of 1,938 extensions
  that the ticket allows, 175 were refused as already in workshop and 70 for lack of credit.
- A book that's cut short, empty or behind a link, 20 runs at once, a report piped in as a draft, odd
  names and text, extreme dates and numbers, and README.md's commands. Nothing panicked or was lost.

### Bug: a returned turn that was taken in advance can't be extended, though no credit was spent
```sh
poetry init --turn-price 1
poetry enroll Ana Ben
echo a | poetry poem Ana A - --on 2026-09-01
poetry turn 1 Ben --due 2026-09-05 --on 2026-09-02   # in advance: Ana has nothing to critique
poetry critique 1 --draft 1 --by Ben x --on 2026-09-07
echo b | poetry poem Ben B - --on 2026-09-20
poetry extend 1 --due 2026-09-09 --on 2026-09-04
```
**The right answer:** the turn is extended and held. Ben has missed 0, and Ana owes the 1 credit that
she owed when she took it. The ticket says that a returned turn may be extended, that it's the same
turn at the same price, and that an extension can be backdated. None of its four refusals applies.
README.md and NOTES.md do describe a refusal for credit, but the reason put to the owner is that one
credit would buy two turns. Ana has one turn, which rule 5 allowed, and has never had a credit.

**What it did:** exit 1, with "the author is 1 short of the critiques that buy a turn". Ben has missed
1, and `show 1` says "returned, as Ben missed it". With the last two commands swapped, it gives the
right answer. It needs no backdating: such a turn that was due yesterday is refused today, once any
classmate has handed in a poem.

### For the owner to decide
The first four start from the ticket's setup. Dates are in September 2026, logged in the order given.

1. **With an extension, one credit can still get two held turns, depending on the order of logging.**
   Ana spends her returned credit on another poem's turn on the 20th, which is held. `extend 1` on
   the 4th, to the 9th, is accepted. Cy's critique of the 8th is logged next, and Ana owes 1. If his
   critique is logged first, the same extension is refused, and he stays marked as having missed it.
   So the refusal in NOTES.md's first question leaves a reviewer blamed, and doesn't rule out the debt.
2. **An extension that's over before the credit was spent can be refused.** After that turn of the
   20th, `extend 1` on the 7th, to the 9th, is refused for credit. Ana had her credit on those days,
   and Cy never answers, so she'd have it back on the 10th.
3. **An extension can't overlap the draft's next turn, even one with other reviewers** (NOTES.md's
   second question). After a turn with Dee on the 6th, `extend 1` on the 4th, to the 9th, is refused.
   So the extra time that Cy was given can't be recorded without undoing that turn.
4. **An open turn can be hidden by a later one.** Ana earns a second credit and revises on the 3rd,
   and draft 2 has a turn that's held on the 4th. `extend 1` on the 4th says "that turn has already
   been held", while Cy still owes draft 1. That's the ticket's rule. Dating it the 2nd gets around it.
5. **An extension doesn't say when it leaves the author owing credit,** as a turn in advance does.
6. **Two students can look like one.** "Ana" with U+200B inside enrolls beside "Ana". So does a name
   of U+200B alone, and "the teacher", which reports print just as they do the teacher.
7. **Extending turns that were taken in advance slows a very large book.** With 40 students, 3,000
   drafts, 9,000 critiques and 1,000 such turns, `standing` takes 3.5 s, and 13 s once each has been
   extended three times. With a pair limit of 5, that's 6 s and 29 s. With 30 students and 240 such
   turns, each extended once, it takes 0.3 s, so a real class is unlikely to notice.
