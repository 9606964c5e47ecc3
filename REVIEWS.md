# Reviews

## 2027-01-07, after "Give a turn a few more days"

### Tried
- Extensions at the edge of each date rule, repeated, undone and backdated, and together with
  revisions, absences, new prices, later turns and turns taken in advance.
- 400 random terms through the built command, each begun by the build from before this ticket.
  Credit, turns, missed deadlines and `owed` all agreed with a separate model. Of 1,938 extensions
  that the ticket allows, 175 were refused as already in workshop and 70 for lack of credit.
- A book that's cut short, empty or behind a link, 20 runs at once, a report piped in as a draft, odd
  names and text, extreme dates and numbers, and README.md's commands. Nothing panicked or was lost.

### Bug: a returned turn that was taken in advance can't be extended, though no credit was spent
```sh
poetry init --turn-price 1
poetry enroll Ana Ben
echo a | poetry poem Ana A - --on 2026-09-01
poetry turn 1 Ben --due 2026-09-05 --on 2026-09-02   # in advance: Ana has nothing to critique
poetry critique 1 --draft 1 --by Ben x --on 2026-09-07
echo b | poetry poem Ben B - --on 2026-09-20
poetry extend 1 --due 2026-09-09 --on 2026-09-04
```
**The right answer:** the turn is extended and held. Ben has missed 0, and Ana owes the 1 credit that
she owed when she took it. The ticket says that a returned turn may be extended, that it's the same
turn at the same price, and that an extension can be backdated. None of its four refusals applies.
README.md and NOTES.md do describe a refusal for credit, but the reason put to the owner is that one
credit would buy two turns. Ana has one turn, which rule 5 allowed, and has never had a credit.

**What it did:** exit 1, with "the author is 1 short of the critiques that buy a turn". Ben has missed
1, and `show 1` says "returned, as Ben missed it". With the last two commands swapped, it gives the
right answer. It needs no backdating: such a turn that was due yesterday is refused today, once any
classmate has handed in a poem.

### For the owner to decide
The first four start from the ticket's setup. Dates are in September 2026, logged in the order given.

1. **With an extension, one credit can still get two held turns, depending on the order of logging.**
   Ana spends her returned credit on another poem's turn on the 20th, which is held. `extend 1` on
   the 4th, to the 9th, is accepted. Cy's critique of the 8th is logged next, and Ana owes 1. If his
   critique is logged first, the same extension is refused, and he stays marked as having missed it.
   So the refusal in NOTES.md's first question leaves a reviewer blamed, and doesn't rule out the debt.
2. **An extension that's over before the credit was spent can be refused.** After that turn of the
   20th, `extend 1` on the 7th, to the 9th, is refused for credit. Ana had her credit on those days,
   and Cy never answers, so she'd have it back on the 10th.
3. **An extension can't overlap the draft's next turn, even one with other reviewers** (NOTES.md's
   second question). After a turn with Dee on the 6th, `extend 1` on the 4th, to the 9th, is refused.
   So the extra time that Cy was given can't be recorded without undoing that turn.
4. **An open turn can be hidden by a later one.** Ana earns a second credit and revises on the 3rd,
   and draft 2 has a turn that's held on the 4th. `extend 1` on the 4th says "that turn has already
   been held", while Cy still owes draft 1. That's the ticket's rule. Dating it the 2nd gets around it.
5. **An extension doesn't say when it leaves the author owing credit,** as a turn in advance does.
6. **Two students can look like one.** "Ana" with U+200B inside enrolls beside "Ana". So does a name
   of U+200B alone, and "the teacher", which reports print just as they do the teacher.
7. **Extending turns that were taken in advance slows a very large book.** With 40 students, 3,000
   drafts, 9,000 critiques and 1,000 such turns, `standing` takes 3.5 s, and 13 s once each has been
   extended three times. With a pair limit of 5, that's 6 s and 29 s. With 30 students and 240 such
   turns, each extended once, it takes 0.3 s, so a real class is unlikely to notice.

## 2027-01-07, a second review of the same code

### Tried
This one looked outside extensions. The bug and the seven points above are still open.
- 3,000 random books, each written by one to three of the four builds from before absences, with
  overlapping turns and repeated texts. Every one still opened, and could be added to and undone.
- 400 random classes that followed their printed tasks, through absences and changes of the limit.
  All 15,303 tasks could be done, and every portfolio was finished. Earned credit, revisions, 3,678
  picks and 8,539 offered drafts agreed with a separate model.
- Turns, revisions and critiques logged in different orders. Names in other alphabets, other
  encodings, text that looks like an option, time zones and a draft of a million lines (0.4 s).
- Earlier builds on a newer book, which they refuse and leave alone.
- The library from a caller: README.md's example, an empty class, odd picks, and saving and undoing
  with generated names and text. Nothing panicked or was lost.

### Bug (minor): a name with ı or İ doesn't match in another case
```sh
poetry init
poetry enroll Aydın İpek
echo a | poetry poem Aydın A -
poetry critique 1 --draft 1 --by ipek x
poetry standing AYDIN
poetry enroll AYDIN
poetry critique 1 --draft 1 --by AYDIN x
```
**The right answer:** İpek's critique is logged and Aydın's standing is shown. The last two commands
are refused, as the name is taken and the poem is his own. NOTES.md says "Names match whatever their
case", and those are the usual lower case and capitals of these Turkish names.

**What it did:** exit 1, with "nobody named ipek is enrolled", and the same for AYDIN. Then it printed
"Enrolled AYDIN." and "AYDIN earns a credit", for Aydın's poem. Strauß, Οδυσσεύς, Zoë and Анна all
match their capitals.

### For the owner to decide
Points 9 to 14 start from the ticket's setup of the 1st, before its turn. Dates are in September 2026,
logged in the order given. Turns and critiques are of poem 1.

8. **A portfolio can be finished without critiquing anybody.** Under the default rules, Ana hands in
   first and takes both her turns in advance. Then Ben hands in, and critiques her three poems, and
   she replies and revises. Her standing has "0 earned, 4 owed" and "Nothing. The portfolio is
   finished." No task asks her to pay. In the random classes, of 1 to 5, 219 of 1,179 ended in debt.
9. **A revision that's logged after a turn can leave its reviewer blamed.** A turn with Ben is dated
   the 3rd and due the 5th, Ana's draft 2 is dated the 2nd, and Ben critiques draft 2 on the 4th. It's
   "returned, as Ben missed it". With the first two swapped, it's held. NOTES.md says that a turn stays
   on its draft, but nothing warns the teacher. He's also blamed if she revises during the turn and
   he critiques only the new draft.
10. **A missed turn can't be logged after the one that replaced it.** A turn with Cy on the 10th is
    held. One with Ben, dated the 2nd and due the 5th, is then refused as 1 short, though he never
    answered and it would cost nothing. So Ana has 1 of her 2 turns. In date order, she has both.
11. **A deadline can't be shortened.** After a turn with Ben on the 2nd with the slip
    `--due 2062-09-05`, that draft can't have another until he answers, and Ana's credit stays spent,
    even if he's away for good. Taking it back means undoing every entry since.
12. **A returned turn may not buy its replacement.** Ben misses a turn that's due the 5th, and the price
    goes up to 2. Ana's turn of the 6th is refused as 1 short. That follows the rule on new prices,
    though she might say that his missed deadline cost her a turn.
13. **A critique that's logged twice can make two revisions.** On the 2nd, Ben critiques draft 1, Ana
    revises, and the same critique is logged again. Her draft of the 3rd "counts as a revision" too.
    The other way about, a revision that's logged before its critique of the same day doesn't count.
14. **A repeated option drops the first.** `critique 1 --draft 1 --by Ben --by Cy x` logs only Cy's.
15. **Some ordinary text is shown as �,** though the book has it whole: the right-to-left mark U+200F
    in a Hebrew poem, and a lone CR or U+2028 between a critique's lines.
16. **A critique is checked less on the command line than when it's piped.** One of U+200B alone, or
    one that isn't UTF-8, is logged and earns a credit.
