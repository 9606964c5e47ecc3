# Poetry Workshop Turns

A library and a small command for a poetry class in which students earn feedback by giving it. The
teacher logs drafts, critiques, replies and turns, and every student gets a standing and a next task.

- Critiquing a classmate's draft earns a **credit**, up to a limit for each classmate.
- Credits buy a **turn**, in which reviewers owe a critique by a deadline. If one misses it, the turn
  is returned. It's also returned if one critiques a later draft instead, but they aren't blamed. The
  teacher can **extend** the deadline. A student with nothing to critique may take a turn in advance,
  and is asked to pay for it even after their portfolio is finished.
- The teacher names the reviewers, or has them **picked** from the students who aren't **away**.
- A new draft is a **revision** if it follows a critique. A poem is finished once it has enough
  revisions and replies, and a **portfolio** once it has enough finished poems and turns.

## The command

Build it with `stet build -o poetry`, and put it on your PATH. In an empty folder:

```sh
poetry init --turn-price 1 --poems 1 --turns 1
poetry enroll Ana Ben Cy
echo 'The sea goes out.' | poetry poem Ana 'Low Tide' - --on 2026-09-01
echo 'Late again.' | poetry poem Ben 'The Bus' - --on 2026-09-01
poetry critique 2 --draft 1 --by Ana 'Who is late?' --on 2026-09-02
poetry turn 1 Ben Cy --due 2026-09-05 --on 2026-09-02
poetry critique 1 --draft 1 --by Ben 'Which sea?' --on 2026-09-03
poetry reply 1 --critique 1 'The Baltic.' --on 2026-09-04
echo 'The Baltic goes out.' | poetry revise 1 - --on 2026-09-04
poetry standing
```

Cy missed the deadline, so Ana has her credit back:

```text
Student  Credit  Turns  Poems  Missed  Next
Ana           1    1/1    1/1       0  Nothing. The portfolio is finished.
Ben           1    0/1    0/1       0  Reply to critique 1 of poem 2 ("The Bus" by Ben).
Cy            0    0/1    0/1       1  Write a new poem.
```

A draft comes from a file, and a critique or a reply from the command line. For `-`, each comes from
standard input. Without `--on`, an entry is dated today. A turn goes to the draft of its day, and can
be logged before or after its critiques. The teacher critiques and reviews under the name `teacher`.
`poetry standing Ana` reports on one student, `poetry show 1` prints a poem's history, `poetry rules`
shows or changes the rules, which have no dates, `poetry undo` takes back the last entry, and
`--help` lists every option.

To share out the feedback, carry on with:

```sh
poetry enroll Dee
poetry away Cy --until 2026-09-12 --on 2026-09-07
poetry turn 2 --pick 2 --due 2026-09-10 --on 2026-09-07
poetry away Ana --on 2026-09-10
poetry owed --on 2026-09-08
```

Cy is away, so isn't picked. Dee comes first, since Ana already has her credit for that draft. Ana's
absence was logged too late to change that, but she won't be blamed for the deadline:

```text
2026-09-10 Dee: draft 1 of poem 2 ("The Bus" by Ben)
2026-09-10 Ana (away): draft 1 of poem 2 ("The Bus" by Ben)
```

`--pick` adds to any reviewers that you name, and the teacher fills in if there are too few.
`poetry back Cy` ends an absence early. The standing marks who is away, and deals out the drafts to
critique for credit, so that those with the least feedback get it first. NOTES.md has both orders.

To give that turn a few more days, even after it has been returned:

```sh
poetry extend 2 --due 2026-09-14 --on 2026-09-11
```

```text
Extended the turn on draft 1 of poem 2 ("The Bus" by Ben) to 2026-09-14.
```

That moves the poem's last turn as of the entry's day, unless it's held. It keeps its draft, reviewers
and price, every report goes by the new deadline, and `show` adds the first one. A returned turn is
charged again, so it isn't extended while its author lacks the credit and could earn some, unless it
was taken in advance. Then they just owe for it again. A backdated extension can't run into the
draft's next turn.

These never make a draft different: line endings, blank lines before its first line, space at the
end of a line or of the poem, how an accent is stored, and U+200B or U+FEFF anywhere. A draft of
nothing else is blank. Any other change counts, however slight: an indent, a capital, a look-alike
letter or another invisible character. Whether it's a real revision is for the teacher to judge.

These never make a name different: case, space at either end, how an accent is stored, and U+200B or
U+FEFF anywhere. A name of nothing else is blank. I, i, İ and ı are one letter, so "AYDIN" finds Aydın,
but "Sıla" and "Sila" are one name too. Accents count, and other look-alike characters still make
different names.

The class is kept in workshop.json, or in the file that `--book` names. The exit code is 1 if the
class refuses a command, and 2 for a wrong command line or a file that can't be used. That
includes a book that was edited to have an entry that the class would refuse, and the message names
the entry. Only what an earlier version saved is excused, in the ways that NOTES.md gives. The file
itself says which entries those are, so this catches a slip and not a determined forger. The command
won't log an entry on a future date, but it still reads a book that has one.

## The library

It reads no file and no clock. `Workshop` in src/workshop.stet takes every change, `standing.of`
gives a student's standing and `standing.of_class` everyone's, `pick.reviewers` chooses the reviewers
for `take_turn`, and `owed.critiques` lists what's owed. `Book` in src/book.stet adds saving and undo,
and its `log_picked` picks and logs in one call. When you backdate `take_turn` or `extend_turn`, pass
today's date as `logged`. From a module in src/:

```stet
import time { Date }
import ./poem { DraftId, Writing }
import ./policy { Policy }
import ./standing { Task }
import ./workshop { Workshop }

pub fn first_day(on: Date) -> Task {
  var class = Workshop.new(Policy { turn_price: 1 })
  ana = class.enroll("Ana")
  ben = class.enroll("Ben")
  poem = class.add_poem(ana, "Low Tide", Writing { text: "The sea goes out.", on })
  comment = Writing { text: "Which sea?", on }
  _ = class.add_critique(DraftId { poem, number: 1 }, :student(ben), comment)
  standing.of(class, ana, on).next  // :reply(1, 1)
}
```

## What's proved, and what isn't

These are proved of the library, for every input and any order of logging. Their limits come after.

Credit:

- Nobody has credit for their own draft, or twice for one draft, and each credit is for a critique
  that was logged. Any other critique by a student earns one, if they're under the limit.
- Nobody's credit from one classmate rises above the teacher's limit.
- A student's credit is what they've earned, less the price of each turn that wasn't returned.
- A student gets a new turn only with the credit for it, or when they have nothing to critique, which
  means that no classmate's latest draft would earn them a credit. In either case they aren't refused
  for lack of credit.
- A backdated turn can use the credit from any returned turn that wasn't open on its day.

Turns and deadlines:

- A turn goes to the last draft that's dated on or before its day. It's refused as too early only if
  there's none, and as already in workshop only if another turn on that poem shares a day with it.
- A reviewer's critique of the turn's draft is on time from the turn's first day through its deadline.
  That's so even if it was logged before the turn, unless it answered an earlier one. A reviewer's
  answer is their first on-time critique.
- A turn is returned just when its deadline has passed and a reviewer, away or not, wasn't on time. A
  late critique doesn't change that.
- A standing counts a deadline as missed just when it has passed, the reviewer wasn't on time, they
  weren't away that day, and they critiqued no later draft of the poem on any of the turn's days.
- One critique never answers two turns, and a draft never has two turns open at once.
- What's owed has every critique that an open turn awaits and no other, by deadline, and marks just
  those who are away on it.

Extensions:

- An extension moves the deadline of the poem's last turn as of its day, and changes no other turn.
- It needs a turn that isn't held, and a later deadline that isn't before the extension's own day.
  Given those, it can only be refused as already in workshop or for lack of credit, and never for
  credit if the turn was in advance when it was logged. The rest of when those two refusals happen is
  only tested.
- It makes nobody's on-time critique late, for any turn, and changes no turn's reviewers.
- On the day that it's logged, it adds no debt for anyone who has something to critique, unless it's
  their own turn in advance. Nor does it on the day that it's dated, leaving out later turns that have
  since been returned.

Absences and picking:

- An absence covers all of its days. `back` is refused just when the student isn't away that day, and
  afterward they aren't. Neither changes anybody's credit, and no other entry changes who's away.
- Nobody is picked for their own poem, twice, or for a turn with a day on which they're logged as
  away. The named reviewers come first, and the rest are picked in the order that NOTES.md gives.
  There are as many as were asked for, or else everyone who's free and the teacher.

Poems and tasks:

- A draft counts as a revision only if someone else critiqued an earlier, different draft of that
  poem on or before its date. It does count if it's the first new text after a critique, and that
  critique never makes a second revision.
- No two of a student's poems have the same text.
- A portfolio is complete just when it has the finished poems and the turns that the teacher asked
  for. A returned turn counts.
- Every student has a next task, and the review that's due soonest comes first. The task can be done:
  a reply is to an unanswered critique, a revision has feedback to follow, a critique for credit earns
  one, a turn needs no more credit, and a wait is for an open turn.
- Nobody's task is "Nothing" while they owe credit and have something to critique. With a complete
  portfolio, the only other tasks are a review and, for someone who owes, a critique for credit.
- `Workshop.draft_to_critique` chooses the first draft in NOTES.md's order, given the offers made so
  far. That a standing shows that draft, after the offers to earlier students, is only tested.

What's been logged:

- No entry takes away a credit that was earned, or loses a draft, a critique or a reply. None alters a
  turn's reviewers or other terms, except that an extension makes its deadline later.
- A refused entry changes nothing in the book.
- A newly enrolled name matches no other student's, even in an older book. Which names match is only
  tested.

The limits of those proofs:

- Credit is checked when a turn or an extension is logged, so an author can still end up in debt. A
  returned turn is charged again if its missing critiques are then logged with on-time dates, and a
  backdated extension makes more dates on time.
- The credit for a backdated turn or extension relies on the library being told the day of logging.
  That the command tells it is only tested.
- An earlier version's entries may have overlapping turns or repeated texts. In a book that has
  either, the rule against it isn't proved for later entries.
- A turn that an earlier version saved may be short of credit, or free, in the cases that NOTES.md
  gives. It's proved that its author must have two turns on one draft, or a turn that was logged after
  a critique from its first day. It's also proved that a new entry is never counted as an earlier
  version's. How much is excused is only tested.

Only tested:

- Which other entries are accepted or refused. Also the rest of the order of tasks, which stage a poem
  is given, and counting replies. These are compared with a plain model on generated terms, with
  backdated entries and repeated texts.
- That one student's standing has the same task as the class's, and that what's owed has no repeats
  and breaks ties in the right order. These are compared with that model too.
- That picked reviewers are saved, and read back as the same people.
- That logging a draft's turns and critiques in another order changes no standing, so long as each
  turn is accepted and the turns of one day keep their order.
- That earlier versions' books still open, that each spelling still finds the same student there, and
  that no later entry gets their excuses.
- That following the next tasks finishes a portfolio with every classmate absent and each new turn
  returned, as long as the teacher gives the feedback.
- That a saved book reads back as the same class, and that undo restores the one before.
- That a poem saved from another editor is the same text, and that a real change makes a new one.
- That a poem, a draft or a reply is stored as it was given, apart from that evening out, and that
  piped text reaches the book whole.
- Matching names to students, and all that the command reads and prints.
- That the book survives a crash, a power loss, a failing disk and two runs at once.
- Speed: each command takes about 0.2 s with 40 students, 3,000 drafts, 9,000 critiques, 4,000
  absences and 3,000 extensions. It takes about 4 s at that size if 1,000 turns were taken in
  advance, extended or not, and 2 s if one draft has 300 turns on one day, as measured by hand.

Checked at run time: a saved book is replayed through the same rules each time that it's read. Only
an earlier version's entries have that exception, and may keep the overlapping turns, repeated texts,
invisible drafts and now-refused names that it accepted. A `Student` passed to a change has to be on
that class's roster.

NOTES.md has the smaller rules. REVIEWS.md has what the last review found.
