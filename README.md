# Poetry Workshop Turns

This is a library and a small command for a poetry class in which students earn feedback by giving
it. The teacher logs drafts, critiques, replies and turns. The program keeps count, and gives every
student a standing and a next task, without letting an absent classmate hold anyone up.

- A student earns a **credit** by critiquing a classmate's draft, up to a limit for each classmate.
- Credits buy a **turn**, in which reviewers owe a critique by a deadline. The turn is **held** if
  they are all on time. Otherwise it's **returned**, and the author has the credits back.
- A student with nothing to critique may take a turn **in advance**, and pays for it later.
- A new draft is a **revision** if it follows a critique. A poem is finished once it has enough
  revisions and replies, and a **portfolio** once it has enough finished poems and turns.

## Running a class

Build the command, put it on your PATH, and go to an empty folder:

```sh
stet build -o poetry
export PATH="$PWD:$PATH"
cd "$(mktemp -d)"
```

In this class, one critique buys a turn, and a portfolio needs one poem and one turn. Ana critiques
Ben's poem, spends her credit on a turn with Ben and Cy, and then replies to Ben and revises:

```sh
poetry init --turn-price 1 --poems 1 --turns 1
poetry enroll Ana Ben Cy
echo 'The sea goes out.' | poetry poem Ana 'Low Tide' - --on 2026-09-01
echo 'Late again.' | poetry poem Ben 'The Bus' - --on 2026-09-01
poetry critique 2 --draft 1 --by Ana 'Who is late?' --on 2026-09-02
poetry turn 1 Ben Cy --due 2026-09-05 --on 2026-09-02
poetry critique 1 --draft 1 --by Ben 'Which sea?' --on 2026-09-03
poetry reply 1 --critique 1 'The Baltic.' --on 2026-09-04
echo 'The Baltic goes out.' | poetry revise 1 - --on 2026-09-04
poetry standing
```

The last command prints this table. Cy missed the deadline, so Ana has her credit back.

```text
Student  Credit  Turns  Poems  Missed  Next
Ana           1    1/1    1/1       0  Nothing. The portfolio is finished.
Ben           1    0/1    0/1       0  Reply to critique 1 of poem 2 ("The Bus" by Ben).
Cy            0    0/1    0/1       1  Write a new poem.
```

The class is kept in a **book**, which is the file workshop.json, or the one that `--book` names.
Poems are numbered in the order that they were logged, and an entry without `--on` is dated today. A
draft comes from a file, and a critique or a reply from the command line. For `-`, each comes from
standard input. The teacher can critique and review too, under the name `teacher`.

`poetry standing Ana` reports on one student, `poetry show 1` prints a poem's history, `poetry rules`
shows or changes the rules, and `poetry undo` takes back the last entry. `--help` lists every option.
The exit code is 1 if the class refuses a command, and 2 for a wrong command line or a file that
can't be used.

### Absences, picked reviewers and more time

`--pick` chooses reviewers from the students who aren't away, besides any that you name. Carry on
with the same class:

```sh
poetry enroll Dee
poetry away Cy --until 2026-09-12 --on 2026-09-07
poetry turn 2 --pick 2 --due 2026-09-10 --on 2026-09-07
poetry away Ana --on 2026-09-10
poetry owed --on 2026-09-08
```

Cy is away, so Dee and Ana are picked. Ana's absence was logged too late to change that, but she
won't be blamed for the deadline. `poetry back Cy` would end Cy's absence early.

```text
2026-09-10 Dee: draft 1 of poem 2 ("The Bus" by Ben)
2026-09-10 Ana (away): draft 1 of poem 2 ("The Bus" by Ben)
```

You can give that turn a few more days, even after it has been returned. Ben then pays for it again.

```sh
poetry extend 2 --due 2026-09-14 --on 2026-09-11
```

```text
Extended the turn on draft 1 of poem 2 ("The Bus" by Ben) to 2026-09-14.
```

### Limits that you may meet

- A deadline can only be shortened by undoing its entry, and so every entry since.
- Logging out of date order can get a turn or an extension refused that would have been accepted in
  order. A critique that's logged twice, before and after a new draft, can make two revisions.
- A returned turn gives back what it cost, which may not cover a new price. An extension doesn't say
  when it leaves the author in debt.
- A repeated option keeps only its last value, so `--by Ben --by Cy` logs only Cy's critique.
- Some characters, such as the right-to-left mark, are shown as U+FFFD, though the book has them
  whole.
- A critique or a reply is checked less on the command line than when it's piped in. One that has
  only U+200B, or isn't UTF-8, is refused only if it's piped.

NOTES.md has the finer rules, such as which names and texts count as the same.

## Using the library

The library is the modules in src/, and isn't a package that `stet add` can fetch. It reads no file
and no clock. This example is for a module in that folder:

```stet
import time { Date }
import ./poem { DraftId, Writing }
import ./policy { Policy }
import ./standing { Task }
import ./workshop { Workshop }

pub fn first_day(on: Date) -> Task {
  var class = Workshop.new(Policy { turn_price: 1 })
  ana = class.enroll("Ana")
  ben = class.enroll("Ben")
  poem = class.add_poem(ana, "Low Tide", Writing { text: "The sea goes out.", on })
  comment = Writing { text: "Which sea?", on }
  _ = class.add_critique(DraftId { poem, number: 1 }, :student(ben), comment)
  standing.of(class, ana, on).next  // :reply(1, 1)
}
```

`Workshop` in src/workshop.stet takes every change. When you backdate its `take_turn` or
`extend_turn`, pass today's date as `logged`. `standing.of` gives a student's standing and
`standing.of_class` everyone's, `pick.reviewers` chooses the reviewers for `take_turn`, and
`owed.critiques` lists what's owed. `Book` in src/book.stet adds saving and undo, and its `log_picked`
picks and logs in one call. A `Student` that you pass to a change has to be on that class's roster,
which is checked at run time.

## What's proved

`stet prove` proves the three promises of SPEC.md, for every input to the library and any order of
logging:

1. **A student earns credit at most once for a classmate's draft, and never for their own.**
2. **A poem counts as revised only if the new draft follows feedback on an earlier one.** Someone
   else must have critiqued an earlier, different draft, on or before the new one's date.
3. **A reviewer's missed deadline never costs the author a turn.** The author has the whole price
   back, and the turn still counts toward their portfolio.

These are proved of the library too, and `stet prove --list-claims` lists every claim:

- A student's critique earns a credit unless they have one for that draft, or have reached the
  teacher's limit with that classmate. Nobody's credit from one classmate rises above that limit.
- A new turn is refused for credit only if its author is short and has something to critique, and
  such an author never gets one.
- One critique never answers two turns, a draft never has two turns open at once, and no two of a
  student's poems have the same text.
- A deadline counts against a reviewer just when it has passed without their answer, they weren't
  away that day, and they critiqued no later draft on the turn's days.
- An extension makes no on-time critique late and changes nobody's reviewers. An absence changes
  nobody's credit.
- Nobody is picked for their own poem, twice, or for a day when they're logged as away. Reviewers are
  picked in the order that NOTES.md gives, and `Workshop.draft_to_critique` chooses a draft in the
  order given there.
- What's owed has every critique that an open turn awaits, and no other.
- A portfolio is complete just when it has all that the teacher asked for. Every student has a next
  task, which is never "Nothing" while they owe credit and have something to critique.
- No entry takes away a credit that was earned, or loses a draft, a critique or a reply. A refused
  entry changes nothing, and a newly enrolled name matches no other student's.

The proofs have two limits. Credit is checked when a turn or an extension is logged, so an author can
still end up in debt, as when a returned turn's critiques turn out to have been on time. And a book
from an older version of the program may have the entries that NOTES.md excuses, such as a turn that
wasn't paid for. If it has overlapping turns or repeated texts, the rule against those isn't proved
for its later entries either.

## What's only tested

`stet test --scripts` tests the rest:

- Generated terms are compared with a plain model. That checks which other entries are refused, the
  order of tasks, each poem's stage, the count of replies and the draft that a standing offers.
- Following the next tasks finishes a portfolio with every classmate absent, as long as the teacher
  gives the feedback.
- Logging a draft's turns and critiques in another order changes no standing, so long as each turn is
  accepted and the turns of one day keep their order.
- A saved book reads back as the same class, undo restores the one before, and older books still open.
  The book survives a crash, a power loss, a failing disk and two runs at once.
- Which names or texts count as the same is only tested. So is all that the command reads and prints,
  including that it tells the library the day of logging.
- A script runs the commands on a book with 40 students, 3,000 drafts and 9,000 critiques. Each took
  0.2 s or less when it was last timed, or about 1 s if 1,000 turns were taken in advance.
