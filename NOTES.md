# Notes

## Rules that must always hold
1. I earn credit at most once for a classmate's draft, and never for my own.
2. I can't earn more credit from one friend's drafts than the teacher's limit.
3. My poem counts as revised only if the new draft follows someone else's feedback on an earlier one.
4. A reviewer's missed deadline never costs me a turn.
5. I get a turn only by paying for it in critiques, and in advance only if I've nothing to critique.
   One critique never answers two turns.
6. I always have a next task, and I can finish my portfolio even if every classmate is absent.
7. What the teacher has logged is never lost or half saved.
8. If I critiqued the turn's draft or a later one on time, I'm never marked as having missed the
   deadline, whichever was logged first.
9. I can't hand in one text as two of my poems.
10. I'm never picked for days when I'm already logged as away, or blamed for a deadline that fell
    while I was away.
11. Once picked, a turn's reviewers never change.
12. Logging an absence changes nobody's credit.
13. An extension never makes my on-time critique late.
14. An extension never changes who a turn's reviewers are.
15. I'm never told that I have nothing to do while I owe credit and have something to critique.
16. No two names that match can be newly enrolled as two students.

## Other rules

### What the teacher sets
- The defaults are 2 credits for a turn, 3 from one classmate, and a portfolio of 2 turns and 3
  poems, each with 1 revision and 1 reply. The limit between two friends is for the whole term and
  for each direction, so that one friend can't use up the other's share.
- Rules have no dates. A new price or limit applies to whatever is logged from then on, even if it's
  backdated, and a new portfolio requirement applies to all work. A change of rules with `--on` is a
  wrong command line, while `init`, `enroll`, `undo` and showing the rules ignore it.

### Names and texts
- Names match whatever their case, the space at either end, how an accent is stored, and any U+200B
  or U+FEFF. A name of nothing else is blank. I, i, İ and ı are one letter, so "AYDIN" finds Aydın,
  and "Sıla" is "Sila". Accents and other look-alike characters make different names. No student can
  enroll as "teacher" or "the teacher", though only the first names the teacher in a command.
- Drafts have the same text whatever their line endings, blank lines before the first, space at the
  end of a line or of the poem, how an accent is stored, and any U+200B or U+FEFF. A draft of nothing
  else is blank. Any other change counts, however slight. The book keeps each as it was handed in.
- A critique or a reply from standard input loses its final line ending, and a byte-order mark at its
  start. It's blank if a draft of that text would be.

### Drafts and critiques
- A draft is refused if it's the same as the poem's latest, or as any draft of another poem by its
  author.
- Anyone but the author can critique any draft, in a turn or not, and the author replies at most once
  to each critique. One that's late, repeated or over the limit is still feedback, and a late one
  earns credit. So does one of an earlier draft, but "nothing to critique" looks only at the latest.
- A revision follows all the critiques that were waiting, whether or not it takes their advice, so
  the next needs new feedback. A draft that goes back to the very text that was critiqued leaves that
  critique waiting.

### Turns
- A turn goes to the last draft that's dated on or before its day, of those logged so far, and stays
  there. It counts toward the portfolio at once, and the portfolio can be finished while it's unpaid.
- A reviewer's answer is their first critique of that draft, by date, from the turn's day through its
  deadline. One from the first day counts though it was logged before the turn, unless it answered an
  earlier turn. So a backdated critique can replace one turn's answer, and free it to answer the next.
- A turn is open until its deadline, or until its last reviewer answers. A turn or an extension is
  refused as already in workshop if, by the dates logged so far, two turns on a draft would be open
  at once or would share an answer, even if the reviewer wrote a second critique.

### Returned turns
- One missed deadline returns the whole turn, whatever the excuse. The author keeps the critiques
  that came, and the turn still counts, so one turn's price can meet any number of required turns.
  It's charged again if its missing critiques are logged with on-time dates, even if that means debt.
- A missed deadline is counted in the reviewer's standing, and has no other penalty. It isn't counted
  if they were away on that very day, whenever that was logged, or critiqued a later draft of the poem
  on one of the turn's days, even in answer to another turn. `show` gives who missed it, then who was
  away, and then who critiqued a later draft. Someone with both excuses is given only as away.

### Extensions
- An extension moves the deadline of the poem's last turn that opened on or before its day, on any
  draft, of those logged so far. Of two from one day, that's the one logged later. It's refused if
  there's none, if the turn is held (even by a critique dated after the extension), or if the new
  deadline isn't after the turn's or is before the extension's day.
- An extended turn keeps its draft, reviewers and price, whoever is away, and counts once. Every rule
  and report goes by its newest deadline alone, and `show` adds the first.
- Extending a turn that was returned by the extension's day takes the credit that a new turn would on
  that day, at the turn's own price. An extension that's backdated to when the turn was open takes
  today's credit, but only if it undoes the return as of today, or of a day when the author took
  another turn. An author who lacks that credit is refused. They owe it instead if they have nothing
  to critique, or if the turn was in advance when it was logged, even for part of its price.

### Dates and backdating
- Entries can be backdated, in any order, but not to before the draft or critique that they depend
  on. Within a day, the one logged first came first, except that a critique can answer a turn that's
  logged after it.
- A backdated turn is paid for with the credit logged so far. That includes what has come back from
  returned turns, except from one that was open on the backdated day.
- The command logs nothing on a date after today, but such an entry in a book counts like any other.
  So a draft from the future can be offered for credit, though it can't be critiqued before its date.
- A report's `--on` only sets the day for judging deadlines and who is away, and doesn't hide later
  entries. So `owed` for a past day lists a turn that opened after it, and leaves out a critique that
  has come in on time since.

### Absences and picking
- An absence is for the entry's day, or through `--until`, which may be in the future but not before
  that day. Absences may overlap, and stop no student from working or being named as a reviewer. The
  teacher can't be away. `back` ends, on the day before its own, each absence logged so far that
  covers its day, and is refused if there's none.
- `--pick` never takes the author, anyone named, or anyone away on any day from the turn's through
  its deadline. It prefers those who would earn a credit for the turn's draft, then those awaited by
  the fewest turns due on or after its day, then the reviewers of the fewest turns, then the first
  enrolled. If there are too few, it takes them all and adds the teacher, unless the teacher is named.
  They're listed after those who were named. If the turn is refused with them, no others are tried.

### Tasks and what's owed
- The next task is the first that applies: the review that's due soonest; a reply or a revision; a
  turn for a poem that needs feedback, however many were returned, or a critique to pay for it; a new
  poem; a turn that the portfolio lacks, or a new poem for it if turns are all that's lacking and
  every poem is in one; waiting for feedback; a critique for credit, if they owe some on the report's
  day. Among poems, the first logged comes first, and a poem's reply comes before its revision.
- Drafts are dealt out in order of enrollment, to the students whose next task is to critique for
  credit. Each gets the latest draft with the least feedback, of those that would earn them a credit.
  That counts its critiques, those that its open turns await (even from someone who is away), and the
  offers to earlier students who aren't away. A draft whose author is away is offered only if there's
  no other, and ties go to the lowest poem number.
- `owed` has a line for each critique that an open turn awaits, by deadline, then the turn logged
  first, then the turn's order of reviewers. Its "(away)" goes by the deadline, and a standing's by
  the report's day.

### Edited and older books
- A book is replayed through the rules each time that it's read. An entry that the class would refuse
  makes it unreadable, and the message names that entry, unless an older generation of the program
  saved it and has an excuse. The file counts those entries once it's added to or undone, and a file
  that lacks a count is all that old. So this catches a slip, and not a determined forger.
- The first and second generations keep each student whose name would now be refused, and each
  spelling that found them still does. Any other spelling is tried again without U+200B and U+FEFF,
  and then finds the first enrolled whose name matches. But a blank one finds nobody, and a match for
  "teacher" is the teacher.
- The first generation also keeps a draft that repeats another, and two poems with one text both
  count. Texts are compared as they are today, so a revision can stop counting. A draft of only
  invisible characters is kept too, and can count as a revision.
- It keeps three kinds of turn as well. One that overlaps a held turn is free if a critique had
  already answered it. One that takes a later turn's answer leaves that turn needing another. One
  that was bought with credit returned or waived by mistake is owed for, and only counts as in advance
  if its author had nothing to critique.
