# Notes

## Open questions about the spec
None.

## Rules that must always hold
1. I earn credit at most once for a classmate's draft, and never for my own.
2. I can't earn more credit from one friend's drafts than the teacher's limit.
3. My poem counts as revised only if the new draft follows someone else's feedback on an earlier one.
4. A reviewer's missed deadline never costs me a turn.
5. I get a turn only by paying for it in critiques, and in advance only if I've nothing to critique.
   One critique never answers two turns.
6. I always have a next task, and I can finish my portfolio even if every classmate is absent.
7. What the teacher has logged is never lost or half saved.
8. If I critiqued the turn's draft or a later one on time, I'm never marked as having missed the
   deadline, whichever was logged first.
9. I can't hand in one text as two of my poems.
10. I'm never picked for days when I'm already logged as away, or blamed for a deadline that fell
    while I was away.
11. Once picked, a turn's reviewers never change.
12. Logging an absence changes nobody's credit.
13. An extension never makes my on-time critique late.
14. An extension never changes who a turn's reviewers are.
15. I'm never told that I have nothing to do while I owe credit and have something to critique.
16. No two names that match can be newly enrolled as two students.

## Other rules
- The limit between two friends is a number that the teacher sets, for the whole term and for each
  direction, so that one friend can't use up the other's share.
- A student with nothing to critique may take a turn in advance, and later critiques pay it off. The
  teacher may also critique, and be a turn's reviewer.
- A portfolio needs a number of finished poems and of turns, and each finished poem a number of
  revisions and of replies.
- A draft follows feedback if it came after a critique and differs from the draft critiqued, whether
  or not it takes the advice.
- One missed deadline returns the whole turn, and the author keeps the critiques that did come.
- Any draft can be critiqued, in a turn or not. A turn is what obliges named reviewers to respond.
- A critique that's late, repeated or over the limit is still feedback. A late one still earns credit.
- A missed deadline is counted in the reviewer's standing, and has no other penalty. It isn't counted
  if they were away on that very day, whenever the absence was logged. The turn is still returned.
- Nor is it counted if they critiqued a later draft of that poem from the turn's day through its
  deadline, even if that critique answers another turn. It doesn't answer this one, which still
  awaits them and is still returned.
- `show` gives a returned turn's reasons in this order: who missed it, who was away, and who critiqued
  a later draft. Someone who did that and was away is given only as away.
- An absence is for the entry's day, or through `--until`, which may be in the future but not before
  that day. Absences may overlap. The teacher can't be away, and an away student can do everything.
- `back` ends, on the day before its own, each absence logged so far that covers its day. One that
  starts later, or is logged later, stands. It's refused for a student who isn't away on its day.
- `--pick` never takes the author, anyone named, or anyone away on any day from the turn's through
  its deadline. It prefers those who would earn a credit for the turn's draft, then those awaited by
  the fewest turns due on or after its day, then the reviewers of the fewest turns, then the first
  enrolled. If there are too few, it takes them all and adds the teacher, unless the teacher is named.
- The book saves picked reviewers by name, like any others. If the turn is refused with them, no
  others are tried. The teacher can still name an away student.
- `owed` has a line for each critique that an open turn awaits, by deadline, then the turn logged
  first, then the turn's order of reviewers. Its "(away)" goes by the deadline, and a standing's by
  the report's day.
- A critique is on time from the day of the turn through the day that it's due, and has to address
  the turn's own draft to answer it. One from the first day is on time though it was logged before the
  turn, unless it answered an earlier turn. A turn that's held at once is paid for like any other.
- A reviewer's answer is their first on-time critique, going by the dates. So a backdated critique can
  take the place of one turn's answer, and leave that one free to answer the next turn.
- A turn that's backdated so as to share an answer with another is refused as already in workshop,
  even if the reviewer wrote a second critique.
- A turn goes to the last draft that's dated on or before its day, of those logged so far, and stays
  there. One that's dated before the first draft is refused.
- A draft has one open turn at a time. That goes by the dates: a turn is open until its deadline, or
  until its last reviewer answers. So the critiques that ended one turn early have to be logged
  before a turn that follows within its deadline.
- An extension moves the deadline of the poem's last turn that opened on or before its day, on any
  draft, of those logged so far. Of two from one day, that's the one logged later. It's refused if
  there's none, if the turn is held (even by a critique dated after the extension), or if the new
  deadline isn't after the turn's or is before the extension's day.
- An extended turn keeps its draft, reviewers and price, whoever is away, and counts once. Every rule
  and report goes by its newest deadline alone, and `show` adds the first.
- An extension is refused as already in workshop if the turn would still be open when a later one on
  its draft opened, or would gain a critique that answers another turn.
- Extending a turn that was returned by the extension's day takes the credit that a new turn would on
  that day, at the turn's own price. An extension that's backdated to when the turn was open takes
  today's credit, but only if it undoes the return as of today, or of a day when the author took
  another turn. Either way, an author who lacks it is refused, so that one credit doesn't buy two
  turns, unless they have nothing to critique. Then they owe it.
- That refusal never applies to a turn that was in advance when it was logged, even for just part of
  its price, and whatever its author has earned or spent since. They owe for it again.
- Only what an earlier version saved is excused from a rule. The book records how many entries that
  was when this version first adds or undoes one, with a second count for the rule on names. Any later
  entry that the class would refuse makes the book unreadable. A file that lacks a count is taken to
  be all from before that count's rules.
- An older book is still read if it has a turn that would now be refused. One from the first version
  that overlaps a held turn is kept, and is free if a critique had already answered it. One that
  takes a later turn's answer is kept, and the later turn needs another. One that was bought with
  credit returned or waived by mistake is kept, and its author owes for it. It only counts as in
  advance if they had nothing to critique.
- With every classmate absent, a poem's feedback has to come from the teacher. Until it does, each
  returned turn is followed by the task of taking another.
- A turn counts toward the portfolio as soon as it's taken, and still does if it's returned. So one
  turn's price can meet any number of required turns.
- A returned turn is charged again if its missing critiques are logged with dates that were on time.
  An author who has spent that credit then owes it.
- "Nothing to critique" looks only at each poem's latest draft, though older drafts earn credit too.
- One revision follows all the critiques that were waiting, so the next needs new feedback. A draft
  that goes back to the very text that was critiqued leaves that critique waiting.
- A critique or a reply from standard input loses its final line ending, and a byte-order mark at its
  start. It's blank if a draft of that text would be.
- An author can't critique their own poem, and replies at most once to each critique.
- A draft is refused if it's the same as the poem's latest, or as any draft of another poem by its
  author. An older book that has such a draft is still read, and two poems with one text both count.
- What README.md says never makes a text different doesn't in an older book either, so a revision can
  stop counting there. A draft of only invisible characters is kept in one, and can count as a
  revision. The book keeps each text as it was handed in.
- Entries can be backdated, in any order, but not to before the draft or critique that they depend
  on. On the same day, the one logged first came first, except that a critique can answer a turn
  that's logged after it. The command refuses to log an entry on a date after today.
- A book that has a future date is still read, and that entry counts like any other. So a draft from
  the future can be offered for credit, though it can't be critiqued before its date.
- A backdated turn is paid for with the credit logged so far. That includes what has come back from
  returned turns, except from one that was open on the backdated day.
- A report's `--on` only sets the day for judging deadlines and who is away, and doesn't hide later
  entries. So `owed` for a past day lists a turn that opened after it, and leaves out a critique that
  has come in on time since.
- A new price or limit applies from then on. A new portfolio requirement applies to all work.
- Rules have no dates, so a backdated turn pays the price in force when it's logged. A change of rules
  with `--on` is a wrong command line. `init`, `enroll`, `undo` and showing the rules ignore `--on`.
- The defaults are 2 credits for a turn, 3 from one classmate, and a portfolio of 2 turns and 3
  poems, each with 1 revision and 1 reply.
- No student can enroll as "teacher" or "the teacher". Only "teacher" names the teacher in a command.
- An older book keeps each student whose name would now be refused, and each spelling that found them
  still does. Any other spelling is tried again without U+200B and U+FEFF, and then finds the first
  enrolled whose name matches. But a blank one finds nobody, and a match for "teacher" is the teacher.
- The next task is the first that applies: the review that's due soonest; a reply or a revision; a
  turn for a poem that needs feedback, or a critique to pay for it; a new poem; a turn that the
  portfolio lacks, or a new poem for it if turns are all that's lacking and every poem is in one;
  waiting for feedback; a critique for credit, if they owe some on the report's day. Among poems, the
  first logged comes first, and a poem's reply comes before its revision.
- A portfolio counts as finished even if its student owes credit.
- Drafts are dealt out in order of enrollment, to the students whose next task is to critique for
  credit. Each gets the latest draft with the least feedback, of those that would earn them a credit.
  That counts its critiques, those that its open turns await (even from someone who is away), and the
  offers to earlier students who aren't away. A draft whose author is away is offered only if there's
  no other, and ties go to the lowest poem number.
- The library is the modules in src/, and isn't a package that `stet add` can fetch.
