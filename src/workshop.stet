// A whole class: its students, their poems, their credit, turns and absences. Every change to a
// class goes through here. Poems are numbered from 1, in the order that they were logged.
part workshop/offers, workshop/payment, workshop/turns, workshop/older

import time { Date }
import unicode
import ./answers
import ./attendance { Attendance }
import ./credit { Ledger, Review, Verdict }
import ./poem { Critique, DraftId, Poem, Writing }
import ./policy { Policy }
import ./refusal { Refusal }
import ./roster { Critic, Roster, Student }
import ./turn { Turn }
import ./verse

pub type Workshop {
  pub readonly policy: Policy,
  pub readonly roster: Roster = Roster.new(),
  pub readonly poems: List<Poem> = [],
  pub readonly ledger: Ledger = Ledger.new(),
  pub readonly turns: List<Turn> = [],
  pub readonly attendance: Attendance = Attendance.new(),
}
  // Each credit is for a critique that was logged, and names the poem's real author.
  claim every credit in @ledger.credits {
    1 <= credit.draft.poem <= @poems.size and is_backed(credit, @poems[credit.draft.poem - 1])
  }
  claim answers.is_numbered(@turns)
  // A turn awaits just those of its reviewers who weren't on time, whichever was logged first. It
  // has the first on-time critique of each of the others.
  claim every taken in @turns {
    1 <= taken.draft.poem <= @poems.size
      and is_up_to_date(taken, @turns, @poems[taken.draft.poem - 1])
  }
  // No two friends go over the teacher's limit. If it has been lowered, they keep what they had.
  claim every method {
    every reviewer: Student, author: Student {
      credit.between(@ledger.credits, reviewer, author)
        <= max(@policy.pair_limit, credit.between(old @ledger.credits, reviewer, author))
    }
  }
  // No change takes away a credit, or loses a draft, a critique or a reply. None alters a turn's
  // terms, except that an extension makes its deadline later.
  claim every method { keeps_history(old self, self) }
  claim every method except [extend_turn] {
    every at, taken in old @turns { @turns.get(at)?.due == taken.due }
  }
  // No new entry lets one critique answer two turns, or has two open on a draft at once.
  claim every method except [restore_turn] {
    if has_separate_turns(old self) { has_separate_turns(self) }
  }
  // No new entry lets one text count as two of an author's poems.
  claim every method except [restore_poem, restore_draft] {
    if has_distinct_poems(old self) { has_distinct_poems(self) }
  }
  // No other entry changes who was away.
  claim every method except [mark_away, mark_back] { @attendance == old @attendance }

spec fn has_separate_turns(class: Workshop) -> Bool {
  every taken in class.turns {
    class.poems.get(taken.draft.poem - 1) is some(reviewed)
      and answers.is_apart(taken, class.turns, reviewed.critiques)
  }
}

spec fn has_distinct_poems(class: Workshop) -> Bool {
  every at, one in class.poems {
    every other_at, other in class.poems {
      if at != other_at and one.author == other.author {
        every draft in one.drafts { not other.drafts.any(same => same.text == draft.text) }
      }
    }
  }
}

spec fn keeps_history(before: Workshop, after: Workshop) -> Bool {
  after.ledger.credits.size >= before.ledger.credits.size
    and after.turns.size >= before.turns.size
    and after.poems.size >= before.poems.size
    and (every at, credit in before.ledger.credits { after.ledger.credits[at] == credit })
    and (every at, taken in before.turns { turn.keeps_terms(taken, after.turns[at]) })
    and (every at, earlier in before.poems { poem.keeps_history(earlier, after.poems[at]) })
}

spec fn is_backed(credit: Review, poem: Poem) -> Bool {
  credit.author == poem.author and any critique in poem.critiques {
    critique.critic == :student(credit.reviewer) and critique.draft == credit.draft.number
  }
}

spec fn is_up_to_date(taken: Turn, turns: [Turn], poem: Poem) -> Bool {
  taken.author == poem.author
    and taken.earlier_critiques <= poem.critiques.size
    and turn.is_settled(taken, turns, poem.critiques)
}

// What came of logging a critique. The teacher's has no verdict, since only students earn credit.
pub data Receipt { number: Int, verdict: Verdict? }

pub fn Workshop.new(policy: Policy) -> Workshop { Workshop { policy } }

// Credit that has been earned is kept, and past turns keep their price.
pub fn Workshop.set_policy(edit self, policy: Policy) { @policy = policy }

pub fn Workshop.enroll(edit self, name: Str) -> Student { @roster.enroll(name) }

// The student is away on both days, and those between.
pub fn Workshop.mark_away(edit self, student: Student, on: Date, until: Date) {
  require @roster.has(student)

  claim fails == (until < on)
  claim if fails { identical(self, old self) }
  claim if succeeds {
    every day: Date {
      if on <= day <= until { attendance.was_away(@attendance, student, day) }
    }
  }

  claim has_same_credit(old self, self)

  @attendance.add(student, on, until)
}

// Ends each of the student's absences that covers this day, on the day before.
pub fn Workshop.mark_back(edit self, student: Student, on: Date) {
  require @roster.has(student)

  claim fails == not attendance.was_away(old @attendance, student, on)
  claim if fails { identical(self, old self) }
  claim not attendance.was_away(@attendance, student, on)
  claim has_same_credit(old self, self)

  if not @attendance.is_away(student, on) { fail Refusal.not_away(@roster.name(student), on) }
  @attendance.end(student, on)
}

// Whether everyone has earned the same, and has the same to spend on any day.
spec fn has_same_credit(before: Workshop, after: Workshop) -> Bool {
  after.ledger.credits == before.ledger.credits and every student: Student, today: Date {
    unspent(after, student, today) == unspent(before, student, today)
  }
}

pub fn Workshop.poem(self, number: Int) -> read Poem {
  if not 1 <= number <= @poems.size { fail Refusal.no_such_poem(number) }
  @poems[number - 1]
}

// Returns the new poem's number.
pub fn Workshop.add_poem(edit self, author: Student, title: Str, draft: Writing) -> Int {
  require @roster.has(author)

  tidy = tidied(draft)
  @refuse_repeat(author, @poems.size + 1, tidy.text)
  @poems.push(Poem.new(author, title, tidy))
  @poems.size
}

// Returns the new draft's number.
pub fn Workshop.add_draft(edit self, poem: Int, draft: Writing) -> Int {
  tidy = tidied(draft)
  if tidy.text == @poem(poem).latest().text { fail Refusal.unchanged_draft }
  @refuse_repeat(@poem(poem).author, poem, tidy.text)
  number = @poems[poem - 1].add_draft(tidy)

  // No turn notices which draft has followed its critiques.
  proof answers.without_new_critiques(@turns, old @poems, @poems)
  number
}

fn tidied(draft: Writing) -> Writing { Writing { ..draft, text: verse.tidy(draft.text) } }

// Refuses a text for this poem if it's a draft of another by the same author. Otherwise one poem
// could fill a portfolio under several titles.
fn Workshop.refuse_repeat(self, author: Student, poem: Int, text: Str) {
  claim fails == any at, other in @poems {
    at + 1 != poem and other.author == author and other.drafts.any(draft => draft.text == text)
  }

  for at, other in @poems {
    if at + 1 == poem or other.author != author { continue }
    if other.drafts.any(draft => draft.text == text) { fail Refusal.already_logged(at + 1) }
  }
}

// A critique that earns no credit is still logged, and still counts as feedback.
pub fn Workshop.add_critique(
  edit self,
  draft: DraftId,
  critic: Critic,
  take comment: Writing,
) -> Receipt {
  require @roster.has_critic(critic)

  claim if fails { identical(self, old self) }

  // It's logged as it was given, under the draft that it addresses.
  claim if succeeds {
    logged = @poems[draft.poem - 1].critiques[result.number - 1]
    result.number == (old @poems)[draft.poem - 1].critiques.size + 1
      and logged.draft == draft.number
      and logged.critic == critic
      and logged.comment == old comment
  }

  // A student's earns a credit unless they have one for this draft, or are at the limit.
  claim if succeeds {
    credits = old @ledger.credits
    author = @poems[draft.poem - 1].author
    if critic is :student(reviewer)
        and not credits.has(Review { reviewer, author, draft })
        and credit.between(credits, reviewer, author) < @policy.pair_limit {
      result.verdict == :earned
        and @ledger.credits == credits + [Review { reviewer, author, draft }]
    } else {
      result.verdict != :earned and @ledger.credits == credits
    }
  }

  // A critique that comes after a deadline doesn't change the turn that it missed.
  claim @turns.size == (old @turns).size and every at, earlier in old @turns {
    if earlier.due < (old comment).on { answers.has_same_outcome(earlier, @turns[at]) }
  }

  poem_author = @poem(draft.poem).author
  number = @poems[draft.poem - 1].add_critique(draft.number, critic, comment)
  answers.update(edit @turns, draft, @poems[draft.poem - 1].critiques)
  proof answers.after_update(
    draft,
    old @turns,
    (old @poems)[draft.poem - 1].critiques,
    @turns,
    @poems[draft.poem - 1].critiques,
  )
  prove every taken in old @turns {
    if taken.draft != draft {
      critiques = @poems[taken.draft.poem - 1].critiques
      turn.is_settled(taken, @turns, critiques)
        and if has_separate_turns(old self) { answers.is_apart(taken, @turns, critiques) }
    }
  } by {
    answers.is_untouched(
      taken,
      old @turns,
      (old @poems)[taken.draft.poem - 1].critiques,
      @turns,
      @poems[taken.draft.poem - 1].critiques,
    )
  }

  :student(student) = critic else return Receipt { number, verdict: none }
  review = Review { reviewer: student, author: poem_author, draft }
  Receipt { number, verdict: @ledger.award(review, @policy.pair_limit) }
}

pub fn Workshop.add_reply(edit self, poem: Int, critique: Int, take reply: Writing) {
  _ = @poem(poem)
  @poems[poem - 1].add_reply(critique, reply)
}

// Moves the deadline of the poem's last turn that opened `on` that day or earlier, and returns its
// position in `turns`. For an extension that's backdated, `logged` is the day that it's being
// logged.
pub fn Workshop.extend_turn(
  edit self,
  poem: Int,
  on: Date,
  due: Date,
  logged: Date? = none,
) -> Size {
  spec before = old self
  spec today = max(on, logged else on)

  claim if fails { identical(self, before) }

  // It goes to the right turn, which has to be waiting for someone, and moves its deadline forward.
  claim if succeeds {
    is_last_turn(before, result, poem, on)
      and before.turns[result].awaited.size > 0
      and before.turns[result].due < due
      and on <= due
      and @turns[result].due == due
  }

  // It adds no turn, and changes no other.
  claim if succeeds {
    @turns.size == before.turns.size and every other_at, other in before.turns {
      if other_at != result { @turns[other_at] == other }
    }
  }

  // Nobody's on-time critique becomes late, for this turn or any other.
  claim every position, taken in before.turns {
    written = before.poems[taken.draft.poem - 1].critiques
    every number in 0..written.size {
      if turn.is_on_time(taken, before.turns, written, number) {
        turn.is_on_time(@turns[position], @turns, written, number)
      }
    }
  }

  // Nobody becomes a reviewer, or stops being one.
  claim every position, taken in before.turns { @turns[position].reviewers == taken.reviewers }

  // It puts nobody in debt, or deeper in it, while they have something to critique, unless it's
  // their own turn in advance. That holds on its own day too, leaving out later turns that have
  // since been returned.
  claim every student: Student {
    owes_again =
      succeeds and before.turns[result].is_in_advance and before.turns[result].author == student
    if can_earn(before, student) and not owes_again {
      unspent(self, student, today) >= min(0, unspent(before, student, today))
        and spendable(self, student, on, today) >= min(0, spendable(before, student, on, today))
    }
  }

  // If the turn and the dates are right, it's only refused for another turn, or for want of credit.
  claim every position, taken in before.turns {
    if is_last_turn(before, position, poem, on)
        and taken.awaited.size > 0
        and taken.due < due
        and on <= due {
      succeeds or fails Refusal.already_in_workshop(_) or fails Refusal.short_of_credit(_)
    }
  }

  // A turn isn't refused for credit if it was in advance, or can't have been returned, or if its
  // author can pay.
  claim if fails Refusal.short_of_credit(_) {
    any position, taken in before.turns {
      is_last_turn(before, position, poem, on)
        and not taken.is_in_advance
        and (taken.due < today or any other in before.turns { taken.due < other.opened })
        and spendable(before, taken.author, on, today) < taken.price
        and can_earn(before, taken.author)
    }
  }

  critiques = @poem(poem).critiques
  at = @last_turn(poem, on) else fail Refusal.no_turn_by(on)
  extended = @turns[at].extended(due, @turns, critiques)
  if due < on { fail Refusal.deadline_before_extension }

  // One critique could otherwise answer two turns, or stop being on time for the later.
  if answers.first_in_the_way(@turns[at], extended, @turns, critiques) is some(other) {
    fail Refusal.already_in_workshop(other.due)
  }

  // The author may have spent the credit that came back, and it mustn't buy two turns. A turn in
  // advance was allowed without the credit, and is just owed for again.
  missing = @missing_to_extend(@turns[at], extended, on, max(on, logged else on))
  if missing > 0 and not extended.is_in_advance and @has_draft_to_critique(extended.author) {
    fail Refusal.short_of_credit(missing)
  }

  @turns[at] = extended

  // Only the author's credit changes, and just by the change in this turn's cost.
  spec former = before.turns[at]
  prove every student: Student, day: Date {
    unspent(self, student, day)
      == unspent(before, student, day)
        + if student == former.author { former.cost(day) - @turns[at].cost(day) } else { 0 }
  }

  // The same goes for what they had to spend on the extension's day.
  prove every student: Student {
    spendable(self, student, on, today)
      == spendable(before, student, on, today)
        + if student == former.author { former.cost(on) - @turns[at].cost(on) } else { 0 }
  }

  proof answers.after_extension(before.turns, @poems[poem - 1].critiques, @turns, at)
  prove every taken in before.turns {
    if taken.draft != before.turns[at].draft {
      written = @poems[taken.draft.poem - 1].critiques
      turn.is_settled(taken, @turns, written)
        and if has_separate_turns(before) { answers.is_apart(taken, @turns, written) }
    }
  } by {
    answers.is_untouched(
      taken,
      before.turns,
      @poems[taken.draft.poem - 1].critiques,
      @turns,
      @poems[taken.draft.poem - 1].critiques,
    )
  }

  at
}

// The credit that the author lacks for an extension that's dated `on` and logged `today`. It only
// takes any if it undoes the turn's return, as of one of those days or of another turn of theirs.
fn Workshop.missing_to_extend(self, taken: Turn, extended: Turn, on: Date, today: Date) -> i128 {
  proved require on <= today and extended.price == taken.price

  claim if result <= 0 and taken.cost(on) < extended.cost(on) {
    spendable(self, taken.author, on, today) >= taken.price
  }

  claim if result <= 0 and taken.cost(today) < extended.cost(today) {
    unspent(self, taken.author, today) >= taken.price
  }

  undoes_return = is_charged_again(taken, extended, on)
    or is_charged_again(taken, extended, today)
    or @turns.any(other => {
      other.author == taken.author and is_charged_again(taken, extended, other.opened)
    })

  if not undoes_return { return 0 }

  // If the turn was still open on the extension's day, what matters is what has been spent since.
  day = if taken.due < on { on } else { today }
  taken.price - taken.cost(day) - @credit_for_turn(taken.author, day, today)
}

fn is_charged_again(taken: Turn, extended: Turn, day: Date) -> Bool {
  taken.cost(day) < extended.cost(day)
}

// Of two turns from one day, the last is the one that was logged later.
fn Workshop.last_turn(self, poem: Int, on: Date) -> Size? {
  claim (result is not none)
    == any taken in @turns { taken.draft.poem == poem and taken.opened <= on }
  claim if result is some(at) { is_last_turn(self, at, poem, on) }

  var last: Size? = none
  for at, taken in @turns {
    invariant if last is some(best) {
      best < at and @turns[best].draft.poem == poem and @turns[best].opened <= on
    }

    invariant every seen in 0..at {
      if @turns[seen].draft.poem == poem and @turns[seen].opened <= on {
        last is some(best)
          and (@turns[seen].opened < @turns[best].opened
            or (@turns[seen].opened == @turns[best].opened and seen <= best))
      }
    }

    if taken.draft.poem != poem or on < taken.opened { continue }
    if last is not some(other) or @turns[other].opened <= taken.opened { last = at }
  }

  last
}

spec fn is_last_turn(class: Workshop, at: Int, poem: Int, on: Date) -> Bool {
  last = class.turns.get(at) else return false
  last.draft.poem == poem and last.opened <= on and every other_at, other in class.turns {
    if other.draft.poem == poem and other.opened <= on {
      other.opened < last.opened or (other.opened == last.opened and other_at <= at)
    }
  }
}
