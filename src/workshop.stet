// A whole class: its students, their poems, their credit, turns and absences. Every change to a
// class goes through here. Poems are numbered from 1, in the order that they were logged. This file
// has the rules that every change keeps, and takes each entry but a turn or an extension.
part workshop/offers, workshop/payment, workshop/turns, workshop/extensions, workshop/older

import time { Date }
import unicode
import ./answers
import ./attendance { Attendance }
import ./credit { Ledger, Review, Verdict }
import ./poem { Critique, DraftId, Poem, Writing }
import ./policy { Policy }
import ./refusal { Refusal }
import ./roster { Critic, Roster, Student }
import ./turn { Turn }
import ./verse

pub type Workshop {
  pub readonly policy: Policy,
  pub readonly roster: Roster = Roster.new(),
  pub readonly poems: List<Poem> = [],
  pub readonly ledger: Ledger = Ledger.new(),
  pub readonly turns: List<Turn> = [],
  pub readonly attendance: Attendance = Attendance.new(),
}
  // Each credit is for a critique that was logged, and names the poem's real author.
  claim every credit in @ledger.credits {
    1 <= credit.draft.poem <= @poems.size and is_backed(credit, @poems[credit.draft.poem - 1])
  }
  claim answers.is_numbered(@turns)
  // A turn awaits just those of its reviewers who weren't on time, whichever was logged first. It
  // has the first on-time critique of each of the others.
  claim every taken in @turns {
    1 <= taken.draft.poem <= @poems.size
      and is_up_to_date(taken, @turns, @poems[taken.draft.poem - 1])
  }
  // No two friends go over the teacher's limit. If it has been lowered, they keep what they had.
  claim every method {
    every reviewer: Student, author: Student {
      credit.between(@ledger.credits, reviewer, author)
        <= max(@policy.pair_limit, credit.between(old @ledger.credits, reviewer, author))
    }
  }
  // No change takes away a credit, or loses a draft, a critique or a reply. None alters a turn's
  // terms, except that an extension makes its deadline later.
  claim every method { keeps_history(old self, self) }
  claim every method except [extend_turn] {
    every at, taken in old @turns { @turns.get(at)?.due == taken.due }
  }
  // No new entry lets one critique answer two turns, or has two open on a draft at once.
  claim every method except [restore_turn] {
    if has_separate_turns(old self) { has_separate_turns(self) }
  }
  // No new entry lets one text count as two of an author's poems.
  claim every method except [restore_poem, restore_draft] {
    if has_distinct_poems(old self) { has_distinct_poems(self) }
  }
  // No other entry changes who was away.
  claim every method except [mark_away, mark_back] { @attendance == old @attendance }

spec fn has_separate_turns(class: Workshop) -> Bool {
  every taken in class.turns {
    class.poems.get(taken.draft.poem - 1) is some(reviewed)
      and answers.is_apart(taken, class.turns, reviewed.critiques)
  }
}

spec fn has_distinct_poems(class: Workshop) -> Bool {
  every at, one in class.poems {
    every other_at, other in class.poems {
      if at != other_at and one.author == other.author {
        every draft in one.drafts { not other.drafts.any(same => same.text == draft.text) }
      }
    }
  }
}

spec fn keeps_history(before: Workshop, after: Workshop) -> Bool {
  after.ledger.credits.size >= before.ledger.credits.size
    and after.turns.size >= before.turns.size
    and after.poems.size >= before.poems.size
    and (every at, credit in before.ledger.credits { after.ledger.credits[at] == credit })
    and (every at, taken in before.turns { turn.keeps_terms(taken, after.turns[at]) })
    and (every at, earlier in before.poems { poem.keeps_history(earlier, after.poems[at]) })
}

spec fn is_backed(credit: Review, poem: Poem) -> Bool {
  credit.author == poem.author and any critique in poem.critiques {
    critique.critic == :student(credit.reviewer) and critique.draft == credit.draft.number
  }
}

spec fn is_up_to_date(taken: Turn, turns: [Turn], poem: Poem) -> Bool {
  taken.author == poem.author
    and taken.earlier_critiques <= poem.critiques.size
    and turn.is_settled(taken, turns, poem.critiques)
}

// What came of logging a critique. The teacher's has no verdict, since only students earn credit.
pub data Receipt { number: Int, verdict: Verdict? }

pub fn Workshop.new(policy: Policy) -> Workshop { Workshop { policy } }

// Credit that has been earned is kept, and past turns keep their price.
pub fn Workshop.set_policy(edit self, policy: Policy) { @policy = policy }

pub fn Workshop.enroll(edit self, name: Str) -> Student { @roster.enroll(name) }

// The student is away on both days, and those between.
pub fn Workshop.mark_away(edit self, student: Student, on: Date, until: Date) {
  require @roster.has(student)

  claim fails == (until < on)
  claim if fails { identical(self, old self) }
  claim if succeeds {
    every day: Date {
      if on <= day <= until { attendance.was_away(@attendance, student, day) }
    }
  }

  claim has_same_credit(old self, self)

  @attendance.add(student, on, until)
}

// Ends each of the student's absences that covers this day, on the day before.
pub fn Workshop.mark_back(edit self, student: Student, on: Date) {
  require @roster.has(student)

  claim fails == not attendance.was_away(old @attendance, student, on)
  claim if fails { identical(self, old self) }
  claim not attendance.was_away(@attendance, student, on)
  claim has_same_credit(old self, self)

  if not @attendance.is_away(student, on) { fail Refusal.not_away(@roster.name(student), on) }
  @attendance.end(student, on)
}

// Whether everyone has earned the same, and has the same to spend on any day.
spec fn has_same_credit(before: Workshop, after: Workshop) -> Bool {
  after.ledger.credits == before.ledger.credits and every student: Student, today: Date {
    unspent(after, student, today) == unspent(before, student, today)
  }
}

pub fn Workshop.poem(self, number: Int) -> read Poem {
  if not 1 <= number <= @poems.size { fail Refusal.no_such_poem(number) }
  @poems[number - 1]
}

// Returns the new poem's number.
pub fn Workshop.add_poem(edit self, author: Student, title: Str, draft: Writing) -> Int {
  require @roster.has(author)

  tidy = tidied(draft)
  @refuse_repeat(author, @poems.size + 1, tidy.text)
  @poems.push(Poem.new(author, title, tidy))
  @poems.size
}

// Returns the new draft's number.
pub fn Workshop.add_draft(edit self, poem: Int, draft: Writing) -> Int {
  tidy = tidied(draft)
  if tidy.text == @poem(poem).latest().text { fail Refusal.unchanged_draft }
  @refuse_repeat(@poem(poem).author, poem, tidy.text)
  number = @poems[poem - 1].add_draft(tidy)

  // No turn notices which draft has followed its critiques.
  proof answers.without_new_critiques(@turns, old @poems, @poems)
  number
}

fn tidied(draft: Writing) -> Writing { Writing { ..draft, text: verse.tidy(draft.text) } }

// Refuses a text for this poem if it's a draft of another by the same author. Otherwise one poem
// could fill a portfolio under several titles.
fn Workshop.refuse_repeat(self, author: Student, poem: Int, text: Str) {
  claim fails == any at, other in @poems {
    at + 1 != poem and other.author == author and other.drafts.any(draft => draft.text == text)
  }

  for at, other in @poems {
    if at + 1 == poem or other.author != author { continue }
    if other.drafts.any(draft => draft.text == text) { fail Refusal.already_logged(at + 1) }
  }
}

// A critique that earns no credit is still logged, and still counts as feedback.
pub fn Workshop.add_critique(
  edit self,
  draft: DraftId,
  critic: Critic,
  take comment: Writing,
) -> Receipt {
  require @roster.has_critic(critic)

  claim if fails { identical(self, old self) }

  // It's logged as it was given, under the draft that it addresses.
  claim if succeeds {
    logged = @poems[draft.poem - 1].critiques[result.number - 1]
    result.number == (old @poems)[draft.poem - 1].critiques.size + 1
      and logged.draft == draft.number
      and logged.critic == critic
      and logged.comment == old comment
  }

  // A student's earns a credit unless they have one for this draft, or are at the limit.
  claim if succeeds {
    credits = old @ledger.credits
    author = @poems[draft.poem - 1].author
    if critic is :student(reviewer)
        and not credits.has(Review { reviewer, author, draft })
        and credit.between(credits, reviewer, author) < @policy.pair_limit {
      result.verdict == :earned
        and @ledger.credits == credits + [Review { reviewer, author, draft }]
    } else {
      result.verdict != :earned and @ledger.credits == credits
    }
  }

  // A critique that comes after a deadline doesn't change the turn that it missed.
  claim @turns.size == (old @turns).size and every at, earlier in old @turns {
    if earlier.due < (old comment).on { answers.has_same_outcome(earlier, @turns[at]) }
  }

  poem_author = @poem(draft.poem).author
  number = @poems[draft.poem - 1].add_critique(draft.number, critic, comment)
  answers.update(edit @turns, draft, @poems[draft.poem - 1].critiques)
  proof answers.after_update(
    draft,
    old @turns,
    (old @poems)[draft.poem - 1].critiques,
    @turns,
    @poems[draft.poem - 1].critiques,
  )
  proof answers.other_drafts_untouched(draft, old @turns, old @poems, @turns, @poems)

  :student(student) = critic else return Receipt { number, verdict: none }
  review = Review { reviewer: student, author: poem_author, draft }
  Receipt { number, verdict: @ledger.award(review, @policy.pair_limit) }
}

pub fn Workshop.add_reply(edit self, poem: Int, critique: Int, take reply: Writing) {
  _ = @poem(poem)
  @poems[poem - 1].add_reply(critique, reply)
}
