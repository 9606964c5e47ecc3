// Chooses a turn's reviewers, so that the work is shared among the students who are here.
import time { Date }
import ./attendance { was_away }
import ./credit { Review }
import ./poem { DraftId }
import ./policy { Positive }
import ./roster { Critic, Student }
import ./workshop { Workshop }

// The reviewers to give `take_turn`: those who were named, and then `count` more. If there are too
// few students for that, the teacher joins them.
pub fn reviewers(
  class: Workshop,
  poem: Int,
  named: [Critic],
  count: Positive,
  on: Date,
  due: Date,
) -> List<Critic> {
  // It's only refused if there's no draft for the turn to go to.
  claim succeeds
    == (class.poems.get(poem - 1) is some(chosen) and chosen.drafts.any(draft => draft.on <= on))

  // Those who were named come first.
  claim if succeeds { result.size >= named.size and result[..named.size] == named }

  // Nobody is picked for their own poem, twice, or for a day that they're away.
  claim if succeeds {
    every at in named.size..result.size {
      not result[..at].has(result[at])
        and if result[at] is :student(student) { is_free(class, poem, student, on, due) }
    }
  }

  // It picks as many students as were asked for, or else all that it can and the teacher.
  claim if succeeds {
    if result.size != named.size + count or result[named.size..].has(:teacher) {
      result.size <= named.size + count and result.has(:teacher) and every student: Student {
        if is_free(class, poem, student, on, due) { result.has(:student(student)) }
      }
    }
  }

  // Each comes before every student who could still have been picked.
  claim if succeeds {
    reviewed = DraftId { poem, number: class.poems[poem - 1].number_on(on) }
    every at in named.size..result.size {
      every other: Student {
        if is_free(class, poem, other, on, due) and not result[..at].has(:student(other)) {
          result[at] is :student(student) and is_picked_first(class, reviewed, on, student, other)
        }
      }
    }
  }

  draft = DraftId { poem, number: class.poem(poem).number_on(on) }
  free = candidates(class, draft, named, on, due)
  var all = named + free.first_items(count).map(student => Critic.student(student))
  if free.size < count { all.push_unique(:teacher) }
  all
}

// Everyone who could be picked, in the order that they would be.
fn candidates(
  class: Workshop,
  draft: DraftId,
  named: [Critic],
  on: Date,
  due: Date,
) -> List<Student> {
  proved require class.poems.get(draft.poem - 1) is some(reviewed)
    and 1 <= draft.number <= reviewed.drafts.size

  claim every student: Student {
    result.has(student)
      == (is_free(class, draft.poem, student, on, due) and not named.has(:student(student)))
  }

  claim every later in 0..result.size {
    every earlier in 0..later {
      result[earlier] != result[later]
        and is_picked_first(class, draft, on, result[earlier], result[later])
    }
  }

  author = class.poems[draft.poem - 1].author
  free = class.roster.students().filter(student => {
    student != author
      and not named.has(:student(student))
      and not class.attendance.is_away_between(student, on, due)
  })

  prove every one in free {
    every other in free {
      if rank(class, Review { reviewer: one, author, draft }, on)
          <= rank(class, Review { reviewer: other, author, draft }, on) {
        is_picked_first(class, draft, on, one, other)
      }
    }
  }

  free.sorted_by(student => rank(class, Review { reviewer: student, author, draft }, on))
}

spec fn is_free(class: Workshop, poem: Int, student: Student, on: Date, due: Date) -> Bool {
  class.roster.has(student) and class.poems.get(poem - 1)?.author != student and every day: Date {
    if on <= day <= due { not was_away(class.attendance, student, day) }
  }
}

spec fn is_picked_first(
  class: Workshop,
  draft: DraftId,
  on: Date,
  one: Student,
  other: Student,
) -> Bool {
  opaque
  earns = workshop.would_earn(class, one, draft)
  if earns != workshop.would_earn(class, other, draft) { return earns }
  if awaited_by(class, one, on) != awaited_by(class, other, on) {
    return awaited_by(class, one, on) < awaited_by(class, other, on)
  }

  if reviewer_of(class, one) != reviewer_of(class, other) {
    return reviewer_of(class, one) < reviewer_of(class, other)
  }

  Int(one) <= Int(other)
}

spec fn awaited_by(class: Workshop, student: Student, on: Date) -> Int {
  class.turns.count(turn => turn.awaited.has(:student(student)) and turn.due >= on)
}

spec fn reviewer_of(class: Workshop, student: Student) -> Int {
  class.turns.count(turn => turn.reviewers.has(:student(student)))
}

// The lowest is picked first.
fn rank(class: Workshop, review: Review, on: Date) -> (Bool, Int, Int, Int) {
  claim result.1 == awaited_by(class, review.reviewer, on)
  claim result.2 == reviewer_of(class, review.reviewer)

  critic = Critic.student(review.reviewer)
  (
    class.ledger.verdict(review, class.policy.pair_limit) != :earned,
    class.turns.count(turn => on <= turn.due and turn.awaited.has(critic)),
    class.turns.count(turn => turn.reviewers.has(critic)),
    Int(review.reviewer),
  )
}
