// Chooses a turn's reviewers, so that the work is shared among the students who are here.
import time { Date }
import ./credit { Review }
import ./poem { DraftId }
import ./policy { Positive }
import ./roster { Critic }
import ./workshop { Workshop }

// The reviewers to give `take_turn`: those who were named, and then `count` more. If there are too
// few students for that, the teacher joins them.
pub fn reviewers(
  class: Workshop,
  poem: Int,
  named: [Critic],
  count: Positive,
  on: Date,
  due: Date,
) -> List<Critic> {
  chosen = class.poem(poem)
  draft = DraftId { poem, number: chosen.number_on(on) }
  var free = class.roster.students().filter(student => {
    student != chosen.author
      and not named.has(:student(student))
      and not class.attendance.is_away_between(student, on, due)
  })

  free.sort_by(
    student => rank(class, Review { reviewer: student, author: chosen.author, draft }, on)
  )

  var all = named + free.first_items(count).map(student => Critic.student(student))
  if free.size < count { all.push_unique(:teacher) }
  all
}

// The lowest is picked first.
fn rank(class: Workshop, review: Review, on: Date) -> (Bool, Int, Int, Int) {
  critic = Critic.student(review.reviewer)
  (
    class.ledger.verdict(review, class.policy.pair_limit) != :earned,
    class.turns.count(turn => on <= turn.due and turn.awaited.has(critic)),
    class.turns.count(turn => turn.reviewers.has(critic)),
    Int(review.reviewer),
  )
}
