// One workshop turn: reviewers whom the teacher names have until a deadline to critique one draft.
import time { Date }
import ./poem { DraftId }
import ./policy { Positive }
import ./refusal { Refusal }
import ./roster { Critic, Student }

pub type Turn {
  pub readonly author: Student,
  pub readonly draft: DraftId,
  pub readonly opened: Date,
  // The last day on which a critique is on time.
  pub readonly due: Date,
  // In credits. It's kept here so that a change of policy doesn't reprice past turns.
  pub readonly price: Positive,
  pub readonly reviewers: List<Critic>,
  // The reviewers with no critique that was on time. A late one doesn't take them off this list.
  pub readonly awaited: List<Critic>,
}

pub type Status =
  | open      // It's waiting for a reviewer, and the deadline hasn't passed.
  | held      // Every reviewer was on time.
  | returned  // A reviewer missed the deadline, so the author has the turn back.

pub fn Turn.new(
  author: Student,
  draft: DraftId,
  reviewers: [Critic],
  opened: Date,
  due: Date,
  price: Positive,
) -> Turn {
  if reviewers.is_empty() { fail Refusal.no_reviewers }
  if reviewers.has(:student(author)) { fail Refusal.own_poem }
  if Set.of(reviewers).size < reviewers.size { fail Refusal.repeated_reviewer }
  if due < opened { fail Refusal.deadline_passed }
  Turn { author, draft, opened, due, price, reviewers: copy reviewers, awaited: copy reviewers }
}

pub fn Turn.note_critique(edit self, draft: DraftId, critic: Critic, on: Date) {
  // Only a reviewer's own critique, of this draft and on time, meets their deadline.
  claim every reviewer: Critic {
    @awaited.has(reviewer)
      == ((old @awaited).has(reviewer)
        and not (reviewer == critic and draft == @draft and @opened <= on <= @due))
  }

  claim self == Turn { ..old self, awaited: @awaited }

  if draft == @draft and @opened <= on <= @due { @awaited.retain(reviewer => reviewer != critic) }
}

pub fn Turn.status(self, today: Date) -> Status {
  if @awaited.is_empty() { :held } else if today <= @due { :open } else { :returned }
}

// The credits that this turn takes from its author.
pub fn Turn.cost(self, today: Date) -> Int {
  // A missed deadline makes it free. Nothing else does.
  claim result == if is_missed(self, today) { 0 } else { @price }

  if @status(today) == :returned { 0 } else { @price }
}

pub spec fn is_missed(turn: Turn, today: Date) -> Bool {
  today > turn.due and turn.awaited.size > 0
}
