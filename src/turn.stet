// One workshop turn: reviewers whom the teacher names have until a deadline to critique one draft.
import time { Date }
import ./poem { Critique, DraftId }
import ./policy { Count, Positive }
import ./refusal { Refusal }
import ./roster { Critic, Student }

pub type Turn {
  pub readonly author: Student,
  pub readonly draft: DraftId,
  pub readonly opened: Date,
  // How many critiques of the poem were logged before this turn. On the day that it opened, only
  // the others came after it.
  pub readonly earlier_critiques: Size,
  // The last day on which a critique is on time.
  pub readonly due: Date,
  // In credits. It's kept here so that a change of policy doesn't reprice past turns.
  pub readonly price: Count,
  pub readonly reviewers: List<Critic>,
  // The reviewers with no critique that was on time. A late one doesn't take them off this list.
  pub readonly awaited: List<Critic>,
}

pub type Status =
  | open      // It's waiting for a reviewer, and the deadline hasn't passed.
  | held      // Every reviewer was on time.
  | returned  // A reviewer missed the deadline, so the author has the turn back.

pub fn Turn.new(
  author: Student,
  draft: DraftId,
  reviewers: [Critic],
  opened: Date,
  due: Date,
  price: Positive,
  earlier: [Critique] = [],  // the poem's critiques so far
) -> Turn {
  if reviewers.is_empty() { fail Refusal.no_reviewers }
  if reviewers.has(:student(author)) { fail Refusal.own_poem }
  if Set.of(reviewers).size < reviewers.size { fail Refusal.repeated_reviewer }
  if due < opened { fail Refusal.deadline_passed }

  // A backdated turn may have been answered already.
  awaited = reviewers.filter(reviewer => not earlier.any(critique => {
    critique.critic == reviewer
      and critique.draft == draft.number
      and opened < critique.comment.on <= due
  }))

  Turn {
    author,
    draft,
    opened,
    earlier_critiques: earlier.size,
    due,
    price,
    reviewers: copy reviewers,
    awaited,
  }
}

pub fn Turn.note_critique(edit self, draft: DraftId, critic: Critic, on: Date) {
  // Only a reviewer's own critique, of this draft and on time, meets their deadline.
  claim every reviewer: Critic {
    @awaited.has(reviewer)
      == ((old @awaited).has(reviewer)
        and not (reviewer == critic and draft == @draft and @opened <= on <= @due))
  }

  claim self == Turn { ..old self, awaited: @awaited }

  if draft == @draft and @opened <= on <= @due { @awaited.retain(reviewer => reviewer != critic) }
}

internal fn Turn.waive_price(edit self) { @price = 0 }

pub fn Turn.status(self, today: Date) -> Status {
  if @awaited.is_empty() { :held } else if today <= @due { :open } else { :returned }
}

// Whether two turns on one draft were ever open at once, going by the dates of the poem's
// critiques.
pub fn Turn.overlaps(self, other: Turn, critiques: [Critique]) -> Bool {
  @draft == other.draft
    and not @ends_before(other, critiques)
    and not other.ends_before(self, critiques)
}

// A turn ends at its deadline, or as soon as every reviewer has answered.
fn Turn.ends_before(self, other: Turn, critiques: [Critique]) -> Bool {
  @due < other.opened or @reviewers.all(reviewer => {
    any at, critique in critiques {
      critique.critic == reviewer
        and critique.draft == @draft.number
        and @opens_before(at, critique)
        and not other.opens_before(at, critique)
    }
  })
}

// `at` is the critique's position among the poem's.
fn Turn.opens_before(self, at: Int, critique: Critique) -> Bool {
  @opened < critique.comment.on or (@opened == critique.comment.on and @earlier_critiques <= at)
}

// The credits that this turn takes from its author.
pub fn Turn.cost(self, today: Date) -> Int {
  // The author pays its price, unless a deadline was missed.
  claim result == if is_missed(self, today) { 0 } else { @price }

  if @status(today) == :returned { 0 } else { @price }
}

pub spec fn is_missed(turn: Turn, today: Date) -> Bool {
  today > turn.due and turn.awaited.size > 0
}

// Whether one of the poem's critiques is this reviewer's, of the turn's draft, and from the day of
// the turn through its deadline. Only on the day that it opened does the order of logging matter.
pub spec fn was_on_time(turn: Turn, reviewer: Critic, critiques: [Critique]) -> Bool {
  any at, critique in critiques {
    critique.critic == reviewer
      and critique.draft == turn.draft.number
      and turn.opened <= critique.comment.on <= turn.due
      and (turn.opened < critique.comment.on or turn.earlier_critiques <= at)
  }
}

pub spec fn has_same_terms(before: Turn, after: Turn) -> Bool {
  after == Turn { ..before, awaited: after.awaited }
}
