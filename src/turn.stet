// One workshop turn: its reviewers have until a deadline to critique one draft.
import time { Date }
import ./poem { Critique, DraftId }
import ./policy { Count, Positive }
import ./refusal { Refusal }
import ./roster { Critic, Student }

pub type Turn {
  // How many of the class's turns were logged before this one.
  pub readonly position: Size,
  pub readonly author: Student,
  pub readonly draft: DraftId,
  pub readonly opened: Date,
  // How many critiques of the poem were logged before this turn. On the day that it opened, only
  // the others came after it.
  pub readonly earlier_critiques: Size,
  // The last day on which a critique is on time.
  pub readonly due: Date,
  // The deadline that it opened with, which is before `due` if it has been extended.
  pub readonly first_due: Date,
  // In credits. It's kept here so that a change of policy doesn't reprice past turns.
  pub readonly price: Count,
  // Whether its author was short of that price when it was logged, with nothing to critique.
  pub readonly is_in_advance: Bool,
  pub readonly reviewers: List<Critic>,
  // The reviewers with no critique that was on time. A late one doesn't take them off this list.
  pub readonly awaited: List<Critic>,
  // Each of the others' first critique that was on time, as a position among the poem's.
  pub readonly answers: List<Size> = [],
}
  claim @opened <= @first_due <= @due

pub type Status =
  | open      // It's waiting for a reviewer, and the deadline hasn't passed.
  | held      // Every reviewer was on time.
  | returned  // A reviewer missed the deadline, so the author has the turn back.

// It awaits every reviewer until it has been `answered`.
pub fn Turn.new(
  author: Student,
  draft: DraftId,
  reviewers: [Critic],
  opened: Date,
  due: Date,
  price: Positive,
  position: Size = 0,
  earlier_critiques: Size = 0,
  is_in_advance: Bool = false,
) -> Turn {
  if reviewers.is_empty() { fail Refusal.no_reviewers }
  if reviewers.has(:student(author)) { fail Refusal.own_poem }
  if Set.of(reviewers).size < reviewers.size { fail Refusal.repeated_reviewer }
  if due < opened { fail Refusal.deadline_before_turn }

  Turn {
    position,
    author,
    draft,
    opened,
    earlier_critiques,
    due,
    first_due: due,
    price,
    is_in_advance,
    reviewers: copy reviewers,
    awaited: copy reviewers,
  }
}

// This turn, with who was on time worked out from its poem's critiques and the class's turns.
pub fn Turn.answered(self, turns: [Turn], critiques: [Critique]) -> Turn {
  claim has_same_terms(self, result) and is_settled(result, turns, critiques)

  var answers = List<Size>(), awaited = List<Critic>()
  for done, reviewer in @reviewers {
    invariant every critic: Critic {
      awaited.has(critic)
        == (@reviewers[..done].has(critic) and not was_on_time(self, turns, critiques, critic))
    }

    invariant every answer in answers { is_first_on_time(self, turns, critiques, answer) }
    invariant every at, critique in critiques {
      if @reviewers[..done].has(critique.critic) and is_on_time(self, turns, critiques, at) {
        any answer in answers { critiques.get(answer)?.critic == critique.critic }
      }
    }

    if @answer_from(reviewer, turns, critiques) is some(at) {
      answers.push(at)
    } else {
      awaited.push(reviewer)
    }
  }

  Turn { ..self, answers, awaited }
}

// This turn with a later deadline, by which a critique that was late may be on time.
pub fn Turn.extended(self, due: Date, turns: [Turn], critiques: [Critique]) -> Turn {
  claim succeeds == (@awaited.size > 0 and @due < due)
  claim if succeeds {
    result.due == due and keeps_terms(self, result) and is_settled(result, turns, critiques)
  }

  if @awaited.is_empty() { fail Refusal.already_held }
  if due <= @due { fail Refusal.deadline_not_later(@due) }
  Turn { ..self, due }.answered(turns, critiques)
}

fn Turn.answer_from(self, reviewer: Critic, turns: [Turn], critiques: [Critique]) -> Size? {
  claim (result is not none) == was_on_time(self, turns, critiques, reviewer)
  claim if result is some(at) {
    is_first_on_time(self, turns, critiques, at) and critiques[at].critic == reviewer
  }

  var first: Size? = none
  for at, critique in critiques {
    invariant if first is some(best) {
      best < at and critiques[best].critic == reviewer and is_on_time(self, turns, critiques, best)
    }

    invariant every seen in 0..at {
      if critiques[seen].critic == reviewer and is_on_time(self, turns, critiques, seen) {
        first is some(best) and is_no_later(critiques, best, seen)
      }
    }

    if critique.critic != reviewer or not @covers(critique) { continue }
    if first is some(other) and critiques[other].comment.on <= critique.comment.on { continue }
    if @opens_before(at, critique)
        or not turns.any(other => other.comes_before(self) and other.answers.has(at)) {
      first = at
    }
  }

  first
}

// Whether a critique of this poem is a reviewer's, of the turn's draft, and from one of its days.
pub fn Turn.covers(self, critique: Critique) -> Bool {
  critique.draft == @draft.number
    and @opened <= critique.comment.on <= @due
    and @reviewers.has(critique.critic)
}

internal fn Turn.waive_price(edit self) { @price = 0 }

pub fn Turn.status(self, today: Date) -> Status {
  if @awaited.is_empty() { :held } else if today <= @due { :open } else { :returned }
}

// Whether the turns are on one draft, and this one opened first.
pub fn Turn.comes_before(self, other: Turn) -> Bool {
  @draft == other.draft
    and (@opened < other.opened or (@opened == other.opened and @position < other.position))
}

// Whether two turns on one draft were ever open at once, going by the dates of the poem's
// critiques.
pub fn Turn.overlaps(self, other: Turn, critiques: [Critique]) -> Bool {
  (@comes_before(other) and not @ends_before(other, critiques))
    or (other.comes_before(self) and not other.ends_before(self, critiques))
}

// A turn ends at its deadline, or as soon as every reviewer has answered.
fn Turn.ends_before(self, other: Turn, critiques: [Critique]) -> Bool {
  @due < other.opened
    or (@awaited.is_empty() and @answers.all(at => not other.opens_before(at, critiques[at])))
}

pub fn Turn.shares_answer(self, other: Turn) -> Bool {
  @draft == other.draft and @answers.any(at => other.answers.has(at))
}

// `at` is the critique's position among the poem's.
pub fn Turn.opens_before(self, at: Int, critique: Critique) -> Bool {
  @opened < critique.comment.on or (@opened == critique.comment.on and @earlier_critiques <= at)
}

// The credits that this turn takes from its author.
pub fn Turn.cost(self, today: Date) -> Int {
  // The author pays its price, unless a deadline was missed.
  claim result == if is_returned(self, today) { 0 } else { @price }

  if @status(today) == :returned { 0 } else { @price }
}

pub spec fn is_returned(turn: Turn, today: Date) -> Bool {
  today > turn.due and turn.awaited.size > 0
}

// Whether the poem's critique at this position is a reviewer's, of the turn's draft, and from the
// day of the turn through its deadline. The only one that's left out is from the first day, was
// logged before the turn, and answered an earlier one.
pub spec fn is_on_time(turn: Turn, turns: [Turn], critiques: [Critique], at: Int) -> Bool {
  critique = critiques.get(at) else return false
  turn.reviewers.has(critique.critic)
    and critique.draft == turn.draft.number
    and turn.opened <= critique.comment.on <= turn.due
    and (turn.opened < critique.comment.on
      or turn.earlier_critiques <= at
      or not is_spent(turn, turns, at))
}

pub spec fn is_spent(turn: Turn, turns: [Turn], at: Int) -> Bool {
  any other in turns { is_earlier(other, turn) and is_answer(other, at) }
}

pub spec fn is_answer(turn: Turn, at: Int) -> Bool {
  any answer in turn.answers { answer == at }
}

pub spec fn is_earlier(one: Turn, other: Turn) -> Bool {
  one.draft == other.draft
    and one.opened <= other.opened
    and if one.opened == other.opened { one.position < other.position }
}

pub spec fn was_on_time(turn: Turn, turns: [Turn], critiques: [Critique], critic: Critic) -> Bool {
  any at, critique in critiques {
    critique.critic == critic and is_on_time(turn, turns, critiques, at)
  }
}

// Critiques go by their dates, and within a day by the order of logging.
pub spec fn is_no_later(critiques: [Critique], at: Int, other_at: Int) -> Bool {
  one = critiques.get(at) else return false
  other = critiques.get(other_at) else return false
  one.comment.on < other.comment.on or (one.comment.on == other.comment.on and at <= other_at)
}

pub spec fn is_first_on_time(turn: Turn, turns: [Turn], critiques: [Critique], at: Int) -> Bool {
  is_on_time(turn, turns, critiques, at) and every other_at, other in critiques {
    if other.critic == critiques[at].critic and is_on_time(turn, turns, critiques, other_at) {
      is_no_later(critiques, at, other_at)
    }
  }
}

// Whether a turn awaits just the reviewers who weren't on time, and has the others' answers.
pub spec fn is_settled(turn: Turn, turns: [Turn], critiques: [Critique]) -> Bool {
  opaque
  (every critic: Critic {
    turn.awaited.has(critic)
      == (turn.reviewers.has(critic) and not was_on_time(turn, turns, critiques, critic))
  })
    and (every answer in turn.answers { is_first_on_time(turn, turns, critiques, answer) })
    and every at, critique in critiques {
      if is_on_time(turn, turns, critiques, at) {
        any answer in turn.answers { critiques.get(answer)?.critic == critique.critic }
      }
    }
}

pub spec fn has_same_terms(before: Turn, after: Turn) -> Bool {
  after == Turn { ..before, awaited: after.awaited, answers: after.answers }
}

// Whether the terms are the same, except that the deadline may be later.
pub spec fn keeps_terms(before: Turn, after: Turn) -> Bool {
  before.due <= after.due and has_same_terms(Turn { ..before, due: after.due }, after)
}
