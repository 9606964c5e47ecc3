// One workshop turn: reviewers whom the teacher names have until a deadline to critique one draft.
import time { Date }
import ./poem { Critique, DraftId }
import ./policy { Count, Positive }
import ./refusal { Refusal }
import ./roster { Critic, Student }

pub type Turn {
  // How many of the class's turns were logged before this one.
  pub readonly position: Size,
  pub readonly author: Student,
  pub readonly draft: DraftId,
  pub readonly opened: Date,
  // How many critiques of the poem were logged before this turn. On the day that it opened, only
  // the others came after it.
  pub readonly earlier_critiques: Size,
  // The last day on which a critique is on time.
  pub readonly due: Date,
  // In credits. It's kept here so that a change of policy doesn't reprice past turns.
  pub readonly price: Count,
  pub readonly reviewers: List<Critic>,
  // The reviewers with no critique that was on time. A late one doesn't take them off this list.
  pub readonly awaited: List<Critic>,
  // Each of the others' first critique that was on time, as a position among the poem's.
  pub readonly answers: List<Size> = [],
}

pub type Status =
  | open      // It's waiting for a reviewer, and the deadline hasn't passed.
  | held      // Every reviewer was on time.
  | returned  // A reviewer missed the deadline, so the author has the turn back.

// It awaits every reviewer until `find_answers` is called.
pub fn Turn.new(
  author: Student,
  draft: DraftId,
  reviewers: [Critic],
  opened: Date,
  due: Date,
  price: Positive,
  position: Size = 0,
  earlier_critiques: Size = 0,
) -> Turn {
  if reviewers.is_empty() { fail Refusal.no_reviewers }
  if reviewers.has(:student(author)) { fail Refusal.own_poem }
  if Set.of(reviewers).size < reviewers.size { fail Refusal.repeated_reviewer }
  if due < opened { fail Refusal.deadline_passed }

  Turn {
    position,
    author,
    draft,
    opened,
    earlier_critiques,
    due,
    price,
    reviewers: copy reviewers,
    awaited: copy reviewers,
  }
}

// Works out who was on time. `spent` has the answers of the draft's earlier turns.
pub fn Turn.find_answers(edit self, critiques: [Critique], spent: [Size]) {
  var answers = List<Size>(), awaited = List<Critic>()
  for reviewer in @reviewers {
    if @answer_from(reviewer, critiques, spent) is some(at) {
      answers.push(at)
    } else {
      awaited.push(reviewer)
    }
  }

  @answers = answers
  @awaited = awaited
}

fn Turn.answer_from(self, reviewer: Critic, critiques: [Critique], spent: [Size]) -> Size? {
  var first: Size? = none
  for at, critique in critiques {
    if critique.critic != reviewer or not @covers(critique) { continue }
    if first is some(other) and critiques[other].comment.on <= critique.comment.on { continue }
    if @opens_before(at, critique) or not spent.has(at) { first = at }
  }

  first
}

// Whether a critique of this poem is a reviewer's, of the turn's draft, and from one of its days.
pub fn Turn.covers(self, critique: Critique) -> Bool {
  critique.draft == @draft.number
    and @opened <= critique.comment.on <= @due
    and @reviewers.has(critique.critic)
}

internal fn Turn.waive_price(edit self) { @price = 0 }

pub fn Turn.status(self, today: Date) -> Status {
  if @awaited.is_empty() { :held } else if today <= @due { :open } else { :returned }
}

// Whether the turns are on one draft, and this one opened first.
pub fn Turn.comes_before(self, other: Turn) -> Bool {
  @draft == other.draft
    and (@opened < other.opened or (@opened == other.opened and @position < other.position))
}

// Whether two turns on one draft were ever open at once, going by the dates of the poem's
// critiques.
pub fn Turn.overlaps(self, other: Turn, critiques: [Critique]) -> Bool {
  (@comes_before(other) and not @ends_before(other, critiques))
    or (other.comes_before(self) and not other.ends_before(self, critiques))
}

// A turn ends at its deadline, or as soon as every reviewer has answered.
fn Turn.ends_before(self, other: Turn, critiques: [Critique]) -> Bool {
  @due < other.opened
    or (@awaited.is_empty() and @answers.all(at => not other.opens_before(at, critiques[at])))
}

pub fn Turn.shares_answer(self, other: Turn) -> Bool {
  @draft == other.draft and @answers.any(at => other.answers.has(at))
}

// `at` is the critique's position among the poem's.
pub fn Turn.opens_before(self, at: Int, critique: Critique) -> Bool {
  @opened < critique.comment.on or (@opened == critique.comment.on and @earlier_critiques <= at)
}

// The credits that this turn takes from its author.
pub fn Turn.cost(self, today: Date) -> Int {
  // The author pays its price, unless a deadline was missed.
  claim result == if is_missed(self, today) { 0 } else { @price }

  if @status(today) == :returned { 0 } else { @price }
}

pub spec fn is_missed(turn: Turn, today: Date) -> Bool {
  today > turn.due and turn.awaited.size > 0
}

pub spec fn has_same_terms(before: Turn, after: Turn) -> Bool {
  after == Turn { ..before, awaited: after.awaited, answers: after.answers }
}
