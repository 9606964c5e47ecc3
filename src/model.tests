// A plain model of a class of three, written from SPEC.md and NOTES.md. It keeps what was logged,
// and works out each answer from the dates every time. It calls none of the library's code.
import ./poem { DraftId }
import ./policy { Policy }

// A student. Where a seat is optional, none is the teacher.
pub type Seat = Int where 0 <= it <= 2

// A day, and then a position in the log, which orders the entries of one day.
pub type When = (Int, Int)

pub data Draft { id: DraftId, text: Text, when: When }
pub data Critique { draft: DraftId, critic: Seat?, when: When, has_reply: Bool = false }
pub data Turn { draft: DraftId, reviewers: List<Seat?>, when: When, due: Int, price: Int }
data Credit { reviewer: Seat, draft: DraftId }

pub type Model {
  pub policy: Policy,
  pub today: Int,
  // Poem n was written by `authors[n - 1]`.
  pub readonly authors: List<Seat> = [],
  pub readonly turns: List<Turn> = [],
  drafts: List<Draft> = [],
  critiques: List<Critique> = [],
  credits: List<Credit> = [],
}

pub fn Model.new(policy: Policy, today: Int) -> Model { Model { policy, today } }

fn Model.when(self, day: Int) -> When { (day, @drafts.size + @critiques.size + @turns.size) }

pub fn Model.author(self, draft: DraftId) -> Seat { @authors[draft.poem - 1] }

fn Model.draft(self, id: DraftId) -> Draft {
  @drafts.first_where(draft => draft.id == id) else panic("the tests name drafts that exist")
}

pub fn Model.latest(self, poem: Int) -> DraftId {
  DraftId { poem, number: @drafts.count(draft => draft.id.poem == poem) }
}

pub fn Model.critiques_of(self, poem: Int) -> List<Critique> {
  @critiques.filter(critique => critique.draft.poem == poem)
}

// Each of the changes below returns whether the rules allow it, and is only made if they do.
pub fn Model.add_poem(edit self, author: Seat, text: Str, day: Int) -> Bool {
  if @drafts.any(draft => @author(draft.id) == author and draft.text == text) { return false }
  @authors.push(author)
  @drafts.push(Draft { id: DraftId { poem: @authors.size, number: 1 }, text, when: @when(day) })
  true
}

pub fn Model.add_draft(edit self, poem: Int, text: Str, day: Int) -> Bool {
  latest = @draft(@latest(poem))
  if text == latest.text or @when(day) < latest.when { return false }
  id = DraftId { poem, number: latest.id.number + 1 }
  @drafts.push(Draft { id, text, when: @when(day) })
  true
}

pub fn Model.add_critique(edit self, draft: DraftId, critic: Seat?, day: Int) -> Bool {
  if critic == @author(draft) or @when(day) < @draft(draft).when { return false }
  @critiques.push(Critique { draft, critic, when: @when(day) })
  if critic is some(reviewer) and @would_earn(reviewer, draft) {
    @credits.push(Credit { reviewer, draft })
  }

  true
}

pub fn Model.add_reply(edit self, poem: Int, number: Int, day: Int) -> Bool {
  answered = @critiques_of(poem).get(number - 1) else return false
  if answered.has_reply or @when(day) < answered.when { return false }
  for edit critique in @critiques {
    if critique.when == answered.when { critique.has_reply = true }
  }

  true
}

pub fn Model.take_turn(edit self, poem: Int, reviewers: [Seat?], day: Int, due: Int) -> Bool {
  draft = @latest(poem)
  turn = Turn { draft, reviewers, when: @when(day), due, price: @policy.turn_price }
  overlaps = @turns.any(other => {
    other.draft == draft and other.when < @end_of(turn) and turn.when < @end_of(other)
  })

  if overlaps or reviewers.has(@author(draft)) or turn.when < @draft(draft).when { return false }
  if @must_earn(@author(draft), day) { return false }
  @turns.push(turn)
  true
}

fn Model.would_earn(self, reviewer: Seat, draft: DraftId) -> Bool {
  from_author = @credits.count(
    credit => credit.reviewer == reviewer and @author(credit.draft) == @author(draft)
  )
  @author(draft) != reviewer
    and from_author < @policy.pair_limit
    and not @credits.has(Credit { reviewer, draft })
}

fn Model.drafts_that_earn(self, student: Seat) -> List<DraftId> {
  List.filled_by(@authors.size, at => @latest(at + 1)).filter(draft => @would_earn(student, draft))
}

fn Model.must_earn(self, student: Seat, day: Int) -> Bool {
  @balance(student, day) < @policy.turn_price and not @drafts_that_earn(student).is_empty()
}

// When the reviewer first critiqued the turn's draft on time.
fn Model.answer(self, turn: Turn, reviewer: Seat?) -> When? {
  theirs =
    @critiques.filter(critique => (critique.draft, critique.critic) == (turn.draft, reviewer))
  theirs
    .map(critique => critique.when)
    .filter(when => turn.when < when and when.0 <= turn.due)
    .min()
}

pub fn Model.awaited(self, turn: Turn) -> List<Seat?> {
  turn.reviewers.filter(reviewer => @answer(turn, reviewer) is none)
}

fn Model.end_of(self, turn: Turn) -> When {
  ends = turn.reviewers.map(reviewer => @answer(turn, reviewer) else (turn.due, Int.max_value()))
  ends.max() else panic("a turn has a reviewer")
}

fn Model.is_returned(self, turn: Turn, day: Int) -> Bool {
  day > turn.due and not @awaited(turn).is_empty()
}

pub fn Model.balance(self, student: Seat, day: Int) -> Int {
  paid = @turns.filter(turn => @author(turn.draft) == student and not @is_returned(turn, day))
  @credits.count(credit => credit.reviewer == student) - paid.sum(turn => turn.price)
}

// The first draft to come after the critique that isn't the critiqued text again.
pub fn Model.follower(self, critique: Critique) -> Int? {
  critiqued = @draft(critique.draft).text
  next = try @drafts.first_where(draft => {
    draft.id.poem == critique.draft.poem and draft.when > critique.when and draft.text != critiqued
  })

  next.id.number
}

pub fn Model.revisions(self, poem: Int) -> Int {
  Set.of(@critiques_of(poem).filter_map(critique => @follower(critique))).size
}
