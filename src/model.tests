// A plain model of a class of three, written from SPEC.md and NOTES.md. It keeps what was logged,
// and works out each answer from the dates every time. It calls none of the library's code.
import ./helpers
import ./owed { Owed }
import ./poem { DraftId }
import ./policy { Policy }
import ./roster { Critic }
import ./standing { PoemStanding, Stage, Standing, Task }

// A student. Where a seat is optional, none is the teacher.
pub type Seat = Int where 0 <= it <= 2

// A day, and then a position in the log, which orders the entries of one day.
pub type When = (Int, Int)

pub data Draft { id: DraftId, text: Text, when: When }
pub data Critique { draft: DraftId, critic: Seat?, when: When, has_reply: Bool = false }

pub data Turn {
  draft: DraftId,
  reviewers: List<Seat?>,
  when: When,
  due: Int,
  price: Int,
  is_in_advance: Bool = false,
}

data Credit { reviewer: Seat, draft: DraftId }

// `backs` has the days of the student's returns that were logged after it.
data Absence { student: Seat, first: Int, last: Int, backs: List<Int> = [] }

pub type Model {
  pub policy: Policy,
  pub today: Int,
  // Poem n was written by `authors[n - 1]`.
  pub readonly authors: List<Seat> = [],
  pub readonly turns: List<Turn> = [],
  drafts: List<Draft> = [],
  critiques: List<Critique> = [],
  credits: List<Credit> = [],
  absences: List<Absence> = [],
}

pub fn Model.new(policy: Policy, today: Int) -> Model { Model { policy, today } }

fn Model.when(self, day: Int) -> When { (day, @drafts.size + @critiques.size + @turns.size) }

pub fn Model.author(self, draft: DraftId) -> Seat { @authors[draft.poem - 1] }

fn Model.draft(self, id: DraftId) -> Draft {
  @drafts.first_where(draft => draft.id == id) else panic("the tests name drafts that exist")
}

pub fn Model.latest(self, poem: Int) -> DraftId {
  DraftId { poem, number: @drafts.count(draft => draft.id.poem == poem) }
}

pub fn Model.critiques_of(self, poem: Int) -> List<Critique> {
  @critiques.filter(critique => critique.draft.poem == poem)
}

// Each of the changes below returns whether the rules allow it, and is only made if they do.
pub fn Model.add_poem(edit self, author: Seat, text: Str, day: Int) -> Bool {
  if @drafts.any(draft => @author(draft.id) == author and draft.text == text) { return false }
  @authors.push(author)
  @drafts.push(Draft { id: DraftId { poem: @authors.size, number: 1 }, text, when: @when(day) })
  true
}

pub fn Model.add_draft(edit self, poem: Int, text: Str, day: Int) -> Bool {
  latest = @draft(@latest(poem))
  if text == latest.text or @when(day) < latest.when { return false }
  others =
    @drafts.filter(draft => draft.id.poem != poem and @author(draft.id) == @author(latest.id))
  if others.any(draft => draft.text == text) { return false }
  id = DraftId { poem, number: latest.id.number + 1 }
  @drafts.push(Draft { id, text, when: @when(day) })
  true
}

pub fn Model.add_critique(edit self, draft: DraftId, critic: Seat?, day: Int) -> Bool {
  if critic == @author(draft) or @when(day) < @draft(draft).when { return false }
  @critiques.push(Critique { draft, critic, when: @when(day) })
  if critic is some(reviewer) and @would_earn(reviewer, draft) {
    @credits.push(Credit { reviewer, draft })
  }

  true
}

pub fn Model.add_reply(edit self, poem: Int, number: Int, day: Int) -> Bool {
  answered = @critiques_of(poem).get(number - 1) else return false
  if answered.has_reply or @when(day) < answered.when { return false }
  for edit critique in @critiques {
    if critique.when == answered.when { critique.has_reply = true }
  }

  true
}

pub fn Model.take_turn(edit self, poem: Int, reviewers: [Seat?], day: Int, due: Int) -> Bool {
  by_then = @drafts.filter(draft => draft.id.poem == poem and draft.when.0 <= day)
  draft = by_then.last()?.id else return false
  turn = Turn { draft, reviewers, when: @when(day), due, price: @policy.turn_price }
  if @turns.any(other => @clash(turn, other)) or reviewers.has(@author(draft)) { return false }
  if not @can_pay(turn, day) { return false }
  @turns.push(Turn { ..turn, is_in_advance: not @has_credit(turn, day) })
  true
}

fn Model.can_pay(self, turn: Turn, day: Int) -> Bool {
  turn.is_in_advance or @has_credit(turn, day) or @drafts_that_earn(@author(turn.draft)).is_empty()
}

// A turn is paid for out of today's credit, less what has come back from turns that were open on
// the day of paying.
fn Model.has_credit(self, turn: Turn, day: Int) -> Bool {
  author = @author(turn.draft)
  tied_up = @turns.filter(other => {
    @author(other.draft) == author
      and @is_returned(other, @today)
      and other.when.0 <= day <= other.due
  })

  @balance(author, @today) - tied_up.sum(other => other.price) >= turn.price
}

pub fn Model.extend_turn(edit self, poem: Int, day: Int, due: Int) -> Bool {
  by_then = @turns.filter(turn => turn.draft.poem == poem and turn.when.0 <= day)
  turn = by_then.max_by(one => one.when) else return false
  if @awaited(turn).is_empty() or due <= turn.due or due < day { return false }

  longer = Turn { ..turn, due }
  if @turns.any(other => other != turn and @clash(longer, other)) { return false }

  if @is_returned(turn, day) {
    if not @can_pay(turn, day) { return false }
  } else {
    own = @turns.filter(other => @author(other.draft) == @author(turn.draft))
    for since in own.map(other => other.when.0) + [@today] {
      is_undone = @is_returned(turn, since) and not @is_returned(longer, since)
      if is_undone and not @can_pay(turn, @today) { return false }
    }
  }

  @turns = @turns.map(other => if other == turn { longer } else { other })
  true
}

// Whether two turns would be open on a draft at once, or share an answer.
fn Model.clash(self, turn: Turn, other: Turn) -> Bool {
  (other.draft == turn.draft and other.when < @end_of(turn) and turn.when < @end_of(other))
    or @answers(other).any(answer => @answers(turn).has(answer))
}

// The reviewers of a turn with `count` more than those named, or none if it has no draft.
pub fn Model.pick(self, poem: Int, named: [Seat?], count: Int, day: Int, due: Int) -> List<Seat?>? {
  draft = (try @drafts.last_where(draft => draft.id.poem == poem and draft.when.0 <= day)).id
  var reviewers = copy named
  for _ in 0..count {
    var left = List<Seat>()
    for seat in 0..=2 {
      is_here = List.filled_by(due - day + 1, at => day + at).all(on => not @is_away(seat, on))
      if is_here and seat != @author(draft) and not reviewers.has(seat) { left.push(seat) }
    }

    left = fewest(left, seat => if @would_earn(seat, draft) { 0 } else { 1 })
    left = fewest(left, seat => @turns.count(turn => turn.due >= day and @awaited(turn).has(seat)))
    left = fewest(left, seat => @turns.count(turn => turn.reviewers.has(seat)))

    // With nobody left, it's the teacher.
    reviewers.push_unique(left.first())
  }

  reviewers
}

fn fewest<T: Copy>(items: [T], measure: fn(T) -> Int) -> List<T> {
  items.filter(item => items.all(other => measure(item) <= measure(other)))
}

pub fn Model.mark_away(edit self, student: Seat, first: Int, last: Int) -> Bool {
  if last < first { return false }
  @absences.push(Absence { student, first, last })
  true
}

pub fn Model.mark_back(edit self, student: Seat, day: Int) -> Bool {
  if not @is_away(student, day) { return false }
  for edit absence in @absences {
    if absence.student == student { absence.backs.push(day) }
  }

  true
}

fn Model.is_away(self, person: Seat?, day: Int) -> Bool {
  @absences.any(absence => {
    person == absence.student
      and absence.first <= day <= absence.last
      and not absence.backs.any(back => absence.first <= back <= day)
  })
}

fn Model.would_earn(self, reviewer: Seat, draft: DraftId) -> Bool {
  from_author = @credits.count(
    credit => credit.reviewer == reviewer and @author(credit.draft) == @author(draft)
  )
  @author(draft) != reviewer
    and from_author < @policy.pair_limit
    and not @credits.has(Credit { reviewer, draft })
}

fn Model.drafts_that_earn(self, student: Seat) -> List<DraftId> {
  List.filled_by(@authors.size, at => @latest(at + 1)).filter(draft => @would_earn(student, draft))
}

fn Model.must_earn(self, student: Seat, day: Int) -> Bool {
  @balance(student, day) < @policy.turn_price and not @drafts_that_earn(student).is_empty()
}

// The reviewer's first critique from the turn's days that didn't answer an earlier turn.
fn Model.answer(self, turn: Turn, reviewer: Seat?) -> When? {
  theirs =
    @critiques.filter(critique => (critique.draft, critique.critic) == (turn.draft, reviewer))
  var unused = theirs.map(critique => critique.when)
  earlier = @turns.filter(other => {
    other.draft == turn.draft and other.when < turn.when and other.reviewers.has(reviewer)
  })

  for other in earlier.sorted_by(other => other.when) {
    used = first_within(other, unused)
    unused.retain(when => when != used)
  }

  first_within(turn, unused)
}

fn first_within(turn: Turn, whens: [When]) -> When? {
  whens.filter(when => turn.when.0 <= when.0 <= turn.due).min()
}

fn Model.answers(self, turn: Turn) -> List<When> {
  turn.reviewers.filter_map(reviewer => @answer(turn, reviewer))
}

pub fn Model.awaited(self, turn: Turn) -> List<Seat?> {
  turn.reviewers.filter(reviewer => @answer(turn, reviewer) is none)
}

fn Model.end_of(self, turn: Turn) -> When {
  ends = turn.reviewers.map(reviewer => @answer(turn, reviewer) else (turn.due, Int.max_value()))
  max(turn.when, ends.max() else panic("a turn has a reviewer"))
}

fn Model.is_returned(self, turn: Turn, day: Int) -> Bool {
  day > turn.due and not @awaited(turn).is_empty()
}

fn Model.blames(self, returned: Turn, student: Seat) -> Bool {
  in_time = @critiques_of(returned.draft.poem).filter(critique => {
    critique.critic == student and returned.when.0 <= critique.when.0 <= returned.due
  })

  @awaited(returned).has(student)
    and not @is_away(student, returned.due)
    and in_time.all(critique => critique.draft.number <= returned.draft.number)
}

fn Model.balance(self, student: Seat, day: Int) -> Int {
  paid = @turns.filter(turn => @author(turn.draft) == student and not @is_returned(turn, day))
  @credits.count(credit => credit.reviewer == student) - paid.sum(turn => turn.price)
}

// The first draft to come after the critique that isn't the critiqued text again.
pub fn Model.follower(self, critique: Critique) -> Int? {
  critiqued = @draft(critique.draft).text
  next = try @drafts.first_where(draft => {
    draft.id.poem == critique.draft.poem and draft.when > critique.when and draft.text != critiqued
  })

  next.id.number
}

pub fn Model.revisions(self, poem: Int) -> Int {
  Set.of(@critiques_of(poem).filter_map(critique => @follower(critique))).size
}

pub fn Model.standing(self, student: Seat, day: Int) -> Standing {
  returned = @turns.filter(turn => @is_returned(turn, day))
  Standing {
    earned: @credits.count(credit => credit.reviewer == student),
    balance: @balance(student, day),
    turns_taken: @turns_taken(student),
    turns_returned: returned.count(turn => @author(turn.draft) == student),
    deadlines_missed: returned.count(turn => @blames(turn, student)),
    poems: @poems_of(student).map(poem => PoemStanding { poem, stage: @stage(poem, day) }),
    poems_finished: @poems_of(student).count(poem => @is_finished(poem)),
    is_complete: not @lacks_poems(student) and not @lacks_turns(student),
    is_away: @is_away(student, day),
    next: @tasks(student, day).first() else :done,
  }
}

// `critic_in` says who sits in a seat.
pub fn Model.owed(self, day: Int, critic_in: fn(Seat?) -> Critic) -> List<Owed> {
  var lines = List<Owed>()
  for due in day..=(@turns.map(turn => turn.due).max() else day) {
    for turn in @turns.filter(turn => turn.due == due) {
      for seat in @awaited(turn) {
        is_away = @is_away(seat, due)
        lines.push(Owed {
          reviewer: critic_in(seat),
          draft: turn.draft,
          due: helpers.day(due),
          is_away,
        })
      }
    }
  }

  lines
}

fn Model.poems_of(self, student: Seat) -> List<Int> {
  List.filled_by(@authors.size, at => at + 1).filter(poem => @authors[poem - 1] == student)
}

fn Model.turns_taken(self, student: Seat) -> Size {
  @turns.count(turn => @author(turn.draft) == student)
}

fn Model.lacks_turns(self, student: Seat) -> Bool {
  @turns_taken(student) < @policy.portfolio.turns
}

fn Model.lacks_poems(self, student: Seat) -> Bool {
  @poems_of(student).count(poem => @is_finished(poem)) < @policy.portfolio.poems
}

fn Model.lacks_replies(self, poem: Int) -> Bool {
  @critiques_of(poem).count(critique => critique.has_reply) < @policy.portfolio.replies
}

fn Model.lacks_revisions(self, poem: Int) -> Bool { @revisions(poem) < @policy.portfolio.revisions }

fn Model.is_finished(self, poem: Int) -> Bool {
  not @lacks_replies(poem) and not @lacks_revisions(poem)
}

fn Model.open_turns(self, poem: Int, day: Int) -> List<Turn> {
  @turns.filter(turn => {
    turn.draft == @latest(poem) and day <= turn.due and not @awaited(turn).is_empty()
  })
}

// The first that applies.
fn Model.stage(self, poem: Int, day: Int) -> Stage {
  var stages = List<Stage>()
  if @is_finished(poem) { stages.push(:finished) }
  for at, critique in @critiques_of(poem) {
    if @lacks_replies(poem) and not critique.has_reply { stages.push(:needs_reply(at + 1)) }
  }

  for critique in @critiques_of(poem) {
    if @lacks_revisions(poem) and @follower(critique) is none { stages.push(:needs_revision) }
  }

  for turn in @open_turns(poem, day).sorted_by(turn => turn.due) {
    stages.push(:in_workshop(helpers.day(turn.due)))
  }

  stages.first() else :needs_feedback
}

// Every task that applies, in the order that NOTES.md gives.
fn Model.tasks(self, student: Seat, day: Int) -> List<Task> {
  var tasks = List<Task>()
  for turn in @turns.sorted_by(turn => turn.due) {
    if day <= turn.due and @awaited(turn).has(student) {
      tasks.push(:review(turn.draft, helpers.day(turn.due)))
    }
  }

  poems = @poems_of(student)
  wanted = poems.filter(poem => @lacks_poems(student) and not @is_finished(poem))
  for poem in wanted {
    if @stage(poem, day) is :needs_reply(critique) { tasks.push(:reply(poem, critique)) }
    if @stage(poem, day) == :needs_revision { tasks.push(:revise(poem)) }
  }

  for poem in wanted {
    if @stage(poem, day) == :needs_feedback { tasks.push(@toward_turn(student, poem, day)) }
  }

  if poems.size < @policy.portfolio.poems { tasks.push(:write_poem) }
  if @lacks_turns(student) {
    for poem in poems {
      if @open_turns(poem, day).is_empty() { tasks.push(@toward_turn(student, poem, day)) }
    }

    // If turns are all that's lacking and every poem is in one, a new poem can have the next.
    if wanted.is_empty() { tasks.push(:write_poem) }
  }

  for poem in wanted {
    if @stage(poem, day) is :in_workshop(due) { tasks.push(:wait(poem, due)) }
  }

  if @balance(student, day) < 0 and not @drafts_that_earn(student).is_empty() {
    tasks.push(@offer(student, day))
  }

  tasks
}

fn Model.toward_turn(self, student: Seat, poem: Int, day: Int) -> Task {
  if @must_earn(student, day) { @offer(student, day) } else { :take_turn(poem) }
}

fn Model.offer(self, student: Seat, day: Int) -> Task {
  var drafts = @drafts_that_earn(student)
  drafts = fewest(drafts, draft => if @is_away(@author(draft), day) { 1 } else { 0 })
  var offers = List<Task>()
  for earlier in 0..student {
    if not @is_away(earlier, day) { offers.push(@tasks(earlier, day).first() else :done) }
  }

  drafts = fewest(drafts, draft => {
    @critiques.count(critique => critique.draft == draft)
      + @open_turns(draft.poem, day).sum(turn => @awaited(turn).size)
      + offers.count(task => task == :earn_credit(draft))
  })

  :earn_credit(drafts[0])
}
