// Generated terms of a class of three, checked against a plain model and against the promise that
// absent classmates block nobody.
import random
import ./helpers { ana, ben, cy, day, draft, written }
import ./model { Model, Seat }
import ./owed
import ./pick
import ./poem { DraftId, Writing }
import ./policy { Policy, Portfolio }
import ./roster { Critic, Student }
import ./standing { Task }
import ./workshop { Workshop }

type Few = Int where 0 <= it <= 2

// How many days an entry is backdated.
type Ago = Int where 0 <= it <= 4

// How many days after an extension its deadline is.
type Notice = Int where -1 <= it <= 6

// There are only a few texts, so that the same one is often handed in again.
type Verse = sea | bus | rain

type Rules { price: Few, limit: Few, poems: Few, revisions: Few, replies: Few, turns: Few }

fn Rules.policy(self) -> Policy {
  Policy {
    turn_price: @price + 1,
    pair_limit: @limit + 1,
    portfolio: Portfolio {
      poems: @poems + 1,
      revisions: @revisions,
      replies: @replies,
      turns: @turns,
    },
  }
}

// `poem` and `turn` are indexes, which wrap around those that exist. `before_latest` counts from
// the latest draft or critique. An `answer` is a critique by one of a turn's reviewers, some days
// after it opened. A turn has one reviewer if `first` and `second` are the same.
// Random entries seldom get a poem far, so a student may also do a few of their next tasks.
type Step =
  | next_day
  | write(author: Seat, text: Verse, ago: Ago)
  | redraft(poem: u8, text: Verse, ago: Ago)
  | critique(poem: u8, before_latest: Few, critic: Seat?, ago: Ago)
  | answer(turn: u8, reviewer: Few, days: Few)
  | reply(poem: u8, before_latest: Few, ago: Ago)
  | turn(poem: u8, first: Seat?, second: Seat?, ago: Ago, days: Ago)
  | pick(poem: u8, named: Named, more: Few, ago: Ago, days: Ago)
  | extend(poem: u8, ago: Ago, days: Notice)
  | away(student: Seat, ago: Ago, until_ago: Ago, is_long: Bool)
  | back(student: Seat, ago: Ago)
  | set_rules(Rules)
  | follow_tasks(student: Seat, more: Ago)

type Named = nobody | one(Seat?)

// The seats in the model.
const ana_seat: Seat = 0
const ben_seat: Seat = 1
const teacher_seat: Seat? = none

// A class and its model, which are given the same entries.
type Term { class: Workshop, model: Model }

// It's day 4, and each student handed in a poem on day 1.
fn Term.new(policy: Policy) -> Term {
  var term = Term { class: Workshop.new(policy), model: Model.new(policy, 4) }
  for name in ["Ana", "Ben", "Cy"] {
    student = term.class.enroll(name)
    term.take_step(:write(Int(student), :sea, 3))
  }

  term
}

fn critic_in(seat: Seat?) -> Critic {
  if seat is some(number) { :student(Student(number)) } else { :teacher }
}

fn Term.poem(self, index: u8) -> Int { Int(index) % @model.authors.size + 1 }

// The class makes the change if the model allowed it, and otherwise refuses it and is unchanged.
fn Term.expect_change<E>(edit self, is_allowed: Bool, change: fn(edit Workshop) fails E) {
  before = @class
  change(edit @class) catch _ {
    expect not is_allowed and @class == before
    return
  }

  expect is_allowed
}

fn Term.write(edit self, author: Seat, text: Str, on: Int) {
  is_allowed = @model.add_poem(author, text, on)
  @expect_change(is_allowed, (edit class) => {
    _ = class.add_poem(Student(author), "Untitled", written(text, on))
  })
}

fn Term.redraft(edit self, poem: Int, text: Str, on: Int) {
  is_allowed = @model.add_draft(poem, text, on)
  @expect_change(is_allowed, (edit class) => { _ = class.add_draft(poem, written(text, on)) })
}

fn Term.reply(edit self, poem: Int, number: Int, on: Int) {
  is_allowed = @model.add_reply(poem, number, on)
  @expect_change(is_allowed, (edit class) => class.add_reply(poem, number, written("thanks", on)))
}

fn Term.critique(edit self, id: DraftId, critic: Seat?, on: Int) {
  is_allowed = @model.add_critique(id, critic, on)
  @expect_change(is_allowed, (edit class) => {
    _ = class.add_critique(id, critic_in(critic), written("hm", on))
  })
}

fn Term.turn(edit self, poem: Int, reviewers: [Seat?], on: Int, due: Int) {
  is_allowed = @model.take_turn(poem, reviewers, on, due)
  critics = reviewers.map(seat => critic_in(seat))
  today = day(@model.today)
  @expect_change(
    is_allowed,
    (edit class) => class.take_turn(poem, critics, day(on), day(due), today),
  )
}

fn Term.pick(edit self, poem: Int, named: [Seat?], count: Int, on: Int, due: Int) {
  critics = named.map(seat => critic_in(seat))
  expected = @model.pick(poem, named, count, on, due)
  picked = pick.reviewers(@class, poem, critics, count, day(on), day(due)) catch _ {
    expect expected is none
    return
  }

  seats = expected else panic("the model found no draft")
  expect picked == seats.map(seat => critic_in(seat))
  @turn(poem, seats, on, due)
}

fn Term.extend(edit self, poem: Int, on: Int, due: Int) {
  is_allowed = @model.extend_turn(poem, on, due)
  today = day(@model.today)
  @expect_change(is_allowed, (edit class) => {
    _ = class.extend_turn(poem, day(on), day(due), today)
  })
}

fn Term.take_step(edit self, step: Step) {
  today = @model.today
  match step {
    :next_day => @model.today += 1
    :write(author, text, ago) => @write(author, text.name, today - ago)
    :redraft(index, text, ago) => @redraft(@poem(index), text.name, today - ago)
    :critique(index, before_latest, critic, ago) => {
      latest = @model.latest(@poem(index))
      @critique(draft(latest.poem, max(1, latest.number - before_latest)), critic, today - ago)
    }
    :answer(index, reviewer, days) => {
      if @model.turns.is_empty() { return }
      turn = @model.turns[Int(index) % @model.turns.size]
      critic = turn.reviewers[reviewer % turn.reviewers.size]
      @critique(turn.draft, critic, min(turn.when.0 + days, today))
    }
    :reply(index, before_latest, ago) => {
      poem = @poem(index)
      @reply(poem, @model.critiques_of(poem).size - before_latest, today - ago)
    }
    :turn(index, first, second, ago, days) => {
      reviewers: List<Seat?> = if first == second { [first] } else { [first, second] }
      @turn(@poem(index), reviewers, today - ago, today - ago + days)
    }
    :pick(index, named, more, ago, days) => {
      seats: List<Seat?> = if named is :one(seat) { [seat] } else { [] }
      @pick(@poem(index), seats, more + 1, today - ago, today - ago + days)
    }
    :extend(index, ago, days) => @extend(@poem(index), today - ago, today - ago + days)
    :away(student, ago, until_ago, is_long) => {
      on = today - ago
      until = today - until_ago + if is_long { 5 } else { 0 }
      is_allowed = @model.mark_away(student, on, until)
      @expect_change(
        is_allowed,
        (edit class) => class.mark_away(Student(student), day(on), day(until)),
      )
    }
    :back(student, ago) => {
      is_allowed = @model.mark_back(student, today - ago)
      @expect_change(
        is_allowed,
        (edit class) => class.mark_back(Student(student), day(today - ago)),
      )
    }
    :set_rules(rules) => {
      @model.policy = rules.policy()
      @class.set_policy(rules.policy())
    }
    :follow_tasks(student, more) => for _ in 0..=more { @do_next_task(student) }
  }
}

fn Term.do_next_task(edit self, student: Seat) {
  today = @model.today
  match @model.standing(student, today).next {
    :review(owed, _) | :earn_credit(owed) => @critique(owed, student, today)
    :reply(poem, number) => @reply(poem, number, today)
    :revise(poem) => @redraft(poem, "after draft {poem}.{@model.latest(poem).number}", today)
    :write_poem => @write(student, "after poem {@model.authors.size}", today)
    :take_turn(poem) => @turn(poem, [(student + 1) % 3], today, today + 2)
    :wait(_, _) | :done => {}
  }
}

fn Term.expect_match(self) {
  // A report can be for a day before some entries, or after every deadline.
  for on in [@model.today, @model.today - 2, @model.today + 5] {
    expect owed.critiques(@class, day(on)) == @model.owed(on, critic_in)
    standings = standing.of_class(@class, day(on))
    for seat in 0..=2 {
      expect standings[seat] == @model.standing(seat, on)
      expect standing.of(@class, Student(seat), day(on)) == standings[seat]
    }
  }

  expect @class.turns.map(turn => turn.draft) == @model.turns.map(turn => turn.draft)
  expect @class.turns.map(turn => turn.due) == @model.turns.map(turn => day(turn.due))
  expect @class.turns.map(turn => turn.is_in_advance)
    == @model.turns.map(turn => turn.is_in_advance)
  expect @class.turns.map(turn => turn.awaited)
    == @model.turns.map(turn => @model.awaited(turn).map(seat => critic_in(seat)))
  for at, poem in @class.poems {
    expect poem.revisions() == @model.revisions(at + 1)
    expect poem.critiques.map(critique => critique.followed_in)
      == @model.critiques_of(at + 1).map(critique => @model.follower(critique))
  }
}

fn Term.expect_match_after_each(edit self, steps: [Step]) {
  for step in steps {
    @take_step(step)
    @expect_match()
  }
}

test "standings, turns and revisions match a plain model" (steps: List<Step>, rules: Rules) {
  var term = Term.new(rules.policy())
  term.expect_match_after_each(steps)
}

// Random steps seldom meet on one draft or day. So each of the next four tests draws its own kind
// of crowded term from a smaller type, and builds its steps with these helpers.
fn turn_with(reviewer: Seat?, poem: u8, ago: Ago, days: Ago) -> Step {
  :turn(poem, first: reviewer, second: reviewer, ago, days)
}

fn critique_of_latest(critic: Seat?, poem: u8, ago: Ago) -> Step {
  :critique(poem, before_latest: 0, critic, ago)
}

// The indexes of Ana's first poem, and of her second if she's the next to write one.
const anas_poem: u8 = 0
const anas_second_poem: u8 = 3

// Ana has nothing left to critique, so she's never refused for credit.
fn term_with_nothing_to_earn() -> Term {
  var term = Term.new(Policy {})
  for poem in [2, 3] { term.critique(draft(poem, 1), ana_seat, on: 1) }
  term
}

// One draft's turns, critiques and extensions, on so few days that they often share one.
type Paper =
  | turn(ago: Few, days: Few, has_teacher: Bool)
  | critique(ago: Few, is_by_teacher: Bool)
  | extend(ago: Few, days: Few)

fn Paper.step(self) -> Step {
  match self {
    :turn(ago, days, has_teacher) => {
      second: Seat? = if has_teacher { teacher_seat } else { ben_seat }
      :turn(anas_poem, first: ben_seat, second, ago, days)
    }
    :critique(ago, is_by_teacher) =>
      critique_of_latest(if is_by_teacher { teacher_seat } else { ben_seat }, anas_poem, ago)
    :extend(ago, days) => :extend(anas_poem, ago, days)
  }
}

// The model works everything out afresh after each, which is too slow for hundreds on one draft.
type Lesson = List<Paper> where it.size <= 120

test "a lesson that's logged in any order matches the model" (papers: Lesson) {
  var term = term_with_nothing_to_earn()
  term.expect_match_after_each(papers.map(paper => paper.step()))
}

// Ben is the reviewer of one poem's turns, while Ana keeps revising it.
type Rework =
  | turn(ago: Few, days: Few)
  | redraft(text: Verse, ago: Few)
  | critique(before_latest: Few, ago: Few)
  | extend(ago: Few, days: Few)

fn Rework.step(self) -> Step {
  match self {
    :turn(ago, days) => turn_with(ben_seat, anas_poem, ago, days)
    :redraft(text, ago) => :redraft(anas_poem, text, ago)
    :critique(before_latest, ago) => :critique(anas_poem, before_latest, ben_seat, ago)
    :extend(ago, days) => :extend(anas_poem, ago, days)
  }
}

type Reworks = List<Rework> where it.size <= 40

test "turns, revisions and critiques of any draft match the model in any order" (steps: Reworks) {
  var term = term_with_nothing_to_earn()
  term.expect_match_after_each(steps.map(rework => rework.step()))
}

// What can happen to Ana's two poems, whose turns have the teacher as their reviewer.
type Spending =
  | next_day
  | turn(ago: Few, days: Few)
  | critique(ago: Few)
  | extend(ago: Few, days: Ago)

fn Spending.step(self, is_first: Bool) -> Step {
  poem = if is_first { anas_poem } else { anas_second_poem }
  match self {
    :next_day => :next_day
    :turn(ago, days) => turn_with(teacher_seat, poem, ago, days)
    :critique(ago) => critique_of_latest(teacher_seat, poem, ago)
    :extend(ago, days) => :extend(poem, ago, days)
  }
}

// Each is for the first poem or the other. They're limited as a Lesson is.
type Spendings = List<(Bool, Spending)> where it.size <= 120

test "turns and extensions that compete for credit match the model" (
  steps: Spendings,
  has_two_credits: Bool,
) {
  // Ana could always earn another.
  var term = Term.new(Policy { turn_price: 1 })
  term.write(ana_seat, "fog", on: 1)
  term.redraft(poem: 2, "two", on: 1)
  term.critique(draft(2, 1), ana_seat, on: 1)
  if has_two_credits { term.critique(draft(3, 1), ana_seat, on: 1) }
  term.turn(poem: 1, [teacher_seat], on: 2, due: 2)
  term.expect_match_after_each(steps.map(((is_first, spending)) => spending.step(is_first)))
}

// What can happen to a student's first poem, once they have had nothing to critique. A new draft
// gives their classmates something.
type Advance =
  | next_day
  | turn(ago: Few, days: Few)
  | answer(ago: Few)
  | extend(ago: Few, days: Ago)
  | redraft(text: Verse)
  | follow_task

fn Advance.step(self, author: Seat) -> Step {
  poem = u8(author)
  match self {
    :next_day => :next_day
    :turn(ago, days) => turn_with(teacher_seat, poem, ago, days)
    :answer(ago) => critique_of_latest(teacher_seat, poem, ago)
    :extend(ago, days) => :extend(poem, ago, days)
    :redraft(text) => :redraft(poem, text, ago: 0)
    :follow_task => :follow_tasks(author, more: 0)
  }
}

type Advances = List<(Seat, Advance)> where it.size <= 40

test "turns in advance, and paying them off, match the model" (steps: Advances, price: Few) {
  // Everyone has critiqued both classmates, and a portfolio needs nothing but one turn.
  portfolio = Portfolio { poems: 1, revisions: 0, replies: 0, turns: 1 }
  var term = Term.new(Policy { turn_price: price + 2, portfolio })
  for seat in 0..=2 {
    for poem in 1..=3 { term.critique(draft(poem, 1), seat, on: 1) }
  }

  term.turn(poem: 1, [teacher_seat], on: 2, due: 2)
  term.expect_match_after_each(steps.map(((author, advance)) => advance.step(author)))
}

// What can happen to one draft. Turns open on even days. A critique comes on one of those, or on
// the day after.
type Event =
  | turn(slot: Ago, days: Ago, reviewers: Panel)
  | critique(slot: Ago, is_by_ben: Bool, is_next_day: Bool)

type Events = List<Event> where it.size <= 10

table Panel | reviewers: List<Critic> {
  only_ben  | [:student(ben)]
  only_cy   | [:student(cy)]
  both      | [:student(ben), :student(cy)]
}

fn Event.day(self) -> Int {
  match self {
    :turn(slot, _, _) => 2 * slot + 2
    :critique(slot, _, is_next_day) => 2 * slot + if is_next_day { 3 } else { 2 }
  }
}

// Only Ana has a poem, so she never lacks the credit for a turn.
fn class_with_one_poem() -> Workshop {
  var class = Workshop.new(Policy {})
  for name in ["Ana", "Ben", "Cy"] { _ = class.enroll(name) }
  _ = class.add_poem(ana, "Low Tide", written("one", 1))
  class
}

// Returns the events that were refused.
fn log_events(edit class: Workshop, events: [Event]) -> List<Event> {
  var refused = List<Event>()
  for event in events {
    on = event.day()
    match event {
      :turn(_, days, panel) => {
        class.take_turn(1, panel.reviewers, day(on), day(on + days)) catch _ { refused.push(event) }
      }
      :critique(_, is_by_ben, _) => {
        critic = if is_by_ben { ben } else { cy }
        _ = class.add_critique(draft(1, 1), :student(critic), written("hm", on))
      }
    }
  }

  refused
}

fn expect_same_standings(one: Workshop, other: Workshop) {
  for student in [ana, ben, cy] {
    for on in 1..=15 {
      expect standing.of(one, student, day(on)) == standing.of(other, student, day(on))
    }
  }
}

// With no critique on the day of a turn, the order doesn't even decide which turns are accepted.
test "the order of logging changes nobody's standing" (events: Events, seed: u64) {
  apart = events.map(event => {
    if event is :critique(slot, is_by_ben, _) { :critique(slot, is_by_ben, true) } else { event }
  })

  var prompt = class_with_one_poem(), possible = List<Event>()
  for event in apart.sorted_by(event => event.day()) {
    if log_events(edit prompt, [event]).is_empty() { possible.push(event) }
  }

  // A turn is refused while the one before it seems to be open, so the teacher tries it again.
  var late = class_with_one_poem(), rng = random.new(seed)
  rng.shuffle(edit possible)
  refused = log_events(edit late, possible)
  expect log_events(edit late, refused).is_empty()
  expect_same_standings(late, prompt)
}

test "whatever was accepted, logging the critiques first gives the same standings" (
  events: Events,
) {
  var mixed = class_with_one_poem(), accepted = List<Event>()
  for event in events {
    if log_events(edit mixed, [event]).is_empty() { accepted.push(event) }
  }

  var sorted = class_with_one_poem()
  accepted.sort_by(event => (event is :turn(_, _, _), event.day()))
  expect log_events(edit sorted, accepted).is_empty()
  expect_same_standings(sorted, mixed)
}

type Booking { opened: Int where 2 <= it <= 12, days: Ago, is_answered: Bool }

// Ana asks for a turn on a new poem, which is logged on day 20. Returns whether she got it.
fn book_turn(edit class: Workshop, booking: Booking) -> Bool {
  poem = class.add_poem(ana, "Untitled", written("after poem {class.poems.size}", 1))
  on = booking.opened
  class.take_turn(poem, [:teacher], day(on), day(on + booking.days), day(20)) catch _ {
    return false
  }

  if booking.is_answered {
    _ = class.add_critique(draft(poem, 1), :teacher, written("hm", on))
  }

  true
}

test "a missed turn makes no difference to the turns that open outside its days" (
  missed: Booking,
  others: List<Booking>,
) {
  // Ana has two credits, and could still earn another.
  var class = helpers.class_of_three(Policy { turn_price: 1 })
  for poem in [2, 3] {
    _ = class.add_critique(draft(poem, 1), :student(ana), written("hm", 1))
  }

  _ = class.add_draft(2, written("two", 1))

  var let_down = copy class
  expect book_turn(edit let_down, Booking { ..missed, is_answered: false })
  for other in others {
    if missed.opened <= other.opened <= missed.opened + missed.days { continue }
    expect book_turn(edit let_down, other) == book_turn(edit class, other)
  }
}

// Does a task that needs nobody else.
fn work_alone(edit class: Workshop, student: Student, task: Task, words: Writing) {
  match task {
    :review(owed, _) => _ = class.add_critique(owed, :student(student), words)
    :earn_credit(offered) => {
      expect class.add_critique(offered, :student(student), words).verdict == :earned
    }
    :reply(poem, critique) => class.add_reply(poem, critique, words)
    :revise(poem) => {
      number = class.add_draft(poem, words)
      expect class.poem(poem).is_revision(number)
    }
    :write_poem => _ = class.add_poem(student, "Untitled", words)
    :take_turn(_) | :wait(_, _) | :done => panic("that's for the caller to do")
  }
}

fn term_after(steps: [Step], rules: Rules) -> Term {
  var term = Term.new(Policy {})
  for step in steps { term.take_step(step) }
  term.take_step(:set_rules(rules))
  term
}

fn latest(class: Workshop, poem: Int) -> DraftId { draft(poem, class.poem(poem).drafts.size) }

// The student does whatever they're told. Their classmates never show up again, and the teacher
// writes a critique only when the student has nothing to do but wait.
test "next tasks finish a portfolio with every classmate absent" (
  steps: List<Step>,
  seat: Seat,
  rules: Rules,
) {
  Term { class: start, model } = term_after(steps, rules)
  var class = start
  student = Student(seat)
  today = day(model.today)
  for round in 0..100 + steps.size {
    words = written("work {round}", model.today)
    task = standing.of(class, student, today).next
    match task {
      :take_turn(poem) => class.take_turn(poem, [critic_in((seat + 1) % 3)], today, day(999))
      :wait(poem, _) => _ = class.add_critique(latest(class, poem), :teacher, words)
      :done => break
      else => work_alone(edit class, student, task, words)
    }
  }

  expect standing.of(class, student, today).is_complete
}

// Here days pass, so each new turn is returned. The student sits out any wait, and the teacher only
// helps with a draft that has had a turn returned, by joining the absent classmate in its next one.
test "next tasks finish a portfolio while absent classmates miss every deadline" (
  steps: List<Step>,
  seat: Seat,
  rules: Rules,
  days_per_task: (Few, Few),
  days_per_turn: Ago,
) {
  Term { class: start, model } = term_after(steps, rules)

  // The classmate may have written a critique on the term's last day, so is absent from the next.
  var class = copy start, today = model.today + 1, new_turns = 0
  student = Student(seat)
  absent = critic_in((seat + 1) % 3)
  for round in 0..100 + steps.size {
    words = written("work {round}", today)
    task = standing.of(class, student, day(today)).next
    match task {
      :take_turn(poem) => {
        chosen = latest(class, poem)
        is_retry =
          class.turns.any(turn => turn.draft == chosen and turn.status(day(today)) == :returned)
        reviewers: List<Critic> = if is_retry { [absent, :teacher] } else { [absent] }
        class.take_turn(poem, reviewers, day(today), day(today + days_per_turn))
        if is_retry { _ = class.add_critique(chosen, :teacher, words) }
        new_turns += 1
      }
      :wait(_, due) => {
        expect day(today) <= due
        while day(today) <= due { today += 1 }
      }
      :done => break
      else => work_alone(edit class, student, task, words)
    }

    today += if round % 2 == 0 { days_per_task.0 } else { days_per_task.1 }
  }

  expect standing.of(class, student, day(today)).is_complete

  // Once the last deadline has passed, none of those turns has cost the student anything.
  before = standing.of(start, student, day(today + 5))
  after = standing.of(class, student, day(today + 5))
  expect after.turns_returned == before.turns_returned + new_turns
  expect after.balance == before.balance + after.earned - before.earned
}
