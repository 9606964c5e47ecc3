import ./helpers { ana, ben, cy, day, draft, written }

const both: List<Critic> = [:student(ben), :student(cy)]

fn turn_for(reviewers: [Critic]) -> Turn {
  Turn.new(ana, draft(1, 1), reviewers, day(2), day(5), 2)
}

fn by(critic: Critic, on: Int, number: Int = 1) -> Critique {
  Critique { draft: number, critic, comment: written("hm", on) }
}

test "a turn is held once every reviewer is on time, even on the last day" {
  var turn = turn_for(both)
  turn = turn.answered([], [by(:student(ben), 2)])
  expect turn.status(day(5)) == :open and turn.cost(day(5)) == 2
  turn = turn.answered([], [by(:student(ben), 2), by(:student(cy), 5)])
  today = day(each(5, 6, 1_000_000))
  expect turn.status(today) == :held and turn.cost(today) == 2
}

test "one missed deadline returns the turn, and a late critique doesn't take it back" {
  var turn = turn_for(both)
  turn = turn.answered([], [by(:student(ben), 3)])
  expect turn.status(day(6)) == :returned and turn.cost(day(6)) == 0
  turn = turn.answered([], [by(:student(ben), 3), by(:student(cy), 6)])
  expect turn.status(day(6)) == :returned and turn.awaited == [:student(cy)]
}

test "a critique of another draft, by someone else or from before the turn doesn't answer it" {
  var turn = turn_for([:student(ben)])
  turn = turn.answered([], [by(:student(ben), 3, number: 2), by(:teacher, 3), by(:student(ben), 1)])
  expect turn.status(day(3)) == :open
}

test "a reviewer's answer is their first by date, and then by the order of logging" {
  var turn = turn_for([:teacher])
  turn = turn.answered([], [by(:teacher, 4), by(:teacher, 3), by(:teacher, 3)])
  expect turn.answers == [1]
}

test "a turn needs other people to review it, and time for them to" {
  expect turn_for([]) fails Refusal.no_reviewers
  expect turn_for([:teacher, :student(ana)]) fails Refusal.own_poem
  expect turn_for([:student(ben), :teacher, :student(ben)]) fails Refusal.repeated_reviewer
  expect Turn.new(ana, draft(1, 1), both, day(2), day(1), 2) fails Refusal.deadline_before_turn
  expect Turn.new(ana, draft(1, 1), both, day(2), day(2), 2).status(day(2)) == :open
}
