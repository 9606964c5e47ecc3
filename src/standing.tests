import ./helpers { ana, ben, class_of_three, cy, day, draft, written }
import ./policy { Policy }

fn class_needing(portfolio: Portfolio) -> Workshop {
  class_of_three(Policy { turn_price: 1, portfolio })
}

test "next tasks lead from a first draft to a finished portfolio" {
  var class = class_needing(Portfolio { poems: 1, revisions: 1, replies: 1, turns: 1 })
  expect of(class, ana, day(2)).next == :earn_credit(draft(2, 1))
  _ = class.add_critique(draft(2, 1), :student(ana), written("hm", 2))
  expect of(class, ana, day(2)).next == :take_turn(1)
  class.take_turn(1, [:student(cy)], day(2), day(5))
  expect of(class, ana, day(2)).next == :wait(1, day(5))
  expect of(class, cy, day(2)).next == :review(draft(1, 1), day(5))
  _ = class.add_critique(draft(1, 1), :student(cy), written("hm", 3))
  expect of(class, ana, day(3)).next == :reply(1, 1)
  class.add_reply(1, 1, written("thanks", 3))
  expect of(class, ana, day(3)).next == :revise(1)
  _ = class.add_draft(1, written("two", 4))
  expect of(class, ana, day(4)) == Standing {
    earned: 1,
    balance: 0,
    turns_taken: 1,
    turns_returned: 0,
    deadlines_missed: 0,
    poems: [PoemStanding { poem: 1, stage: :finished }],
    poems_finished: 1,
    is_complete: true,
    is_away: false,
    next: :done,
  }

  // A late critique doesn't reopen a finished poem.
  _ = class.add_critique(draft(1, 1), :student(ben), written("one more thing", 9))
  expect of(class, ana, day(9)).next == :done
}

test "a missed deadline goes on the reviewer's record, and the author moves on" {
  var class = class_needing(Portfolio { poems: 2 })
  _ = class.add_critique(draft(2, 1), :student(ana), written("hm", 2))
  class.take_turn(1, [:student(cy)], day(2), day(5))
  expect of(class, ana, day(5)).next == :write_poem

  author = of(class, ana, day(6))
  expect author.turns_taken == 1 and author.turns_returned == 1 and author.deadlines_missed == 0
  expect author.next == :take_turn(1)
  reviewer = of(class, cy, day(6))
  expect reviewer.deadlines_missed == 1 and reviewer.next is :earn_credit(_)
}

test "the review that's due first comes before all else, even with a finished portfolio" {
  var class = class_needing(Portfolio { poems: 1, revisions: 0, replies: 0, turns: 0 })
  _ = class.add_critique(draft(2, 1), :student(ana), written("hm", 2))
  _ = class.add_critique(draft(1, 1), :student(ben), written("hm", 2))
  class.take_turn(1, [:student(cy)], day(2), day(9))
  class.take_turn(2, [:student(cy)], day(2), day(5))
  expect of(class, cy, day(2)).is_complete
  expect of(class, cy, day(2)).next == :review(draft(2, 1), day(5))
  expect of(class, cy, day(6)).next == :review(draft(1, 1), day(9))
}

test "finished poems don't excuse a student from workshop" {
  var class = class_needing(Portfolio { poems: 1, revisions: 0, replies: 0, turns: 2 })
  standing = of(class, ana, day(2))
  expect standing.poems_finished == 1 and not standing.is_complete
  expect standing.next == :earn_credit(draft(2, 1))

  // The second turn needn't wait for the first one's reviewer.
  _ = class.add_critique(draft(2, 1), :student(ana), written("hm", 2))
  class.take_turn(1, [:student(cy)], day(2), day(5))
  expect of(class, ana, day(2)).next == :write_poem
}

test "a report for an earlier day gives a poem's nearest deadline, in any order of logging" {
  var class = class_needing(Portfolio { poems: 1 })
  for poem in [2, 3] {
    _ = class.add_critique(draft(poem, 1), :student(ana), written("hm", 2))
  }

  class.take_turn(1, [:student(cy)], day(6), day(7))
  class.take_turn(1, [:student(cy)], day(3), day(4))
  expect of(class, ana, day(3)).next == :wait(1, day(4))
  expect of(class, ana, day(5)).next == :wait(1, day(7))
}

test "a new student starts with a poem" {
  var class = class_needing(Portfolio {})
  dee = class.enroll("Dee")
  expect of(class, dee, day(2)).next == :write_poem
}

test "a class of 28 is sent to as many drafts" {
  var class = Workshop.new(Policy {})
  for number in 1..=28 {
    _ = class.add_poem(class.enroll("Student {number}"), "Untitled", written("one", 1))
  }

  standings = of_class(class, day(1))
  expect standings.map(found => found.next)
    == List.filled_by(28, at => Task.earn_credit(draft((at ^ 1) + 1, 1)))
  expect standings == class.roster.students().map(student => of(class, student, day(1)))
}

test "a student with another task is dealt no draft" {
  var class = Workshop.new(Policy {})
  for name in ["Ana", "Ben", "Cy", "Dee"] { _ = class.enroll(name) }
  for author in [cy, Student(3), ben] { _ = class.add_poem(author, "Untitled", written("one", 1)) }
  expect of_class(class, day(1)).map(found => found.next) == [
    :write_poem,
    :earn_credit(draft(1, 1)),
    :earn_credit(draft(2, 1)),
    :earn_credit(draft(3, 1)),
  ]
}
