import ./helpers { ana, ben, class_of_three, cy, day, draft, written }

test "a critique is logged whether or not it earns credit" {
  var class = class_of_three(Policy { pair_limit: 1 })
  _ = class.add_draft(1, written("again", 2))
  expect class.add_critique(draft(1, 1), :student(ben), written("a", 2))
    == Receipt { number: 1, verdict: :earned }
  expect class.add_critique(draft(1, 1), :student(ben), written("b", 2))
    == Receipt { number: 2, verdict: :already_earned }
  expect class.add_critique(draft(1, 2), :student(ben), written("c", 2))
    == Receipt { number: 3, verdict: :pair_limit }
  expect class.add_critique(draft(1, 2), :teacher, written("d", 2))
    == Receipt { number: 4, verdict: none }
  expect class.poem(1).critiques.map(critique => critique.draft) == [1, 1, 2, 2]
  expect class.ledger.credits == [Review { reviewer: ben, author: ana, draft: draft(1, 1) }]
}

test "a refused critique earns nothing" {
  var class = class_of_three(Policy {})
  expect class.add_critique(draft(1, 1), :student(ana), written("a", 2)) fails Refusal.own_poem
  expect class.add_critique(
    draft(1, 2),
    :student(ben),
    written("a", 2),
  ) fails Refusal.no_such_draft(2)
  expect class.add_critique(draft(1, 1), :student(ben), written("", 2)) fails Refusal.blank(
    :critique
  )
  expect class.ledger.credits.is_empty()
}

test "a poem that doesn't exist is refused" {
  var class = class_of_three(Policy {})
  number = each(Int.min_value(), 0, 4)
  expect class.add_draft(number, written("a", 2)) fails Refusal.no_such_poem(number)
  expect class.add_reply(number, 1, written("a", 2)) fails Refusal.no_such_poem(number)
  expect class.add_critique(draft(number, 1), :teacher, written("a", 2)) fails Refusal.no_such_poem(
    number
  )
}

test "an author can't hand in an old draft as a new poem, but can reuse a title" {
  var class = class_of_three(Policy {})
  expect class.add_poem(cy, "Fresh", written("by Cy", 2)) fails Refusal.already_logged(3)
  expect class.add_poem(cy, "Cy's poem", written("something else", 2)) == 4
}

test "a draft has to differ from the latest" {
  var class = class_of_three(Policy {})
  again = written(each("by Cy", "by Cy\u{a0}\r"), 3)
  expect class.add_draft(3, again) fails Refusal.unchanged_draft
}

test "one poem can't be revised into another of its author's" {
  var class = class_of_three(Policy {})
  _ = class.add_draft(3, written("two", 2))
  _ = class.add_poem(cy, "Stub", written("stub", 2))
  _ = class.add_critique(draft(4, 1), :teacher, written("hm", 2))
  expect class.add_draft(4, written(each("by Cy", "two"), 3)) fails Refusal.already_logged(3)

  // A poem can still go back to its own earlier text, and other authors aren't compared.
  expect class.add_draft(3, written("by Cy", 3)) == 3
  expect class.add_draft(4, written("by Ana", 3)) == 2
}

// Ana has critiqued both classmates, which buys her one turn.
fn class_with_credit() -> Workshop {
  var class = class_of_three(Policy { turn_price: 2 })
  for poem in [2, 3] {
    _ = class.add_critique(draft(poem, 1), :student(ana), written("hm", 2))
  }

  class
}

test "critiques buy a turn" {
  var class = class_of_three(Policy { turn_price: 2 })
  expect class.take_turn(1, [:student(ben)], day(2), day(5)) fails Refusal.short_of_credit(2)
  _ = class.add_critique(draft(2, 1), :student(ana), written("hm", 2))
  expect class.payment_for_turn(ana, day(2)) == :short(1)
  expect class.draft_to_critique(ana, day(2)) == draft(3, 1)
  expect class.take_turn(1, [:student(ben)], day(2), day(5)) fails Refusal.short_of_credit(1)
  _ = class.add_critique(draft(3, 1), :student(ana), written("hm", 2))
  expect class.payment_for_turn(ana, day(2)) == :paid

  class.take_turn(1, [:student(ben)], day(2), day(5))
  _ = class.add_critique(draft(1, 1), :student(ben), written("hm", 5))
  expect class.balance(ana, day(9)) == 0 and class.balance(ben, day(9)) == 1
}

test "a missed deadline gives the turn back, and a late critique still earns credit" {
  var class = class_with_credit()
  class.take_turn(1, [:student(ben), :student(cy)], day(2), day(5))
  _ = class.add_critique(draft(1, 1), :student(ben), written("hm", 3))
  expect class.balance(ana, day(5)) == 0 and class.balance(ana, day(6)) == 2
  expect class.add_critique(draft(1, 1), :student(cy), written("sorry", 7)).verdict == :earned
  expect class.balance(ana, day(7)) == 2 and class.payment_for_turn(ana, day(7)) == :paid
}

test "a critique that was on time counts, however late the teacher logs it" {
  var class = class_with_credit()
  class.take_turn(1, [:student(ben)], day(2), day(5))
  expect class.turns[0].status(day(9)) == :returned
  _ = class.add_critique(draft(1, 1), :student(ben), written("hm", 5))
  expect class.turns[0].status(day(9)) == :held
}

test "a turn that's logged after its critiques blames nobody who was on time" {
  var class = class_with_credit()
  _ = class.add_critique(draft(1, 1), :teacher, written("before the turn", 1))
  _ = class.add_critique(draft(1, 1), :student(ben), written("on time", 5))
  _ = class.add_critique(draft(1, 1), :student(cy), written("late", 6))
  class.take_turn(1, [:teacher, :student(ben), :student(cy)], day(2), day(5))
  expect class.turns[0].awaited == [:teacher, :student(cy)]
}

test "a critique of an older draft or another poem doesn't answer a turn" {
  var class = class_with_credit()
  for poem in [1, 3] { _ = class.add_draft(poem, written("two", 2)) }
  _ = class.add_critique(draft(1, 1), :student(ben), written("hm", 4))
  class.take_turn(1, [:student(ben)], day(3), day(5))
  _ = class.add_critique(draft(3, 2), :student(ben), written("hm", 4))
  expect class.turns[0].awaited == [:student(ben)]
}

test "a backdated turn isn't charged for a critique that answered another" {
  var class = class_with_credit()
  class.take_turn(1, [:student(ben)], day(2), day(5))
  _ = class.add_critique(draft(1, 1), :student(ben), written("hm", 4))

  // The first turn was still open on day 3.
  expect class.take_turn(1, [:student(ben)], day(3), day(6)) fails :already_in_workshop(day(5))
  class.take_turn(1, [:student(ben)], day(4), day(6))
  expect class.turns.map(taken => taken.status(day(7))) == [:held, :returned]
}

test "another turn on the draft doesn't hide a critique that was on time for a backdated one" {
  // The other turn is someone else's, or had an earlier critique of Ben's, or comes later.
  (reviewer, opened) = each((cy, 2), (ben, 2), (cy, 10), (ben, 10))
  var class = class_with_credit()
  class.take_turn(1, [:student(reviewer)], day(opened), day(12))
  _ = class.add_critique(draft(1, 1), :student(reviewer), written("hm", opened + 1))
  _ = class.add_critique(draft(1, 1), :student(ben), written("on time", 5))
  class.take_turn(1, [:student(ben)], day(4), day(6))
  expect class.turns.map(taken => taken.status(day(13))) == [:held, :held]
  expect class.balance(ana, day(13)) == -2
}

test "a turn can be backdated to before another, if it was over by then" {
  var class = class_with_credit()
  class.take_turn(1, [:student(ben)], day(10), day(12))
  if each(false, true) {
    _ = class.add_critique(draft(1, 1), :student(ben), written("hm", 10))
  }

  expect class.take_turn(1, [:student(ben)], day(2), day(10)) fails :already_in_workshop(day(12))
  class.take_turn(1, [:student(ben)], day(2), day(9))
  expect class.turns.size == 2
}

test "with nothing to critique, a turn is taken in advance and paid off later" {
  var class = Workshop.new(Policy { turn_price: 2 })
  for name in ["Ana", "Ben"] { _ = class.enroll(name) }
  _ = class.add_poem(ana, "Alone", written("one", 1))
  expect class.payment_for_turn(ana, day(1)) == :in_advance
  class.take_turn(1, [:teacher], day(1), day(2))
  _ = class.add_critique(draft(1, 1), :teacher, written("hm", 2))
  expect class.balance(ana, day(3)) == -2

  _ = class.add_poem(ben, "Back", written("two", 3))
  expect class.take_turn(1, [:teacher], day(3), day(4)) fails Refusal.short_of_credit(4)
}

test "a draft has one open turn at a time, but a distant deadline holds up no other draft" {
  var class = class_with_credit()
  class.take_turn(1, [:student(ben)], day(2), day(900_000))
  expect class.take_turn(1, [:student(cy)], day(3), day(6)) fails Refusal.already_in_workshop(
    day(900_000)
  )
  _ = class.add_draft(1, written("two", 4))
  expect class.take_turn(1, [:student(cy)], day(3), day(6)) fails :already_in_workshop(day(900_000))
  class.take_turn(1, [:student(cy)], day(4), day(6))
}

test "a turn goes to the last of the drafts that share a day" {
  var class = class_with_credit()
  for text in ["two", "three"] { _ = class.add_draft(1, written(text, 3)) }
  _ = class.add_draft(1, written("four", 6))
  (on, number) = each((1, 1), (2, 1), (3, 3), (5, 3), (6, 4))
  class.take_turn(1, [:teacher], day(on), day(9))
  expect class.turns[0].draft == draft(1, number)
}

test "a new price leaves past turns alone, and the largest one doesn't overflow" {
  var class = class_with_credit()
  class.take_turn(1, [:teacher], day(2), day(5))
  class.set_policy(Policy { turn_price: Int.max_value() })
  expect class.balance(ana, day(2)) == 0
  for text in ["two", "three"] {
    _ = class.add_draft(1, written(text, 2))
    class.take_turn(1, [:teacher], day(2), day(5))
  }

  expect class.balance(ana, day(2)) == -2 * i128(Int.max_value())
}

test "an extension goes to the poem's last turn by its day, on whichever draft" {
  var class = class_with_credit()
  class.set_policy(Policy { pair_limit: 1 })
  class.take_turn(1, [:teacher], day(12), day(12))
  class.take_turn(1, [:teacher], day(2), day(3))
  _ = class.add_draft(1, written("two", 12))
  class.take_turn(1, [:teacher], day(12), day(12))
  _ = class.add_draft(1, written("three", 13))

  (on, at) = each((2, 1), (9, 1), (12, 2), (14, 2))
  expect class.extend_turn(1, day(on), day(on + 2)) == at
  expect class.turns.filter(taken => taken.due != taken.first_due) == [class.turns[at]]
  expect class.turns[at].due == day(on + 2)
}

test "an extension needs a turn that isn't held, and a later deadline that hasn't passed" {
  var class = class_with_credit()
  class.take_turn(1, [:teacher], day(2), day(5))
  expect class.extend_turn(4, day(4), day(9)) fails :no_such_poem(4)
  expect class.extend_turn(2, day(4), day(9)) fails :no_turn_by(day(4))
  expect class.extend_turn(1, day(1), day(9)) fails :no_turn_by(day(1))
  expect class.extend_turn(1, day(4), day(each(4, 5))) fails :deadline_not_later(day(5))
  expect class.extend_turn(1, day(8), day(7)) fails :deadline_before_extension
  _ = class.add_critique(draft(1, 1), :teacher, written("hm", 5))
  expect class.extend_turn(1, day(4), day(9)) fails :already_held
}

test "a backdated extension can't keep a turn open into the draft's next" {
  var class = class_with_credit()
  class.take_turn(1, [:student(ben)], day(2), day(5))
  class.take_turn(1, [:student(each(ben, cy))], day(8), day(12))
  expect class.extend_turn(1, day(6), day(8)) fails :already_in_workshop(day(12))
  _ = class.extend_turn(1, day(6), day(6))

  // Once Ben's critique is on time, the first turn was over before the second opened.
  _ = class.add_critique(draft(1, 1), :student(ben), written("late", 7))
  _ = class.extend_turn(1, day(6), day(900_000))
  expect class.turns.map(taken => taken.status(day(8))) == [:held, :open]
}

test "a backdated extension can't take the critique that was on time for the next turn" {
  var class = class_with_credit()
  class.take_turn(1, [:student(ben)], day(2), day(5))
  _ = class.add_critique(draft(1, 1), :student(ben), written("hm", each(7, 8)))
  class.take_turn(1, [:student(ben)], day(7), day(12))
  expect class.extend_turn(1, day(6), day(9)) fails :already_in_workshop(day(12))
  expect class.turns.map(taken => taken.status(day(13))) == [:returned, :held]
}

// Ana's one credit bought a turn on poem 1, from day 2 through day 5. She also wrote poem 4, and
// could still critique Cy's.
fn class_with_one_turn() -> Workshop {
  var class = class_of_three(Policy { turn_price: 1 })
  _ = class.add_poem(ana, "Fog", written("fog", 1))
  _ = class.add_critique(draft(2, 1), :student(ana), written("hm", 1))
  class.take_turn(1, [:teacher], day(2), day(5))
  class
}

test "credit that came back and was spent doesn't pay for an extension, even a backdated one" {
  var class = class_with_one_turn()
  class.take_turn(4, [:teacher], day(6), day(9))
  _ = class.add_critique(draft(4, 1), :teacher, written("hm", 6))
  on = day(each(4, 7))
  logged: Date? = each(none, day(7), day(30))
  expect class.extend_turn(1, on, day(9), logged) fails :short_of_credit(1)

  _ = class.add_draft(2, written("two", 7))
  _ = class.add_critique(draft(2, 2), :student(ana), written("hm", 7))
  _ = class.extend_turn(1, on, day(9), logged)
  expect class.balance(ana, day(7)) == 0
}

test "one credit extends only one of the two returned turns that it bought" {
  var class = class_with_one_turn()
  class.take_turn(4, [:teacher], day(6), day(7))
  (first, second) = each((1, 4), (4, 1))
  _ = class.extend_turn(first, day(8), day(12), day(30))
  expect class.extend_turn(second, day(8), day(12), day(30)) fails :short_of_credit(1)
}

test "an author with nothing to critique may owe for an extension" {
  var class = class_with_one_turn()
  _ = class.add_critique(draft(3, 1), :student(ana), written("hm", 6))
  class.set_policy(Policy { turn_price: 2 })
  class.take_turn(4, [:teacher], day(6), day(9))
  _ = class.extend_turn(1, day(7), day(9))
  expect class.balance(ana, day(7)) == -1
}

test "an open turn that was taken in advance can be extended, though there's now a draft to critique" {
  var class = class_with_credit()
  class.set_policy(Policy { turn_price: 3 })
  class.take_turn(1, [:teacher], day(2), day(5))
  _ = class.add_draft(2, written("two", 3))
  _ = class.extend_turn(1, day(5), day(9), day(each(5, 30)))
  expect class.balance(ana, day(9)) == -1
}

test "the draft to critique is the latest one with the fewest critiques" {
  var class = class_of_three(Policy {})
  expect class.draft_to_critique(ana, day(3)) == draft(2, 1)
  _ = class.add_critique(draft(2, 1), :teacher, written("hm", 2))
  expect class.draft_to_critique(ana, day(3)) == draft(3, 1)
  _ = class.add_draft(2, written("two", 3))
  expect class.draft_to_critique(ana, day(3)) == draft(2, 2)
}

test "the critiques that an open turn awaits are feedback on its own draft, until its deadline" {
  var class = class_of_three(Policy { turn_price: 1 })
  _ = class.add_critique(draft(3, 1), :student(ben), written("hm", 2))
  class.take_turn(2, [:teacher, :student(cy)], day(2), day(5))
  expect class.draft_to_critique(ana, day(5)) == draft(3, 1)
  expect class.draft_to_critique(ana, day(5), [draft(3, 1)]) == draft(2, 1)
  expect class.draft_to_critique(ana, day(6)) == draft(2, 1)
  _ = class.add_draft(2, written("two", 3))
  expect class.draft_to_critique(ana, day(5), [draft(2, 1), draft(9, 1)]) == draft(2, 2)
}

test "a draft whose author is away is offered last, and still keeps a turn from being in advance" {
  var class = class_of_three(Policy { turn_price: 2 })
  class.mark_away(ben, day(2), day(3))
  expect class.draft_to_critique(ana, day(3), [draft(3, 1), draft(3, 1)]) == draft(3, 1)
  expect class.draft_to_critique(ana, day(4)) == draft(2, 1)
  _ = class.add_critique(draft(3, 1), :student(ana), written("hm", 2))
  expect class.payment_for_turn(ana, day(3)) == :short(1)
  expect class.draft_to_critique(ana, day(3)) == draft(2, 1)
  expect class.take_turn(1, [:teacher], day(3), day(5)) fails Refusal.short_of_credit(1)
}
