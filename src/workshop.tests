import ./helpers { ana, ben, class_of_three, cy, draft, written }

test "a critique is logged whether or not it earns credit" {
  var class = class_of_three(Policy { pair_limit: 1 })
  _ = class.add_draft(1, written("again", 2))
  expect class.add_critique(draft(1, 1), :student(ben), written("a", 2))
    == Receipt { number: 1, verdict: :earned }
  expect class.add_critique(draft(1, 1), :student(ben), written("b", 2))
    == Receipt { number: 2, verdict: :already_earned }
  expect class.add_critique(draft(1, 2), :student(ben), written("c", 2))
    == Receipt { number: 3, verdict: :pair_limit }
  expect class.add_critique(draft(1, 2), :teacher, written("d", 2))
    == Receipt { number: 4, verdict: none }
  expect class.poem(1).critiques.map(critique => critique.draft) == [1, 1, 2, 2]
  expect class.ledger.credits == [Review { reviewer: ben, author: ana, draft: draft(1, 1) }]
}

test "a refused critique earns nothing" {
  var class = class_of_three(Policy {})
  expect class.add_critique(draft(1, 1), :student(ana), written("a", 2)) fails Refusal.own_poem
  expect class.add_critique(
    draft(1, 2),
    :student(ben),
    written("a", 2),
  ) fails Refusal.no_such_draft(2)
  expect class.add_critique(draft(1, 1), :student(ben), written("", 2)) fails Refusal.blank(
    :critique
  )
  expect class.ledger.credits.is_empty()
}

test "a poem that doesn't exist is refused" {
  var class = class_of_three(Policy {})
  number = each(Int.min_value(), 0, 4)
  expect class.add_draft(number, written("a", 2)) fails Refusal.no_such_poem(number)
  expect class.add_reply(number, 1, written("a", 2)) fails Refusal.no_such_poem(number)
  expect class.add_critique(draft(number, 1), :teacher, written("a", 2)) fails Refusal.no_such_poem(
    number
  )
}

test "an author can't hand in an old draft as a new poem, but can reuse a title" {
  var class = class_of_three(Policy {})
  expect class.add_poem(cy, "Fresh", written("by Cy", 2)) fails Refusal.already_logged(3)
  expect class.add_poem(cy, "Cy's poem", written("something else", 2)) == 4
}
