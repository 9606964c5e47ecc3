import ./helpers { ana, ben, cy }

fn review(reviewer: Student, author: Student, poem: Int, number: Int) -> Review {
  Review { reviewer, author, draft: DraftId { poem, number } }
}

test "each classmate's draft earns one credit, and one's own earns none" {
  var ledger = Ledger.new()
  expect ledger.award(review(ben, ana, 1, 1), 9) == :earned
  expect ledger.award(review(ben, ana, 1, 1), 9) == :already_earned
  expect ledger.award(review(ben, ana, 1, 2), 9) == :earned
  expect ledger.award(review(cy, ana, 1, 1), 9) == :earned
  expect ledger.award(review(ana, ana, 1, 1), 9) == :own_draft
  expect [ana, ben, cy].map(student => ledger.earned_by(student)) == [0, 2, 1]
}

test "the limit between two friends leaves the other direction and other classmates alone" {
  var ledger = Ledger.new()
  expect ledger.award(review(ben, ana, 1, 1), 2) == :earned
  expect ledger.award(review(ben, ana, 2, 1), 2) == :earned
  expect ledger.award(review(ben, ana, 3, 1), 2) == :pair_limit
  expect ledger.award(review(ana, ben, 4, 1), 2) == :earned
  expect ledger.award(review(ben, cy, 5, 1), 2) == :earned
  expect ledger.earned_from(ben, ana) == 2
}

test "a lower limit takes no credit back, and a higher one allows more" {
  var ledger = Ledger.new()
  _ = ledger.award(review(ben, ana, 1, 1), 2)
  _ = ledger.award(review(ben, ana, 1, 2), 2)
  expect ledger.award(review(ben, ana, 1, 3), 1) == :pair_limit
  expect ledger.earned_by(ben) == 2
  expect ledger.award(review(ben, ana, 1, 3), 3) == :earned
}
