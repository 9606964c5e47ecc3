// What a student has to spend, and how a turn is paid for.
part of workshop

// The credits that a student has earned and not spent. It's below 0 after a turn taken in advance.
pub fn Workshop.balance(self, student: Student, today: Date) -> i128 {
  claim result == unspent(self, student, today)

  var spent: i128 = 0
  for taken in @turns {
    if taken.author == student { spent += taken.cost(today) }
  }

  @ledger.earned_by(student) - spent
}

// A turn whose deadline a reviewer missed is left out, as if it had never been taken.
spec fn unspent(class: Workshop, student: Student, today: Date) -> Int {
  class.ledger.credits.count(credit => credit.reviewer == student) - class.turns.sum(taken => {
    if taken.author == student and not turn.is_returned(taken, today) { taken.price } else { 0 }
  })
}

// The credit for a turn that's dated `on` and logged `today`. It's the balance on that day, except
// that a turn which came after it is judged as of today, since it may have been returned.
pub fn Workshop.credit_for_turn(self, student: Student, on: Date, today: Date) -> i128 {
  claim result == spendable(self, student, on, today)

  var spent: i128 = 0
  for taken in @turns {
    if taken.author == student { spent += taken.cost(judged_on(taken, on, today)) }
  }

  @ledger.earned_by(student) - spent
}

// A returned turn is left out if it was over by `on`, and also if it hadn't begun.
spec fn spendable(class: Workshop, student: Student, on: Date, today: Date) -> Int {
  class.ledger.credits.count(credit => credit.reviewer == student) - class.turns.sum(taken => {
    is_left_out =
      turn.is_returned(taken, on) or (on < taken.opened and turn.is_returned(taken, today))
    if taken.author == student and not is_left_out { taken.price } else { 0 }
  })
}

fn judged_on(taken: Turn, on: Date, today: Date) -> Date {
  if on < taken.opened { max(on, today) } else { on }
}

// Whether a student is short of the price of a turn, and has a way to earn some of it.
pub spec fn must_earn(class: Workshop, student: Student, today: Date) -> Bool {
  unspent(class, student, today) < class.policy.turn_price and can_earn(class, student)
}

// How a student could get a turn today.
pub type Access =
  | paid                 // They have the credit for it.
  | in_advance           // They don't, but classmates have left them no way to earn it.
  | earn_first(DraftId)  // They have to critique more, and could start with this draft.

pub fn Workshop.access(self, student: Student, today: Date, offers: [DraftId] = []) -> Access {
  if @balance(student, today) >= @policy.turn_price { return :paid }
  if @draft_to_critique(student, today, offers) is some(draft) {
    :earn_first(draft)
  } else {
    :in_advance
  }
}
