// What a student has to spend, and how a turn is paid for.
part of workshop

// How a turn or an extension is paid for, if it can be.
pub type Payment =
  | paid                  // The author has the credit for it.
  | in_advance            // They don't, but have no way to earn it, and so may owe it.
  | short(missing: i128)  // They have to critique more first.

// For an author who lacks this much credit, which may be none.
fn Workshop.payment(self, author: Student, missing: i128) -> Payment {
  if missing <= 0 { return :paid }
  if @has_draft_to_critique(author) { :short(missing) } else { :in_advance }
}

// For a new turn, at the price that's now in force. The dates are as for `credit_for_turn`.
pub fn Workshop.payment_for_turn(self, author: Student, on: Date, logged: Date? = none) -> Payment {
  @payment(author, @policy.turn_price - @credit_for_turn(author, on, logged))
}

// Only a first-generation turn has any credit `excused`.
fn Payment.refuse_if_short(self, excused: i128 = 0) {
  if self is :short(missing) and missing > excused { fail Refusal.short_of_credit(missing) }
}

// The credits that a student has earned and not spent. It's below 0 after a turn taken in advance.
pub fn Workshop.balance(self, student: Student, today: Date) -> i128 {
  claim result == unspent(self, student, today)

  @credit_for_turn(student, today)
}

// A turn whose deadline a reviewer missed is left out, as if it had never been taken.
spec fn unspent(class: Workshop, student: Student, today: Date) -> Int {
  class.ledger.credits.count(credit => credit.reviewer == student) - class.turns.sum(taken => {
    if taken.author == student and not turn.is_returned(taken, today) { taken.price } else { 0 }
  })
}

// The credit for a turn that's dated `on`, and may be `logged` later. It's the balance on that day,
// except that a turn which came after it is judged as of the day of logging.
pub fn Workshop.credit_for_turn(self, student: Student, on: Date, logged: Date? = none) -> i128 {
  claim result == spendable(self, student, on, max(on, logged else on))

  today = day_of_logging(on, logged)
  var spent: i128 = 0
  for taken in @turns {
    if taken.author == student { spent += taken.cost(judged_on(taken, on, today)) }
  }

  @ledger.earned_by(student) - spent
}

// A returned turn is left out if it was over by `on`, and also if it hadn't begun.
spec fn spendable(class: Workshop, student: Student, on: Date, today: Date) -> Int {
  class.ledger.credits.count(credit => credit.reviewer == student) - class.turns.sum(taken => {
    is_left_out =
      turn.is_returned(taken, on) or (on < taken.opened and turn.is_returned(taken, today))
    if taken.author == student and not is_left_out { taken.price } else { 0 }
  })
}

// Only a backdated entry says when it was logged. A caller or an edited book could give a day
// before the entry's own, which counts as giving none.
fn day_of_logging(on: Date, logged: Date?) -> Date { max(on, logged else on) }

// A turn that came after a backdated entry may have been returned by the time that it's logged.
fn judged_on(taken: Turn, on: Date, today: Date) -> Date {
  if on < taken.opened { today } else { on }
}

// Whether a student is short of the price of a turn, and has a way to earn some of it.
pub spec fn must_earn(class: Workshop, student: Student, today: Date) -> Bool {
  unspent(class, student, today) < class.policy.turn_price and can_earn(class, student)
}
