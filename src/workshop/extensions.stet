// Giving a turn a later deadline.
part of workshop

// The turn as an extension would leave it, unless that's refused. `extend_turn` only stores it.
fn Workshop.extended_turn(self, poem: Int, on: Date, due: Date, logged: Date?) -> Turn {
  critiques = @poem(poem).critiques
  at = @last_turn(poem, on) else fail Refusal.no_turn_by(on)
  extended = @turns[at].extended(due, @turns, critiques)
  if due < on { fail Refusal.deadline_before_extension }

  // One critique could otherwise answer two turns, or stop being on time for the later.
  if answers.first_in_the_way(@turns[at], extended, @turns, critiques) is some(other) {
    fail Refusal.already_in_workshop(other.due)
  }

  // The author may have spent the credit that came back, and it mustn't buy two turns. A turn in
  // advance was allowed without the credit, and is just owed for again.
  if not extended.is_in_advance {
    missing = @missing_to_extend(@turns[at], extended, on, day_of_logging(on, logged))
    @payment(extended.author, missing).refuse_if_short()
  }

  extended
}

// Moves the deadline of the poem's last turn that opened `on` that day or earlier, and returns its
// position in `turns`. For an extension that's backdated, `logged` is the day that it's being
// logged.
pub fn Workshop.extend_turn(
  edit self,
  poem: Int,
  on: Date,
  due: Date,
  logged: Date? = none,
) -> Size {
  spec before = old self
  spec today = max(on, logged else on)

  claim if fails { identical(self, before) }

  // It goes to the right turn, which has to be waiting for someone, and moves its deadline forward.
  claim if succeeds {
    is_last_turn(before, result, poem, on)
      and before.turns[result].awaited.size > 0
      and before.turns[result].due < due
      and on <= due
      and @turns[result].due == due
  }

  // It adds no turn, and changes no other.
  claim if succeeds {
    @turns.size == before.turns.size and every other_at, other in before.turns {
      if other_at != result { @turns[other_at] == other }
    }
  }

  // Nobody's on-time critique becomes late, for this turn or any other.
  claim every position, taken in before.turns {
    written = before.poems[taken.draft.poem - 1].critiques
    every number in 0..written.size {
      if turn.is_on_time(taken, before.turns, written, number) {
        turn.is_on_time(@turns[position], @turns, written, number)
      }
    }
  }

  // Nobody becomes a reviewer, or stops being one.
  claim every position, taken in before.turns { @turns[position].reviewers == taken.reviewers }

  // It puts nobody in debt, or deeper in it, while they have something to critique, unless it's
  // their own turn in advance. That holds on its own day too, leaving out later turns that have
  // since been returned.
  claim every student: Student {
    owes_again =
      succeeds and before.turns[result].is_in_advance and before.turns[result].author == student
    if can_earn(before, student) and not owes_again {
      unspent(self, student, today) >= min(0, unspent(before, student, today))
        and spendable(self, student, on, today) >= min(0, spendable(before, student, on, today))
    }
  }

  // If the turn and the dates are right, it's only refused for another turn, or for want of credit.
  claim every position, taken in before.turns {
    if is_last_turn(before, position, poem, on)
        and taken.awaited.size > 0
        and taken.due < due
        and on <= due {
      succeeds or fails Refusal.already_in_workshop(_) or fails Refusal.short_of_credit(_)
    }
  }

  // A turn isn't refused for credit if it was in advance, or can't have been returned, or if its
  // author can pay.
  claim if fails Refusal.short_of_credit(_) {
    any position, taken in before.turns {
      is_last_turn(before, position, poem, on)
        and not taken.is_in_advance
        and (taken.due < today or any other in before.turns { taken.due < other.opened })
        and spendable(before, taken.author, on, today) < taken.price
        and can_earn(before, taken.author)
    }
  }

  extended = @extended_turn(poem, on, due, logged)
  at = extended.position
  @turns[at] = extended
  proof answers.after_extension(before.turns, @poems[poem - 1].critiques, @turns, at)
  proof answers.other_drafts_untouched(@turns[at].draft, before.turns, @poems, @turns, @poems)
  proof credit_after_extension(before, self, at, on, today)
  at
}

// The credit that the author lacks for an extension that's dated `on` and logged `today`. It only
// takes any if it undoes the turn's return, as of one of those days or of another turn of theirs.
fn Workshop.missing_to_extend(self, taken: Turn, extended: Turn, on: Date, today: Date) -> i128 {
  proved require on <= today and extended.price == taken.price

  claim if result <= 0 and taken.cost(on) < extended.cost(on) {
    spendable(self, taken.author, on, today) >= taken.price
  }

  claim if result <= 0 and taken.cost(today) < extended.cost(today) {
    unspent(self, taken.author, today) >= taken.price
  }

  undoes_return = is_charged_again(taken, extended, on)
    or is_charged_again(taken, extended, today)
    or @turns.any(other => {
      other.author == taken.author and is_charged_again(taken, extended, other.opened)
    })

  if not undoes_return { return 0 }

  // If the turn was still open on the extension's day, what matters is what has been spent since.
  day = if taken.due < on { on } else { today }
  taken.price - taken.cost(day) - @credit_for_turn(taken.author, day, today)
}

fn is_charged_again(taken: Turn, extended: Turn, day: Date) -> Bool {
  taken.cost(day) < extended.cost(day)
}

// Of two turns from one day, the last is the one that was logged later.
fn Workshop.last_turn(self, poem: Int, on: Date) -> Size? {
  claim (result is not none)
    == any taken in @turns { taken.draft.poem == poem and taken.opened <= on }
  claim if result is some(at) { is_last_turn(self, at, poem, on) }

  var last: Size? = none
  for at, taken in @turns {
    invariant if last is some(best) {
      best < at and @turns[best].draft.poem == poem and @turns[best].opened <= on
    }

    invariant every seen in 0..at {
      if @turns[seen].draft.poem == poem and @turns[seen].opened <= on {
        last is some(best)
          and (@turns[seen].opened < @turns[best].opened
            or (@turns[seen].opened == @turns[best].opened and seen <= best))
      }
    }

    if taken.draft.poem != poem or on < taken.opened { continue }
    if last is not some(other) or @turns[other].opened <= taken.opened { last = at }
  }

  last
}

spec fn is_last_turn(class: Workshop, at: Int, poem: Int, on: Date) -> Bool {
  last = class.turns.get(at) else return false
  last.draft.poem == poem and last.opened <= on and every other_at, other in class.turns {
    if other.draft.poem == poem and other.opened <= on {
      other.opened < last.opened or (other.opened == last.opened and other_at <= at)
    }
  }
}

// Only the author's credit changes, and just by the change in this turn's cost.
proof fn credit_after_extension(before: Workshop, after: Workshop, at: Int, on: Date, today: Date) {
  require 0 <= at < before.turns.size and after.turns.size == before.turns.size
  require before.turns[at].opened <= on and turn.keeps_terms(before.turns[at], after.turns[at])
  require after.ledger.credits == before.ledger.credits
  require every other_at, other in before.turns {
    if other_at != at { after.turns[other_at] == other }
  }

  spec former = before.turns[at]
  claim every student: Student, day: Date {
    unspent(after, student, day)
      == unspent(before, student, day)
        + if student == former.author { former.cost(day) - after.turns[at].cost(day) } else { 0 }
  }

  // The same goes for what they had to spend on the extension's day.
  claim every student: Student {
    spendable(after, student, on, today)
      == spendable(before, student, on, today)
        + if student == former.author { former.cost(on) - after.turns[at].cost(on) } else { 0 }
  }
}
