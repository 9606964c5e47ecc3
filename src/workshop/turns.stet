// Taking a turn.
part of workshop

// Gives the poem's author a turn on the last draft that's dated `on` or earlier. For one that's
// backdated, `logged` is the day that it's being logged.
pub fn Workshop.take_turn(
  edit self,
  poem: Int,
  reviewers: [Critic],
  on: Date,
  due: Date,
  logged: Date? = none,
) {
  require reviewers.all(reviewer => @roster.has_critic(reviewer))

  spec before = old self
  spec author = before.poems[poem - 1].author
  spec today = max(on, logged else on)
  spec price = before.policy.turn_price

  claim if fails { identical(self, before) }

  // A student is turned away for want of credit just when they're short and could earn some. A turn
  // that has been returned is never the reason, unless it was open on this one's day.
  spec is_short = spendable(before, author, on, today) < price and can_earn(before, author)
  claim if succeeds { not is_short }
  claim if fails Refusal.short_of_credit(_) { is_short }

  // It's in advance just when they're short, and get it anyway.
  claim if succeeds {
    @turns[before.turns.size].is_in_advance == (spendable(before, author, on, today) < price)
  }

  // So it's enough to have had the credit on its day, and backdating gains none that they lack now.
  claim if fails Refusal.short_of_credit(_) { must_earn(before, author, on) }
  claim if succeeds { not must_earn(before, author, today) }

  // It's turned away as already in workshop only if another turn on the poem shares a day with it.
  claim if fails Refusal.already_in_workshop(_) {
    any other in before.turns {
      other.draft.poem == poem and other.opened <= due and on <= other.due
    }
  }

  // It goes to the last draft that's dated on or before its day, and is too early only if none is.
  claim if fails Refusal.before_draft(_) {
    every draft in before.poems[poem - 1].drafts { on < draft.on }
  }

  claim if succeeds {
    drafts = before.poems[poem - 1].drafts
    number = @turns[before.turns.size].draft.number
    1 <= number <= drafts.size
      and drafts[number - 1].on <= on
      and every at in number..drafts.size { on < drafts[at].on }
  }

  // The author pays the price, but if a reviewer misses the deadline, they've lost nothing.
  claim if succeeds {
    every student: Student, day: Date {
      unspent(self, student, day)
        == unspent(before, student, day)
          - if student == author and not turn.is_returned(@turns[before.turns.size], day) {
            price
          } else {
            0
          }
    }
  }

  // The turn is recorded as it was asked for, and the others are left alone.
  claim if succeeds {
    @turns.size == before.turns.size + 1
      and @turns[..before.turns.size] == before.turns
      and @turns[before.turns.size].draft.poem == poem
      and @turns[before.turns.size].earlier_critiques == before.poems[poem - 1].critiques.size
      and @turns[before.turns.size].opened == on
      and @turns[before.turns.size].reviewers == reviewers
  }

  // Each reviewer is held to the deadline, unless they've already met it.
  claim if succeeds {
    @turns[before.turns.size].due == due and every reviewer in reviewers {
      @turns[before.turns.size].awaited.has(reviewer)
        or any critique in @poems[poem - 1].critiques {
          critique.critic == reviewer
            and critique.draft == @turns[before.turns.size].draft.number
            and on <= critique.comment.on <= due
        }
    }
  }

  payment = @payment_for_turn(@poem(poem).author, on, logged)
  taken = @new_turn(poem, reviewers, on, due, payment)

  // One critique could otherwise answer two turns, and the author would pay twice for it.
  if answers.first_clash(taken, @turns, @poems[poem - 1].critiques) is some(other) {
    fail Refusal.already_in_workshop(other.due)
  }

  payment.refuse_if_short()

  prove every other in @turns + [taken] {
    turn.is_settled(other, @turns + [taken], @poems[other.draft.poem - 1].critiques)
  } by {
    answers.after_new_turn(other, @turns, @poems[other.draft.poem - 1].critiques, taken)
  }

  @turns.push(taken)
}

fn Workshop.new_turn(
  self,
  poem: Int,
  reviewers: [Critic],
  on: Date,
  due: Date,
  payment: Payment,
) -> Turn {
  chosen = @poem(poem)
  draft = DraftId { poem, number: chosen.number_on(on) }
  taken = Turn.new(
    chosen.author,
    draft,
    reviewers,
    on,
    due,
    @policy.turn_price,
    position: @turns.size,
    earlier_critiques: chosen.critiques.size,
    is_in_advance: payment == :in_advance,
  )

  // The teacher may have logged its critiques first.
  taken.answered(@turns, chosen.critiques)
}

// On a day in the past, later turns are open too, so this is the one that's due first.
pub fn Workshop.open_turn(self, draft: DraftId, today: Date) -> read Turn? {
  claim (result is not none)
    == any taken in @turns { taken.draft == draft and taken.status(today) == :open }
  claim if result is some(open) {
    @turns.has(open) and open.draft == draft and open.status(today) == :open
  }

  var first: Size? = none
  for at, taken in @turns {
    if taken.draft != draft or taken.status(today) != :open { continue }
    if first is not some(other) or taken.due < @turns[other].due { first = at }
  }

  @turns[try first]
}
