// Which drafts would earn a student a credit, and which of them to offer.
part of workshop

// Picks a classmate's latest draft that would earn this student a credit. It's the one with the
// least feedback, and by an author who's here if possible. `offers` has the drafts that have just
// been offered to others, so that the whole class isn't sent to one.
pub fn Workshop.draft_to_critique(
  self,
  student: Student,
  today: Date,
  offers: [DraftId] = [],
) -> DraftId? {
  claim (result is not none) == can_earn(self, student)
  claim if result is some(offered) { would_earn(self, student, offered) and @is_latest(offered) }

  // No other that would earn a credit has a better claim to it.
  claim if result is some(offered) {
    every at, other in @poems {
      draft = DraftId { poem: at + 1, number: other.drafts.size }
      if would_earn(self, student, draft) { is_offered_first(self, offered, draft, today, offers) }
    }
  }

  counts = @expected_feedback(today, offers)
  absent = @attendance.away_on(today)
  var choice: DraftId? = none, best: (Bool, i128) = (false, 0)
  for at, poem in @poems {
    invariant if choice is some(chosen) {
      would_earn(self, student, chosen)
        and @is_latest(chosen)
        and chosen.poem <= at
        and best == (absent.has(@poems[chosen.poem - 1].author), counts[chosen.poem - 1])
    }

    invariant every seen in 0..at {
      draft = DraftId { poem: seen + 1, number: @poems[seen].drafts.size }
      if would_earn(self, student, draft) {
        choice is some(chosen) and is_offered_first(self, chosen, draft, today, offers)
      }
    }

    rank = (absent.has(poem.author), counts[at])
    if choice is not none and rank >= best { continue }

    draft = DraftId { poem: at + 1, number: poem.drafts.size }
    review = Review { reviewer: student, author: poem.author, draft }
    if @ledger.verdict(review, @policy.pair_limit) == :earned {
      choice = draft
      best = rank
    }
  }

  choice
}

// For each poem, how many critiques its latest draft has, is awaiting or was just offered for.
fn Workshop.expected_feedback(self, today: Date, offers: [DraftId]) -> List<i128> {
  claim result.size == @poems.size
  claim every at, poem in @poems {
    result[at] == feedback(self, DraftId { poem: at + 1, number: poem.drafts.size }, today, offers)
  }

  var counts = @poems.map(poem => {
    i128(poem.critiques.count(critique => critique.draft == poem.drafts.size))
  })

  for taken in @turns {
    if @is_latest(taken.draft) and taken.status(today) == :open {
      counts[taken.draft.poem - 1] += taken.awaited.size
    }
  }

  for offer in offers {
    if @is_latest(offer) { counts[offer.poem - 1] += 1 }
  }

  counts
}

spec fn feedback(class: Workshop, draft: DraftId, today: Date, offers: [DraftId]) -> Int {
  addressed = class.poems.get(draft.poem - 1) else return 0
  addressed.critiques.count(critique => critique.draft == draft.number)
    + class.turns.sum(taken => if taken.draft == draft and today <= taken.due {
      taken.awaited.size
    } else {
      0
    })
    + offers.count(offer => offer == draft)
}

// A draft whose author is here comes first, then the one with less feedback, then the lower number.
spec fn is_offered_first(
  class: Workshop,
  one: DraftId,
  other: DraftId,
  today: Date,
  offers: [DraftId],
) -> Bool {
  one_poem = class.poems.get(one.poem - 1) else return false
  other_poem = class.poems.get(other.poem - 1) else return false
  is_other_away = attendance.was_away(class.attendance, other_poem.author, today)
  if attendance.was_away(class.attendance, one_poem.author, today) != is_other_away {
    return is_other_away
  }

  lead = feedback(class, other, today, offers) - feedback(class, one, today, offers)
  lead > 0 or (lead == 0 and one.poem <= other.poem)
}

fn Workshop.is_latest(self, draft: DraftId) -> Bool {
  1 <= draft.poem <= @poems.size and draft.number == @poems[draft.poem - 1].drafts.size
}

fn Workshop.has_draft_to_critique(self, student: Student) -> Bool {
  claim result == can_earn(self, student)

  any at, poem in @poems {
    draft = DraftId { poem: at + 1, number: poem.drafts.size }
    review = Review { reviewer: student, author: poem.author, draft }
    @ledger.verdict(review, @policy.pair_limit) == :earned
  }
}

// Whether some classmate's latest draft would earn this student a credit.
pub spec fn can_earn(class: Workshop, student: Student) -> Bool {
  any at, poem in class.poems {
    poem.author != student
      and credit.between(class.ledger.credits, student, poem.author) < class.policy.pair_limit
      and every credit in class.ledger.credits {
        credit.reviewer != student
          or credit.draft.poem != at + 1
          or credit.draft.number != poem.drafts.size
      }
  }
}

// Whether a critique of this draft would earn the student a credit.
pub spec fn would_earn(class: Workshop, student: Student, draft: DraftId) -> Bool {
  addressed = class.poems.get(draft.poem - 1) else return false
  addressed.author != student
    and 1 <= draft.number <= addressed.drafts.size
    and credit.between(class.ledger.credits, student, addressed.author) < class.policy.pair_limit
    and every credit in class.ledger.credits { credit.reviewer != student or credit.draft != draft }
}
