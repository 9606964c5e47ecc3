// Where earlier versions charged less for a turn than this one does. An author may have spent the
// difference, and their book has to stay readable.
import time { Date }
import ./poem { Critique }
import ./turn { Turn }

// Whether an earlier version may have charged nothing for this turn, as of `today`. `earlier` has
// the turns that were logged before it, and `critiques` has its poem's.
internal fn may_have_been_free(
  taken: Turn,
  earlier: [Turn],
  critiques: [Critique],
  today: Date,
) -> Bool {
  is_past = taken.due < today
  if is_past and relies_on_early_critique(taken, critiques) { return true }
  met_on = first_met_on(taken, critiques) else return false

  earlier.any(other => {
    if other.draft != taken.draft { return false }

    // The first version ignored a critique that was logged before its turn, unless it was late for
    // the draft's other turns.
    if is_past and met_on <= other.due { return true }

    // The later ones waived the price of a turn that seemed to overlap another. They took a turn to
    // be open even if an early critique had ended it.
    other.opened <= taken.due
      and taken.opened <= other.due
      and (has_early_critique(taken, critiques) or has_early_critique(other, critiques))
  })
}

// The first day after the turn's own on which it has a critique that was logged before it.
internal fn first_met_on(taken: Turn, critiques: [Critique]) -> Date? {
  critiques[..taken.earlier_critiques]
    .filter(critique => taken.covers(critique) and taken.opened < critique.comment.on)
    .map(critique => critique.comment.on)
    .min()
}

// An early critique is one from the turn's first day that was logged before it. No earlier version
// counted those.
fn has_early_critique(taken: Turn, critiques: [Critique]) -> Bool {
  any at, critique in critiques {
    taken.covers(critique) and not taken.opens_before(at, critique)
  }
}

// Whether some reviewer has only early critiques.
fn relies_on_early_critique(taken: Turn, critiques: [Critique]) -> Bool {
  has_early_critique(taken, critiques) and taken.reviewers.any(reviewer => {
    not any at, critique in critiques {
      critique.critic == reviewer and taken.covers(critique) and taken.opens_before(at, critique)
    }
  })
}
