// What older books are excused. A book is replayed each time that it's read, so one that was saved
// before a rule became stricter needs a way past that rule. Only src/book.stet may call the
// `restore_` methods, and it does so only for a saved entry that the class has just refused.
part of workshop

// The rules that an entry was saved under. "Older" means any generation but the current one.
//
// - `first` saved neither of a book's two counts. Of its several builds, "the original" is the
//   earliest.
// - `second` saved `older_entries`, which counts the first generation's entries.
// - `current` also saves `older_name_entries`, which counts those of both older generations.
//
// The columns say what each is excused:
//
// - Names: one that's now blank, the teacher's or another student's.
// - Texts: a poem or draft that repeats another, or has only invisible characters.
// - Turns: one that overlaps a held turn, shares another's answer, or was bought with credit that
//   the author had been left by mistake.
internal table Generation | excuses_names: Bool | excuses_texts: Bool | excuses_turns: Bool {
  first                   | true                | true                | true
  second                  | true                | false               | false
  current                 | false               | false               | false
}

internal fn Workshop.restore_student(edit self, name: Str) { @roster.restore(name) }

internal fn Workshop.restore_poem(edit self, author: Student, title: Str, draft: Writing) {
  require @roster.has(author)

  @poems.push(Poem.new(author, title, restored(draft)))
}

internal fn Workshop.restore_draft(edit self, poem: Int, draft: Writing) {
  _ = @poem(poem)
  _ = @poems[poem - 1].add_draft(restored(draft))

  // As in `add_draft`.
  proof answers.without_new_critiques(@turns, old @poems, @poems)
}

// A poem can't hold an empty draft, so each that has only invisible characters is held as just one.
fn restored(draft: Writing) -> Writing {
  tidy = tidied(draft)
  is_invisible = tidy.text.is_empty() and not unicode.trim(draft.text).is_empty()
  if is_invisible { Writing { ..draft, text: "\u{200b}" } } else { tidy }
}

// The original build let a backdated turn overlap one that had since been held. The whole first
// generation let a turn take another's answer, and returned some turns that had been answered.
internal fn Workshop.restore_turn(
  edit self,
  poem: Int,
  reviewers: [Critic],
  on: Date,
  due: Date,
  logged: Date?,
) {
  require reviewers.all(reviewer => @roster.has_critic(reviewer))

  spec before = old self
  spec author = before.poems[poem - 1].author
  spec today = max(on, logged else on)

  claim if fails { identical(self, before) }

  // Credit is only excused for an author with a turn that the first generation could misjudge.
  claim if succeeds
      and spendable(before, author, on, today) < before.policy.turn_price
      and can_earn(before, author) {
    has_doubtful_turn(before, author)
  }

  // It's in advance just when a new turn would be, so credit that was excused doesn't make it so.
  claim if succeeds {
    @turns[before.turns.size].is_in_advance
      == (spendable(before, author, on, today) < before.policy.turn_price
        and not can_earn(before, author))
  }

  // A turn is only free if its draft has had another.
  claim if succeeds and @turns[before.turns.size].price != before.policy.turn_price {
    any other in before.turns { other.draft == @turns[before.turns.size].draft }
  }

  payment = @payment_for_turn(@poem(poem).author, on, logged)
  var taken = @new_turn(poem, reviewers, on, due, payment)

  // The first generation only gave a turn to the latest draft.
  latest = @poem(poem).latest()
  if on < latest.on { fail Refusal.before_draft(latest.on) }

  critiques = @poems[poem - 1].critiques
  overlaps = @turns.any(other => other.overlaps(taken, critiques))
  if overlaps and @open_turn(taken.draft, on) is some(open) {
    fail Refusal.already_in_workshop(open.due)
  }

  payment.refuse_if_short(excused: @once_uncharged(taken.author, on, day_of_logging(on, logged)))

  // What has answered it may be the other turn's critique, which the author has paid for.
  if overlaps and first_met_on(taken, critiques) is not none { taken.waive_price() }

  draft = taken.draft
  @turns.push(taken)
  answers.update(edit @turns, draft, critiques)
  proof answers.other_drafts_untouched(draft, before.turns, @poems, @turns, @poems)
}

// That's a second turn on one draft, or one with a critique from its first day that was logged
// first.
spec fn has_doubtful_turn(class: Workshop, author: Student) -> Bool {
  any at, taken in class.turns {
    taken.author == author
      and (class.turns[..at].any(other => other.draft == taken.draft)
        or (class.poems.get(taken.draft.poem - 1) is some(reviewed)
          and any position, critique in reviewed.critiques {
            position < taken.earlier_critiques
              and critique.draft == taken.draft.number
              and critique.comment.on == taken.opened
              and taken.reviewers.has(critique.critic)
          }))
  }
}

// The most credit that the first generation could have left this author by mistake, for a turn
// that's dated `on` and logged `today`.
fn Workshop.once_uncharged(self, author: Student, on: Date, today: Date) -> i128 {
  claim result == 0 or has_doubtful_turn(self, author)

  var total: i128 = 0
  for at, taken in @turns {
    if taken.author != author { continue }

    day = judged_on(taken, on, today)
    critiques = @poems[taken.draft.poem - 1].critiques
    if may_have_been_free(taken, @turns[..at], critiques, day) { total += taken.cost(day) }
  }

  total
}

// Whether the first generation may have charged nothing for this turn, as of `today`. `earlier` has
// the turns that were logged before it, and `critiques` has its poem's.
fn may_have_been_free(taken: Turn, earlier: [Turn], critiques: [Critique], today: Date) -> Bool {
  is_past = taken.due < today
  if is_past and relies_on_early_critique(taken, critiques) { return true }
  met_on = first_met_on(taken, critiques) else return false

  earlier.any(other => {
    if other.draft != taken.draft { return false }

    // The original build ignored a critique that was logged before its turn, unless it was late for
    // the draft's other turns.
    if is_past and met_on <= other.due { return true }

    // That generation's other builds waived the price of a turn that seemed to overlap another.
    // They took a turn to be open even if an early critique had ended it.
    other.opened <= taken.due
      and taken.opened <= other.due
      and (has_early_critique(taken, critiques) or has_early_critique(other, critiques))
  })
}

// The first day after the turn's own on which it has a critique that was logged before it.
fn first_met_on(taken: Turn, critiques: [Critique]) -> Date? {
  critiques[..taken.earlier_critiques]
    .filter(critique => taken.covers(critique) and taken.opened < critique.comment.on)
    .map(critique => critique.comment.on)
    .min()
}

// An early critique is one from the turn's first day that was logged before it. The first
// generation never counted those.
fn has_early_critique(taken: Turn, critiques: [Critique]) -> Bool {
  any at, critique in critiques {
    taken.covers(critique) and not taken.opens_before(at, critique)
  }
}

// Whether some reviewer has only early critiques.
fn relies_on_early_critique(taken: Turn, critiques: [Critique]) -> Bool {
  has_early_critique(taken, critiques) and taken.reviewers.any(reviewer => {
    not any at, critique in critiques {
      critique.critic == reviewer and taken.covers(critique) and taken.opens_before(at, critique)
    }
  })
}
