// Why each turn's answers stay right as a class changes.
part of answers

proof fn stays_settled(
  taken: Turn,
  turns: [Turn],
  critiques: [Critique],
  new_turns: [Turn],
  new_critiques: [Critique],
) {
  require is_settled(taken, turns, critiques)
  require extends(critiques, new_critiques)
  require every at in critiques.size..new_critiques.size {
    new_critiques[at].draft != taken.draft.number
  }

  require every at in 0..critiques.size {
    is_spent(taken, turns, at) == is_spent(taken, new_turns, at)
  }

  claim is_settled(taken, new_turns, new_critiques)
}

pub spec fn extends(before: [Critique], after: [Critique]) -> Bool {
  before.size <= after.size and every at, critique in before {
    after[at].draft == critique.draft
      and after[at].critic == critique.critic
      and after[at].comment.on == critique.comment.on
  }
}

// Whether the second pair is the first, after a critique of this draft has been logged.
pub spec fn is_update(
  draft: DraftId,
  turns: [Turn],
  critiques: [Critique],
  new_turns: [Turn],
  new_critiques: [Critique],
) -> Bool {
  is_numbered(turns)
    and new_turns.size == turns.size
    and new_critiques.size == critiques.size + 1
    and extends(critiques, new_critiques)
    and every at, taken in turns {
      has_same_terms(taken, new_turns[at])
        and if taken.draft == draft {
          is_settled(taken, turns, critiques)
            and is_settled(new_turns[at], new_turns, new_critiques)
        }
    }
}

// A new critique makes no other late, and can only free those that are dated no earlier than it.
proof fn on_time_after_update(
  turns: [Turn],
  critiques: [Critique],
  new_turns: [Turn],
  new_critiques: [Critique],
  position: Int,
) {
  require 0 <= position < turns.size
  require is_update(turns[position].draft, turns, critiques, new_turns, new_critiques)

  claim every at, critique in critiques {
    was = is_on_time(turns[position], turns, critiques, at)
    now = is_on_time(new_turns[position], new_turns, new_critiques, at)
    if critique.comment.on < new_critiques[critiques.size].comment.on {
      was == now
    } else if was {
      now
    }
  }

  decreases turns.count(other => is_earlier(other, turns[position]))

  prove every other_at, other in turns {
    if is_earlier(other, turns[position]) {
      every at, critique in critiques {
        was = is_answer(other, at)
        now = is_answer(new_turns[other_at], at)
        if critique.comment.on < new_critiques[critiques.size].comment.on {
          was == now
        } else if now {
          was or is_spent(other, turns, at)
        }
      }
    }
  } by {
    on_time_after_update(turns, critiques, new_turns, new_critiques, other_at)
  }
}

pub proof fn after_update(
  draft: DraftId,
  turns: [Turn],
  critiques: [Critique],
  new_turns: [Turn],
  new_critiques: [Critique],
) {
  require is_update(draft, turns, critiques, new_turns, new_critiques)

  // A late critique changes nobody's standing in a turn.
  claim every at, taken in turns {
    if taken.draft == draft and taken.due < new_critiques[critiques.size].comment.on {
      has_same_outcome(taken, new_turns[at])
    }
  }

  // Answers only move earlier, so turns that were apart stay apart.
  claim every at, taken in turns {
    if taken.draft == draft and is_apart(taken, turns, critiques) {
      is_apart(new_turns[at], new_turns, new_critiques)
    }
  } by {
    stays_apart(turns, critiques, new_turns, new_critiques, at)
  }

  prove every at, taken in turns {
    if taken.draft == draft {
      every position, critique in critiques {
        was = is_on_time(taken, turns, critiques, position)
        now = is_on_time(new_turns[at], new_turns, new_critiques, position)
        if critique.comment.on < new_critiques[critiques.size].comment.on {
          was == now
        } else if was {
          now
        }
      }
    }
  } by {
    on_time_after_update(turns, critiques, new_turns, new_critiques, at)
  }
}

proof fn stays_apart(
  turns: [Turn],
  critiques: [Critique],
  new_turns: [Turn],
  new_critiques: [Critique],
  position: Int,
) {
  require 0 <= position < turns.size
  require is_update(turns[position].draft, turns, critiques, new_turns, new_critiques)
  require is_apart(turns[position], turns, critiques)

  claim is_apart(new_turns[position], new_turns, new_critiques)

  taken = turns[position]
  updated = new_turns[position]
  on_time_after_update(turns, critiques, new_turns, new_critiques, position)
  prove every critic: Critic {
    if was_on_time(taken, turns, critiques, critic) {
      was_on_time(updated, new_turns, new_critiques, critic)
    }
  }

  prove if taken.awaited.size == 0 {
    every answer in updated.answers {
      any former in taken.answers { is_no_later(new_critiques, answer, former) }
    }
  }

  prove every later in new_turns {
    if is_earlier(updated, later) { is_over_before(updated, later, new_critiques) }
  }
}

// What happens on one draft doesn't touch the turns on any other.
pub proof fn other_drafts_untouched(
  draft: DraftId,
  turns: [Turn],
  poems: [Poem],
  new_turns: [Turn],
  new_poems: [Poem],
) {
  require every taken in turns {
    1 <= taken.draft.poem <= poems.size
      and is_settled(taken, turns, poems[taken.draft.poem - 1].critiques)
  }

  // Each new critique is of that draft.
  require new_poems.size == poems.size
  require every at, earlier in poems {
    critiques = new_poems[at].critiques
    extends(earlier.critiques, critiques) and every new in earlier.critiques.size..critiques.size {
      draft.poem == at + 1 and draft.number == critiques[new].draft
    }
  }

  // So is each turn that has changed, or is new.
  require turns.size <= new_turns.size
  require every at, taken in turns {
    new_turns[at] == taken or (taken.draft == draft and new_turns[at].draft == draft)
  }

  require every at in turns.size..new_turns.size { new_turns[at].draft == draft }

  claim every taken in turns {
    if taken.draft != draft {
      at = taken.draft.poem - 1
      is_settled(taken, new_turns, new_poems[at].critiques)
        and if is_apart(taken, turns, poems[at].critiques) {
          is_apart(taken, new_turns, new_poems[at].critiques)
        }
    }
  } by {
    is_untouched(
      taken,
      turns,
      poems[taken.draft.poem - 1].critiques,
      new_turns,
      new_poems[taken.draft.poem - 1].critiques,
    )
  }
}

proof fn is_untouched(
  taken: Turn,
  turns: [Turn],
  critiques: [Critique],
  new_turns: [Turn],
  new_critiques: [Critique],
) {
  require is_settled(taken, turns, critiques)
  require extends(critiques, new_critiques)
  require every at in critiques.size..new_critiques.size {
    new_critiques[at].draft != taken.draft.number
  }

  require turns.size <= new_turns.size
  require every at, other in turns {
    if other.draft == taken.draft { new_turns[at] == other }
  }

  require every at, other in new_turns {
    if other.draft == taken.draft { at < turns.size and turns[at] == other }
  }

  claim is_settled(taken, new_turns, new_critiques)
  claim if is_apart(taken, turns, critiques) { is_apart(taken, new_turns, new_critiques) }

  stays_settled(taken, turns, critiques, new_turns, new_critiques)
}

// A change to the poems that logs no critique touches no turn at all.
pub proof fn without_new_critiques(turns: [Turn], poems: [Poem], new_poems: [Poem]) {
  require new_poems.size == poems.size
  require every at, earlier in poems {
    poem.keeps_history(earlier, new_poems[at])
      and new_poems[at].critiques.size == earlier.critiques.size
  }

  require every taken in turns {
    1 <= taken.draft.poem <= poems.size
      and is_settled(taken, turns, poems[taken.draft.poem - 1].critiques)
  }

  claim every taken in turns {
    at = taken.draft.poem - 1
    is_settled(taken, turns, new_poems[at].critiques)
      and if is_apart(taken, turns, poems[at].critiques) {
        is_apart(taken, turns, new_poems[at].critiques)
      }
  }
}

// A new turn changes nothing for another, unless it takes one of its answers.
pub proof fn after_new_turn(taken: Turn, turns: [Turn], critiques: [Critique], new: Turn) {
  require is_settled(taken, turns, critiques)
  require if is_earlier(new, taken) {
    every answer in taken.answers { not is_answer(new, answer) }
  }

  claim is_settled(taken, turns + [new], critiques)
}

// Whether the second list is the first, after the turn at this position has been extended.
pub spec fn is_extension(
  turns: [Turn],
  critiques: [Critique],
  new_turns: [Turn],
  position: Int,
) -> Bool {
  is_numbered(turns)
    and new_turns.size == turns.size
    and 0 <= position < turns.size
    and keeps_terms(turns[position], new_turns[position])
    and is_settled(new_turns[position], turns, critiques)
    and every at, other in turns {
      (if at != position { new_turns[at] == other })
        and (if other.draft == turns[position].draft { is_settled(other, turns, critiques) })
        and leaves_alone(turns[position], new_turns[position], other, critiques)
    }
}

// An extended turn keeps its answers, and only gains those that were late.
proof fn answers_after_extension(
  taken: Turn,
  extended: Turn,
  turns: [Turn],
  critiques: [Critique],
) {
  require keeps_terms(taken, extended)
  require is_settled(taken, turns, critiques) and is_settled(extended, turns, critiques)

  claim every answer in taken.answers { is_answer(extended, answer) }
  claim every answer in extended.answers {
    is_answer(taken, answer)
      or (critiques.get(answer) is some(late) and taken.due < late.comment.on)
  }

  prove every at, critique in critiques {
    is_on_time(taken, turns, critiques, at)
      == (is_on_time(extended, turns, critiques, at) and critique.comment.on <= taken.due)
  }
}

// If a critique that the turn gains was on time for a later one, it would have been its answer.
proof fn on_time_after_extension(
  turns: [Turn],
  critiques: [Critique],
  new_turns: [Turn],
  position: Int,
  other_at: Int,
) {
  require is_extension(turns, critiques, new_turns, position)
  require 0 <= other_at < turns.size

  claim every at: Int {
    is_on_time(new_turns[other_at], new_turns, critiques, at)
      == is_on_time(new_turns[other_at], turns, critiques, at)
  }

  taken = turns[position]
  extended = new_turns[position]
  other = new_turns[other_at]
  answers_after_extension(taken, extended, turns, critiques)

  prove every at in extended.answers {
    if is_earlier(extended, other)
        and not is_answer(taken, at)
        and not other.opens_before(at, critiques[at]) {
      not is_on_time(other, turns, critiques, at)
    }
  }
}

pub proof fn after_extension(
  turns: [Turn],
  critiques: [Critique],
  new_turns: [Turn],
  position: Int,
) {
  require is_extension(turns, critiques, new_turns, position)

  claim every other_at, other in turns {
    every at in 0..critiques.size {
      if is_on_time(other, turns, critiques, at) {
        is_on_time(new_turns[other_at], new_turns, critiques, at)
      }
    }
  } by {
    on_time_after_extension(turns, critiques, new_turns, position, other_at)
  }

  claim every other_at, other in turns {
    if other.draft == turns[position].draft {
      is_settled(new_turns[other_at], new_turns, critiques)
    }
  } by {
    on_time_after_extension(turns, critiques, new_turns, position, other_at)
  }

  claim every other_at, other in turns {
    if other.draft == turns[position].draft and is_apart(other, turns, critiques) {
      is_apart(new_turns[other_at], new_turns, critiques)
    }
  }
}
