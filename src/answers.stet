// Which critiques answer which turns. A critique that answered one turn isn't on time for the next,
// so a draft's turns are worked out together, in the order that they opened.
part proofs/answers

import ./poem { Critique, DraftId, Poem }
import ./turn {
  Turn, has_same_terms, is_answer, is_earlier, is_first_on_time, is_no_later, is_on_time,
  is_settled, is_spent, keeps_terms, was_on_time,
}
import ./roster { Critic }

// Works out afresh the answers of every turn on a draft. A backdated critique can take the place of
// one turn's answer, which leaves that one free to answer the next.
internal fn update(edit turns: [Turn], draft: DraftId, critiques: [Critique]) {
  proved require is_numbered(turns)

  claim every at, earlier in old turns {
    has_same_terms(earlier, turns[at])
      and if earlier.draft == draft {
        is_settled(turns[at], turns, critiques)
      } else {
        turns[at] == earlier
      }
  }

  spec before = old turns
  order = in_date_order(turns, draft)
  for done, at in order {
    invariant every other_at, earlier in before {
      has_same_terms(earlier, turns[other_at])
        and if earlier.draft != draft { turns[other_at] == earlier }
    }

    invariant every step in 0..done { is_settled(turns[order[step]], turns, critiques) }

    spec previous = turns
    turns[at] = turns[at].answered(turns, critiques)
    prove every step in 0..=done { is_settled(turns[order[step]], turns, critiques) } by {
      stays_settled(turns[order[step]], previous, critiques, turns, critiques)
    }
  }
}

// The positions of a draft's turns.
fn in_date_order(turns: [Turn], draft: DraftId) -> List<Size> {
  proved require is_numbered(turns)

  claim every at in result { at < turns.size and turns[at].draft == draft }
  claim every at, taken in turns {
    if taken.draft == draft { result.has(at) }
  }

  claim every later in 0..result.size {
    every earlier in 0..later {
      not turns[result[later]].comes_before(turns[result[earlier]])
    }
  }

  var order = List<Size>()
  for at, taken in turns {
    if taken.draft == draft { order.push(at) }
  }

  order.sort_by(at => (turns[at].opened, at))
  order
}

// The first turn that a new one would overlap, or share an answer with.
internal fn first_clash(new: Turn, turns: [Turn], critiques: [Critique]) -> read Turn? {
  proved require is_settled(new, turns, critiques)
  proved require every other in turns {
    if other.draft == new.draft { is_settled(other, turns, critiques) }
  }

  claim if result is some(other) {
    turns.has(other)
      and other.draft == new.draft
      and other.opened <= new.due
      and new.opened <= other.due
  }

  claim if result is none {
    every other in turns {
      makes_way(other, new, critiques) and makes_way(new, other, critiques)
    }
  }

  turns.first_where(other => other.overlaps(new, critiques) or other.shares_answer(new))
}

// The first turn that `taken` would run into once it's `extended`, or take an answer from. A
// first-generation turn may already overlap an earlier one, which is no reason to refuse it more
// time.
internal fn first_in_the_way(
  taken: Turn,
  extended: Turn,
  turns: [Turn],
  critiques: [Critique],
) -> read Turn? {
  claim if result is none {
    every other in turns { leaves_alone(taken, extended, other, critiques) }
  }

  turns.first_where(other => {
    other.draft == taken.draft
      and ((extended.comes_before(other) and extended.overlaps(other, critiques))
        or other.answers.any(at => extended.answers.has(at) and not taken.answers.has(at)))
  })
}

pub spec fn is_numbered(turns: [Turn]) -> Bool {
  every at, taken in turns { taken.position == at }
}

pub spec fn has_same_outcome(before: Turn, after: Turn) -> Bool {
  (every critic: Critic { after.awaited.has(critic) == before.awaited.has(critic) })
    and every at: Int { is_answer(after, at) == is_answer(before, at) }
}

// Whether a turn was over before each later one on its draft opened, and shares no answer with it.
pub spec fn is_apart(taken: Turn, turns: [Turn], critiques: [Critique]) -> Bool {
  every other in turns { makes_way(taken, other, critiques) }
}

spec fn makes_way(taken: Turn, other: Turn, critiques: [Critique]) -> Bool {
  if is_earlier(taken, other) {
    is_over_before(taken, other, critiques)
      and every answer in taken.answers { not is_answer(other, answer) }
  }
}

spec fn is_over_before(taken: Turn, later: Turn, critiques: [Critique]) -> Bool {
  taken.due < later.opened
    or (taken.awaited.size == 0 and every answer in taken.answers {
      critiques.get(answer) is some(critique)
        and critique.comment.on <= later.opened
        and if critique.comment.on == later.opened { answer < later.earlier_critiques }
    })
}

// Whether an extension ends before another turn that's later, and gains none of its answers.
pub spec fn leaves_alone(taken: Turn, extended: Turn, other: Turn, critiques: [Critique]) -> Bool {
  if other.draft == taken.draft {
    (if is_earlier(extended, other) { is_over_before(extended, other, critiques) })
      and every answer in other.answers {
        if is_answer(extended, answer) { is_answer(taken, answer) }
      }
  }
}
