// Which critiques answer which turns. A critique that answered one turn isn't on time for the next,
// so a draft's turns are worked out together, in the order that they opened.
import ./poem { Critique, DraftId }
import ./roster { Critic }
import ./turn { Turn }

// Works out afresh the answers of every turn on a draft. A backdated critique can take the place of
// one turn's answer, which leaves that one free to answer the next.
pub fn update(edit turns: [Turn], draft: DraftId, critiques: [Critique]) {
  var order = List<Size>()
  for at, taken in turns {
    if taken.draft == draft { order.push(at) }
  }

  order.sort_by(at => (turns[at].opened, at))
  for at in order {
    spent = spent_before(turns[at], turns)
    turns[at].find_answers(critiques, spent)
  }
}

// The answers of the turns that came before this one on its draft.
pub fn spent_before(taken: Turn, turns: [Turn]) -> List<Size> {
  var spent = List<Size>()
  for other in turns {
    if other.comes_before(taken) { spent.extend(other.answers) }
  }

  spent
}

// Whether the poem's critique at this position is a reviewer's, of the turn's draft, and from the
// day of the turn through its deadline. The only one that's left out is from the first day, was
// logged before the turn, and answered an earlier one.
pub spec fn is_on_time(taken: Turn, turns: [Turn], critiques: [Critique], at: Int) -> Bool {
  critique = critiques.get(at) else return false
  taken.reviewers.has(critique.critic)
    and critique.draft == taken.draft.number
    and taken.opened <= critique.comment.on <= taken.due
    and (taken.opened < critique.comment.on
      or taken.earlier_critiques <= at
      or not is_spent(taken, turns, at))
}

spec fn is_spent(taken: Turn, turns: [Turn], at: Int) -> Bool {
  any other in turns {
    other.comes_before(taken) and any answer in other.answers { answer == at }
  }
}

pub spec fn was_on_time(
  taken: Turn,
  turns: [Turn],
  critiques: [Critique],
  reviewer: Critic,
) -> Bool {
  any at, critique in critiques {
    critique.critic == reviewer and is_on_time(taken, turns, critiques, at)
  }
}
