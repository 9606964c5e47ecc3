// Who owes which critiques.
import time { Date }
import ./poem { DraftId }
import ./roster { Critic }
import ./workshop { Workshop }

// `is_away` goes by the deadline.
pub data Owed { reviewer: Critic, draft: DraftId, due: Date, is_away: Bool }

// Each critique that an open turn awaits. The soonest deadline is first, then the turn logged
// first, and then the turn's own order of reviewers.
pub fn critiques(class: Workshop, today: Date) -> List<Owed> {
  var all = List<Owed>()
  for taken in class.turns {
    if taken.status(today) != :open { continue }
    for reviewer in taken.awaited {
      is_away = class.is_excused(taken, reviewer)
      all.push(Owed { reviewer, draft: taken.draft, due: taken.due, is_away })
    }
  }

  all.sort_by(one => one.due)
  all
}
