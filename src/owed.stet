// Who owes which critiques.
import time { Date }
import ./attendance { was_away }
import ./blame
import ./poem { DraftId }
import ./roster { Critic }
import ./turn { Turn }
import ./workshop { Workshop }

// `is_away` goes by the deadline.
pub data Owed { reviewer: Critic, draft: DraftId, due: Date, is_away: Bool }

// Each critique that an open turn awaits. The soonest deadline is first, then the turn logged
// first, and then the turn's own order of reviewers.
pub fn critiques(class: Workshop, today: Date) -> List<Owed> {
  // Nothing that's still awaited is left out, and nobody is asked for a critique that isn't.
  claim every taken in class.turns {
    every reviewer in taken.awaited {
      if today <= taken.due {
        any one in result { one.reviewer == reviewer and is_for(one, taken) }
      }
    }
  }

  claim every one in result {
    today <= one.due and any taken in class.turns { is_for(one, taken) }
  }

  claim every one in result {
    one.is_away
      == (one.reviewer is :student(student) and was_away(class.attendance, student, one.due))
  }

  claim every at in 1..result.size { result[at - 1].due <= result[at].due }

  var all = List<Owed>()
  for taken in class.turns {
    if taken.status(today) != :open { continue }
    for reviewer in taken.awaited {
      is_away = blame.is_away_on_deadline(class, taken, reviewer)
      all.push(Owed { reviewer, draft: taken.draft, due: taken.due, is_away })
    }
  }

  all.sort_by(one => one.due)
  all
}

spec fn is_for(one: Owed, taken: Turn) -> Bool {
  one.draft == taken.draft and one.due == taken.due and taken.awaited.has(one.reviewer)
}
