// Whether a reviewer is to blame for a turn that they didn't answer.
import ./roster { Critic }
import ./turn { Turn }
import ./workshop { Workshop }

// What's said of a reviewer who didn't answer a turn by its deadline. Only `missed` is counted.
pub type Lapse = missed | away | did_later_draft

pub fn lapse(class: Workshop, taken: Turn, reviewer: Critic) -> Lapse {
  require 1 <= taken.draft.poem <= class.poems.size

  if is_away_on_deadline(class, taken, reviewer) { return :away }

  did_later_draft = class.poems[taken.draft.poem - 1].critiques.any(critique => {
    critique.critic == reviewer
      and critique.draft > taken.draft.number
      and taken.opened <= critique.comment.on <= taken.due
  })

  if did_later_draft { :did_later_draft } else { :missed }
}

pub fn is_away_on_deadline(class: Workshop, taken: Turn, reviewer: Critic) -> Bool {
  reviewer is :student(student) and class.attendance.is_away(student, taken.due)
}
