// Where each poem and each student stands, and what the student should do next.
import time { Date }
import ./attendance { was_away }
import ./blame
import ./poem { DraftId, Poem }
import ./policy { Portfolio }
import ./roster { Critic, Student }
import ./turn { Turn, is_returned, is_spent, was_on_time }
import ./workshop { Workshop }

// What a poem needs next.
pub type Stage =
  | needs_feedback
  | in_workshop(due: Date)
  | needs_reply(critique: Int)
  | needs_revision
  | finished

pub type Task =
  | review(draft: DraftId, due: Date)  // a critique that a classmate's turn is waiting for
  | reply(poem: Int, critique: Int)
  | revise(poem: Int)
  | write_poem
  | take_turn(poem: Int)
  | earn_credit(draft: DraftId)
  | wait(poem: Int, due: Date)
  | done

pub data PoemStanding { poem: Int, stage: Stage }

pub data Standing {
  earned: Size,
  balance: i128,
  turns_taken: Size,
  turns_returned: Size,
  deadlines_missed: Size,
  poems: List<PoemStanding>,
  poems_finished: Size,
  is_complete: Bool,
  is_away: Bool,
  next: Task,
}

fn is_finished(poem: Poem, needs: Portfolio) -> Bool {
  poem.revisions() >= needs.revisions and poem.replies() >= needs.replies
}

// The last day of the turn that's open on the poem's latest draft, if there is one.
fn open_until(class: Workshop, poem: Int, today: Date) -> Date? {
  require 1 <= poem <= class.poems.size

  claim (result is not none) == is_in_workshop(class, poem, today)
  claim if result is some(due) { fits(class, poem, :in_workshop(due), today) }

  class.open_turn(DraftId { poem, number: class.poems[poem - 1].drafts.size }, today)?.due
}

// Work that the author can do now comes before waiting, so that a slow reviewer holds nothing up.
pub fn stage(class: Workshop, number: Int, today: Date) -> Stage {
  require 1 <= number <= class.poems.size

  claim fits(class, number, result, today)

  poem = class.poems[number - 1]
  needs = class.policy.portfolio
  if is_finished(poem, needs) { return :finished }

  unanswered = poem.critiques.find_where(critique => critique.reply is none)
  if poem.replies() < needs.replies and unanswered is some(at) { return :needs_reply(at + 1) }

  has_new_feedback = poem.critiques.any(critique => critique.followed_in is none)
  if poem.revisions() < needs.revisions and has_new_feedback { return :needs_revision }

  if open_until(class, number, today) is some(due) { :in_workshop(due) } else { :needs_feedback }
}

// Every student's standing, in order of enrollment.
pub fn of_class(class: Workshop, today: Date) -> List<Standing> {
  claim never panics
  claim result.size == class.roster.students().size
  claim every at, found in result { is_accurate(class, Student(at), found, today) }

  dealt(class, class.roster.students(), today).standings
}

// It's the same as the student's standing in `of_class`.
pub fn of(class: Workshop, student: Student, today: Date) -> Standing {
  claim never panics
  claim is_accurate(class, student, result, today)

  alone = build_standing(class, student, today, [])

  // Only the draft to critique depends on what the earlier students were told.
  if alone.next is not :earn_credit(_) { return alone }
  earlier = class.roster.students().filter(other => Int(other) < Int(student))
  build_standing(class, student, today, dealt(class, earlier, today).offers)
}

type Deal { standings: List<Standing> = [], offers: List<DraftId> = [] }

// Goes down these students in turn. An offer to one who is away isn't expected to bring a critique.
fn dealt(class: Workshop, students: [Student], today: Date) -> Deal {
  claim never panics
  claim result.standings.size == students.size
  claim every at, found in result.standings { is_accurate(class, students[at], found, today) }

  var deal = Deal {}
  for student in students {
    found = build_standing(class, student, today, deal.offers)
    if found.next is :earn_credit(draft) and not found.is_away { deal.offers.push(draft) }
    deal.standings.push(found)
  }

  deal
}

// `offers` has the drafts that were dealt to earlier students.
fn build_standing(class: Workshop, student: Student, today: Date, offers: [DraftId]) -> Standing {
  claim never panics
  claim is_accurate(class, student, result, today)

  prove every turn in class.turns {
    is_returned(turn, today) == was_let_down(class, turn, today)
  } by {
    returned_when_let_down(class, turn, today)
  }

  // A reviewer left a turn unanswered just when it was returned while it awaited them.
  prove every turn in class.turns {
    left_unanswered(class, turn, :student(student), today)
      == (turn.status(today) == :returned and turn.awaited.has(:student(student)))
  }

  var poems = List<PoemStanding>()
  for at, poem in class.poems {
    invariant every own in poems {
      is_own(class, student, own.poem) and fits(class, own.poem, own.stage, today)
    }

    if poem.author == student {
      poems.push(PoemStanding { poem: at + 1, stage: stage(class, at + 1, today) })
    }
  }

  needs = class.policy.portfolio
  poems_finished = poems.count(poem => poem.stage == :finished)
  turns_taken = class.turns.count(turn => turn.author == student)
  returned = class.turns.filter(turn => turn.status(today) == :returned)
  lacks = Lacks { poems: poems_finished < needs.poems, turns: turns_taken < needs.turns }
  next =
    owed_review(class, student, today) else own_work(class, student, poems, lacks, today, offers)

  // `is_accurate` is slow to prove all at once.
  prove (not lacks.poems and not lacks.turns) == has_portfolio(class, student)
  prove is_doable(class, student, next, today)
  prove every turn in class.turns {
    if turn.awaited.has(:student(student)) and today <= turn.due {
      next is :review(_, due) and due <= turn.due
    }
  }

  prove returned.count(turn => turn.author == student)
    == class.turns.count(turn => turn.author == student and was_let_down(class, turn, today))
  prove returned.count(turn => {
    turn.awaited.has(:student(student)) and blame.lapse(class, turn, :student(student)) == :missed
  })
    == class.turns.count(turn => {
      left_unanswered(class, turn, :student(student), today)
        and not was_away(class.attendance, student, turn.due)
        and not did_later_draft(class, turn, :student(student))
    })

  prove class.balance(student, today)
    == class.ledger.earned_by(student) - class.turns.sum(turn => {
      if turn.author == student and not was_let_down(class, turn, today) { turn.price } else { 0 }
    })

  Standing {
    earned: class.ledger.earned_by(student),
    balance: class.balance(student, today),
    turns_taken,
    turns_returned: returned.count(turn => turn.author == student),
    deadlines_missed: returned.count(turn => {
      turn.awaited.has(:student(student)) and blame.lapse(class, turn, :student(student)) == :missed
    }),
    poems,
    poems_finished,
    is_complete: not lacks.poems and not lacks.turns,
    is_away: class.attendance.is_away(student, today),
    next,
  }
}

// What holds of a student's standing, whatever was offered to the others.
spec fn is_accurate(class: Workshop, student: Student, found: Standing, today: Date) -> Bool {
  // A portfolio is complete just when it has all that the teacher asked for.
  found.is_complete == has_portfolio(class, student)
    and (if found.next == :done { found.is_complete })
    // The next task is one that the student can do, and a review comes before the rest.
    and is_doable(class, student, found.next, today)
    and (every turn in class.turns {
      if turn.awaited.has(:student(student)) and today <= turn.due {
        found.next is :review(_, due) and due <= turn.due
      }
    })
    // Nobody is told that there's nothing to do while they owe credit and could earn some. That and
    // a review are all that's asked of someone whose portfolio is complete.
    and (if found.next == :done {
      not (found.balance < 0 and workshop.can_earn(class, student))
    })
    and (if found.is_complete {
      found.next is :done | :review(_, _) or (found.next is :earn_credit(_) and found.balance < 0)
    })
    // A deadline is missed, and its turn returned, just when it has passed with no critique on
    // time. It isn't counted against a reviewer who was away that day, or critiqued a later draft.
    and found.deadlines_missed == class.turns.count(turn => {
      left_unanswered(class, turn, :student(student), today)
        and not was_away(class.attendance, student, turn.due)
        and not did_later_draft(class, turn, :student(student))
    })
    // Nobody is blamed for a turn whose author had their feedback in time.
    and found.deadlines_missed <= class.turns.count(
      turn => turn.reviewers.has(:student(student))
        and not gave_feedback(class, turn, :student(student))
    )
    and found.turns_returned
      == class.turns.count(turn => turn.author == student and was_let_down(class, turn, today))
    and found.is_away == was_away(class.attendance, student, today)
    // The student has paid for each turn that no reviewer missed, and for no other.
    and found.earned == class.ledger.credits.count(credit => credit.reviewer == student)
    and found.balance
      == found.earned - class.turns.sum(turn => {
        if turn.author == student and not was_let_down(class, turn, today) { turn.price } else { 0 }
      })
}

spec fn has_portfolio(class: Workshop, student: Student) -> Bool {
  needs = class.policy.portfolio
  class.turns.count(turn => turn.author == student) >= needs.turns
    and class.poems.count(poem => {
      poem.author == student
        and poem.revisions() >= needs.revisions
        and poem.replies() >= needs.replies
    }) >= needs.poems
}

spec fn is_doable(class: Workshop, student: Student, task: Task, today: Date) -> Bool {
  match task {
    :review(draft, due) => today <= due and any turn in class.turns {
      turn.draft == draft and turn.due == due and turn.awaited.has(:student(student))
    }
    :reply(poem, critique) =>
      is_own(class, student, poem) and fits(class, poem, :needs_reply(critique), today)
    :revise(poem) => is_own(class, student, poem) and fits(class, poem, :needs_revision, today)
    :wait(poem, due) => is_own(class, student, poem) and fits(class, poem, :in_workshop(due), today)
    :take_turn(poem) => is_own(class, student, poem)
      and not is_in_workshop(class, poem, today)
      and not workshop.must_earn(class, student, today)
    :earn_credit(draft) =>
      workshop.must_earn(class, student, today) and workshop.would_earn(class, student, draft)
    :write_poem | :done => true
  }
}

// Whether what a stage says about a poem is true.
spec fn fits(class: Workshop, number: Int, stage: Stage, today: Date) -> Bool {
  poem = class.poems.get(number - 1) else return false
  match stage {
    :needs_reply(critique) =>
      1 <= critique <= poem.critiques.size and poem.critiques[critique - 1].reply is none
    :needs_revision => any critique in poem.critiques { critique.followed_in is none }
    :in_workshop(due) => any turn in class.turns {
      is_waiting(class, turn, number, today) and turn.due == due
    }
    :needs_feedback => not is_in_workshop(class, number, today)
    :finished => poem.revisions() >= class.policy.portfolio.revisions
      and poem.replies() >= class.policy.portfolio.replies
  }
}

spec fn is_in_workshop(class: Workshop, poem: Int, today: Date) -> Bool {
  any turn in class.turns { is_waiting(class, turn, poem, today) }
}

spec fn is_own(class: Workshop, student: Student, poem: Int) -> Bool {
  1 <= poem <= class.poems.size and class.poems[poem - 1].author == student
}

// Whether this turn is on the poem's latest draft, and a reviewer still has time to answer it.
spec fn is_waiting(class: Workshop, turn: Turn, poem: Int, today: Date) -> Bool {
  turn.draft.poem == poem
    and class.poems.get(poem - 1)?.drafts.size == turn.draft.number
    and turn.awaited.size > 0
    and today <= turn.due
}

// Whether the deadline passed without this reviewer's answer. They may have an excuse.
spec fn left_unanswered(class: Workshop, turn: Turn, reviewer: Critic, today: Date) -> Bool {
  poem = class.poems.get(turn.draft.poem - 1) else return false
  turn.reviewers.has(reviewer)
    and turn.due < today
    and not was_on_time(turn, class.turns, poem.critiques, reviewer)
}

spec fn did_later_draft(class: Workshop, turn: Turn, reviewer: Critic) -> Bool {
  poem = class.poems.get(turn.draft.poem - 1) else return false
  any critique in poem.critiques {
    critique.critic == reviewer
      and critique.draft > turn.draft.number
      and turn.opened <= critique.comment.on <= turn.due
  }
}

// Whether they critiqued the turn's draft or a later one on one of its days, other than by
// answering an earlier turn on its draft.
spec fn gave_feedback(class: Workshop, turn: Turn, reviewer: Critic) -> Bool {
  poem = class.poems.get(turn.draft.poem - 1) else return false
  any at, critique in poem.critiques {
    critique.critic == reviewer
      and critique.draft >= turn.draft.number
      and turn.opened <= critique.comment.on <= turn.due
      and not (critique.draft == turn.draft.number and is_spent(turn, class.turns, at))
  }
}

spec fn was_let_down(class: Workshop, turn: Turn, today: Date) -> Bool {
  any reviewer in turn.reviewers { left_unanswered(class, turn, reviewer, today) }
}

proof fn returned_when_let_down(class: Workshop, turn: Turn, today: Date) {
  require class.turns.has(turn)

  claim is_returned(turn, today) == was_let_down(class, turn, today)
}

// What a portfolio is still short of.
type Lacks { poems: Bool, turns: Bool }

// Of the critiques that open turns are waiting for from this student, the one that's due first.
fn owed_review(class: Workshop, student: Student, today: Date) -> Task? {
  claim if result is some(task) { is_doable(class, student, task, today) }

  owed =
    class.turns.filter(turn => turn.status(today) == :open and turn.awaited.has(:student(student)))
  first = try owed.min_by(turn => turn.due)
  :review(first.draft, first.due)
}

fn own_work(
  class: Workshop,
  student: Student,
  poems: [PoemStanding],
  lacks: Lacks,
  today: Date,
  offers: [DraftId],
) -> Task {
  proved require every own in poems {
    is_own(class, student, own.poem) and fits(class, own.poem, own.stage, today)
  }

  proved require if lacks.poems {
    poems.count(own => own.stage == :finished) < class.policy.portfolio.poems
  }

  claim never panics
  claim is_doable(class, student, result, today)

  if lacks.poems {
    for own in poems {
      if own.stage is :needs_reply(critique) { return :reply(own.poem, critique) }
      if own.stage is :needs_revision { return :revise(own.poem) }
    }

    if poems.first_where(poem => poem.stage == :needs_feedback) is some(stalled) {
      return toward_turn(class, student, stalled.poem, today, offers)
    }

    if poems.size < class.policy.portfolio.poems { return :write_poem }
  }

  if lacks.turns
      and poems.first_where(poem => open_until(class, poem.poem, today) is none) is some(idle) {
    return toward_turn(class, student, idle.poem, today, offers)
  }

  if not lacks.poems {
    // A new poem can have a turn without waiting for those that are open.
    if lacks.turns { return :write_poem }

    // A portfolio can be finished on turns that haven't been paid for.
    return earn_up_to(class, student, 0, today, offers) else :done
  }

  for waiting in poems {
    if waiting.stage is :in_workshop(due) { return :wait(waiting.poem, due) }
  }

  panic("an unfinished poem that needs no work is in workshop")
}

// This decides as `payment_for_turn` does, but needs the draft too, and so searches only once.
fn toward_turn(
  class: Workshop,
  student: Student,
  poem: Int,
  today: Date,
  offers: [DraftId],
) -> Task {
  claim if workshop.must_earn(class, student, today) {
    result is :earn_credit(draft) and workshop.would_earn(class, student, draft)
  } else {
    result == :take_turn(poem)
  }

  price = class.policy.turn_price
  earn_up_to(class, student, price, today, offers) else :take_turn(poem)
}

// A critique for credit, if the student has less than `needed` and there's a draft that would earn
// some.
fn earn_up_to(
  class: Workshop,
  student: Student,
  needed: Int,
  today: Date,
  offers: [DraftId],
) -> Task? {
  if class.balance(student, today) >= needed { return none }
  :earn_credit(try class.draft_to_critique(student, today, offers))
}
