// The reports that the command prints: the class, one student, one poem and what's owed.
import time { Date }
import unicode
import ./blame
import ./owed
import ./poem { Critique, Poem }
import ./roster { Student }
import ./standing { Stage, Standing, Task }
import ./turn { Turn }
import ./wording { credits, critic_name, critic_names, draft_name, poem_name, safe, student_name }
import ./workshop { Workshop }

pub fn of_class(class: Workshop, today: Date) -> Text {
  needs = class.policy.portfolio
  var rows: List<List<Text>> = [["Student", "Credit", "Turns", "Poems", "Missed", "Next"]]
  standings = standing.of_class(class, today)
  for at, student in class.roster.students() {
    found = standings[at]
    rows.push([
      student_name(class, student),
      "{found.balance}",
      "{found.turns_taken}/{needs.turns}",
      "{found.poems_finished}/{needs.poems}",
      "{found.deadlines_missed}",
      describe_next(class, found),
    ])
  }

  unicode.format_table(rows, [:left, :right, :right, :right, :right]).trim_end()
}

pub fn of_student(class: Workshop, student: Student, today: Date) -> Text {
  found = standing.of(class, student, today)
  needs = class.policy.portfolio
  progress = if found.is_complete { "finished" } else { "in progress" }
  balance = if found.balance < 0 { "{-found.balance} owed" } else { "{found.balance} to spend" }
  var lines: List<Text> = [
    "{student_name(class, student)}: portfolio {progress}",
    "Credit: {found.earned} earned, {balance} (a turn costs {credits(class.policy.turn_price)})",
    "Turns: {found.turns_taken} of {needs.turns} taken, {found.turns_returned} returned",
    "Deadlines missed: {found.deadlines_missed}",
    "Poems: {found.poems_finished} of {needs.poems} finished",
  ]

  for own in found.poems {
    title = safe(class.poems[own.poem - 1].title)
    lines.push("  {own.poem}. \"{title}\": {describe_progress(class, own.poem, own.stage)}")
  }

  lines.push("Next: {describe_next(class, found)}")
  lines.join("\n")
}

// Each draft, with the turns and critiques that belong to it.
pub fn of_poem(class: Workshop, number: Int, today: Date) -> Text {
  shown = class.poem(number)
  progress = describe_progress(class, number, standing.stage(class, number, today))
  var lines: List<Text> = [
    "\"{safe(shown.title)}\" by {student_name(class, shown.author)}: {progress}",
  ]
  for at, draft in shown.drafts {
    lines.push(
      "\nDraft {at + 1}, {draft.on}{if shown.is_revision(at + 1) { ", a revision" } else { "" }}"
    )
    lines.push(quoted(draft.text, "  | "))
    for taken in class.turns {
      if taken.draft.poem == number and taken.draft.number == at + 1 {
        lines.push(
          "  Turn of {taken.opened}, due {describe_deadline(taken)}: {describe_turn(class, taken, today)}"
        )
      }
    }

    for position, critique in shown.critiques {
      if critique.draft == at + 1 { lines.append(critique_lines(class, position + 1, critique)) }
    }
  }

  lines.join("\n")
}

pub fn of_owed(class: Workshop, today: Date) -> Text {
  lines = owed.critiques(class, today).map(one => {
    mark = if one.is_away { " (away)" } else { "" }
    "{one.due} {critic_name(class, one.reviewer)}{mark}: {draft_name(class, one.draft)}"
  })

  if lines.is_empty() { "Nothing is owed." } else { lines.join("\n") }
}

fn critique_lines(class: Workshop, number: Int, critique: Critique) -> List<Text> {
  followed: Text = if critique.followed_in is some(draft) {
    ", followed in draft {draft}"
  } else {
    ""
  }

  var lines: List<Text> = [
    "  Critique {number} by {critic_name(class, critique.critic)}, {critique.comment.on}{followed}",
    quoted(critique.comment.text, "    > "),
  ]

  if critique.reply is some(reply) {
    lines.append(["    Reply, {reply.on}", quoted(reply.text, "      > ")])
  }

  lines
}

// The margin on every line keeps a student's text from passing for a line of the report.
fn quoted(text: Str, margin: Str) -> Text {
  text.lines().map(line => Text("{margin}{safe(line)}".trim_end())).join("\n")
}

fn describe_deadline(taken: Turn) -> Text {
  if taken.due == taken.first_due { return "{taken.due}" }
  "{taken.due} (extended from {taken.first_due})"
}

fn describe_turn(class: Workshop, taken: Turn, today: Date) -> Text {
  match taken.status(today) {
    :open => "waiting for {critic_names(class, taken.awaited)}"
    :held => "held with {critic_names(class, taken.reviewers)}"
    :returned => "returned, as {why_returned(class, taken)}"
  }
}

fn why_returned(class: Workshop, taken: Turn) -> Text {
  missed = taken.awaited.filter(reviewer => blame.lapse(class, taken, reviewer) == :missed)
  away = taken.awaited.filter(reviewer => blame.lapse(class, taken, reviewer) == :away)
  later = taken.awaited.filter(reviewer => blame.lapse(class, taken, reviewer) == :did_later_draft)
  var reasons = List<Text>()
  if not missed.is_empty() { reasons.push("{critic_names(class, missed)} missed it") }
  if not away.is_empty() {
    reasons.push("{critic_names(class, away)} {if away.size == 1 { "was" } else { "were" }} away")
  }

  if not later.is_empty() {
    reasons.push("{critic_names(class, later)} critiqued a later draft")
  }

  reasons.join(" and ")
}

fn describe_progress(class: Workshop, number: Int, stage: Stage) -> Text {
  shown = class.poems[number - 1]
  needs = class.policy.portfolio
  step: Text = match stage {
    :needs_feedback => "needs feedback"
    :in_workshop(due) => "in workshop until {due}"
    :needs_reply(_) => "needs a reply"
    :needs_revision => "needs a revision"
    :finished => "finished"
  }

  "{step} (revisions {shown.revisions()}/{needs.revisions}, replies {shown.replies()}/{needs.replies})"
}

fn describe_next(class: Workshop, found: Standing) -> Text {
  "{if found.is_away { "(away) " } else { "" }}{describe_task(class, found.next)}"
}

fn describe_task(class: Workshop, task: Task) -> Text {
  match task {
    :review(draft, due) => "Critique {draft_name(class, draft)} by {due}."
    :reply(poem, critique) => "Reply to critique {critique} of {poem_name(class, poem)}."
    :revise(poem) => "Revise {poem_name(class, poem)}."
    :write_poem => "Write a new poem."
    :take_turn(poem) => "Take a turn with {poem_name(class, poem)}."
    :earn_credit(draft) => "Critique {draft_name(class, draft)} for credit."
    :wait(poem, due) => "Wait until {due} for feedback on poem {poem}, or ask the teacher for some."
    :done => "Nothing. The portfolio is finished."
  }
}
