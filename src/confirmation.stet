// What the command tells the teacher after each entry.
import ./book { Entry, Outcome }
import ./credit { Verdict }
import ./poem { DraftId }
import ./policy { Policy }
import ./turn { Turn }
import ./wording { credits, critic_name, critic_names, draft_name, poem_name, safe, student_name }
import ./workshop { Receipt, Workshop }

pub fn of(class: Workshop, outcome: Outcome) -> Text {
  match outcome {
    :rules => rules(class.policy)
    :student(student) => "Enrolled {student_name(class, student)}."
    :draft(draft) => "Logged {draft_name(class, draft)}.{revision_note(class, draft)}"
    :critique(draft, receipt) => critique(class, draft, receipt)
    :reply(poem, number) => "Logged the reply to critique {number} of {poem_name(class, poem)}."
    :turn(at, credit_left) => new_turn(class, class.turns[at], credit_left)
    :away(student, on, until) => {
      days: Text = if on == until { "on {on}" } else { "from {on} through {until}" }
      "Logged {student_name(class, student)} as away {days}."
    }
    :back(student, on) => "Logged {student_name(class, student)} as back on {on}."
    :extension(at) =>
      "Extended the turn on {draft_name(class, class.turns[at].draft)} to {class.turns[at].due}."
  }
}

pub fn rules(policy: Policy) -> Text {
  needs = policy.portfolio
  [
    "A turn costs {credits(policy.turn_price)}.",
    "A student can earn up to {credits(policy.pair_limit)} from each classmate.",
    "A portfolio needs {needs.poems.with_noun("finished poem", "finished poems")} and {needs.turns.with_noun("turn", "turns")}.",
    "A finished poem needs {needs.revisions.with_noun("revision", "revisions")} and {needs.replies.with_noun("reply", "replies")}.",
  ].join("\n")
}

fn revision_note(class: Workshop, draft: DraftId) -> Str {
  if draft.number == 1 {
    ""
  } else if class.poems[draft.poem - 1].is_revision(draft.number) {
    " It counts as a revision."
  } else {
    " It isn't a revision, as it follows no new feedback."
  }
}

fn critique(class: Workshop, draft: DraftId, receipt: Receipt) -> Text {
  logged = "Logged critique {receipt.number}, on {draft_name(class, draft)}."
  verdict = receipt.verdict else return logged
  critic = class.poems[draft.poem - 1].critiques[receipt.number - 1].critic
  "{logged} {critic_name(class, critic)} {explain(verdict)}."
}

table explain(verdict: Verdict) -> Str {
  :earned         => "earns a credit"
  :own_draft      => "earns no credit for their own draft"
  :already_earned => "already has credit for this draft"
  :pair_limit     => "earns no more credit from this classmate"
}

fn new_turn(class: Workshop, taken: Turn, credit_left: i128) -> Text {
  reviewers = critic_names(class, taken.reviewers)
  opened = "Opened a turn on {draft_name(class, taken.draft)}, due {taken.due} from {reviewers}."
  if credit_left >= 0 { return opened }

  author = student_name(class, taken.author)
  "{opened}\n{author} has nothing to critique, so takes it in advance and owes {credits(-credit_left)}."
}

pub fn undone(entry: Entry) -> Text {
  what: Text = match entry {
    :rules(_) => "a change of rules"
    :student(student) => "the enrollment of {student.name}"
    :poem(poem) => "the poem \"{poem.title}\" by {poem.author}"
    :draft(draft) => "a draft of poem {draft.poem}"
    :critique(comment) => "a critique of poem {comment.draft.poem} by {comment.by}"
    :reply(reply) => "a reply to critique {reply.critique} of poem {reply.poem}"
    :turn(taken) => "a turn on poem {taken.poem}"
    :away(absence) => "an absence of {absence.student}"
    :back(arrival) => "the return of {arrival.student}"
    :extension(extension) => "an extension of a turn on poem {extension.poem}"
  }

  "Took back {safe(what)}."
}
