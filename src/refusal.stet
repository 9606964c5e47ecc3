// The reasons that the library refuses an entry. A refused entry changes nothing.
import time { Date }

pub type Refusal =
  | blank(TextKind)
  | name_taken(Text)
  | no_such_student(Text)
  | no_such_poem(Int)
  | no_such_draft(Int)
  | no_such_critique(Int)
  | own_poem
  | already_replied
  | unchanged_draft
  | already_logged(Int)
  | before_draft(Date)
  | before_critique(Date)
  | no_reviewers
  | repeated_reviewer
  | deadline_before_turn
  | already_in_workshop(Date)
  | short_of_credit(i128)
  | no_turn_by(Date)
  | already_held
  | deadline_not_later(Date)
  | deadline_before_extension
  | teacher_away
  | absence_ends_early
  | not_away(name: Text, on: Date)
  | nothing_to_undo

// The kinds of text that can't be left blank.
pub type TextKind = name | title | draft | critique | reply

pub Refusal is Shown {
  fn text(self) -> Text {
    match self {
      :blank(kind) => "a {kind.name} can't be blank"
      :name_taken(name) => "the name {name} is taken"
      :no_such_student(name) => "nobody named {name} is enrolled"
      :no_such_poem(number) => "there's no poem {number}"
      :no_such_draft(number) => "that poem has no draft {number}"
      :no_such_critique(number) => "that poem has no critique {number}"
      :own_poem => "an author can't review their own poem"
      :already_replied => "that critique already has a reply"
      :unchanged_draft => "that's the same as the poem's latest draft"
      :already_logged(poem) => "that text is already a draft of poem {poem}"
      :before_draft(date) => "that can't come before the draft of {date}"
      :before_critique(date) => "that can't come before the critique of {date}"
      :no_reviewers => "a turn needs at least one reviewer"
      :repeated_reviewer => "a reviewer is named twice"
      :deadline_before_turn => "the deadline can't come before the turn"
      :already_in_workshop(due) => "that draft is already in workshop, until {due}"
      :short_of_credit(missing) => "the author is {missing} short of the critiques that buy a turn"
      :no_turn_by(date) => "that poem has no turn that opened on or before {date}"
      :already_held => "that turn has already been held"
      :deadline_not_later(due) => "the new deadline has to come after {due}"
      :deadline_before_extension => "the new deadline can't come before the extension"
      :teacher_away => "the teacher can't be away"
      :absence_ends_early => "an absence can't end before it begins"
      :not_away(name, on) => "{name} isn't away on {on}"
      :nothing_to_undo => "there's nothing to take back"
    }
  }
}
