// Phrases that the command's messages and reports share. Names, titles and comments come from
// students, so they're made safe for a terminal here.
import printf
import ./poem { DraftId }
import ./roster { Critic, Student }
import ./workshop { Workshop }

pub fn safe(text: Str) -> Text { printf.replace_control_chars(text.replace("\t", "    ")) }

pub fn student_name(class: Workshop, student: Student) -> Text { safe(class.roster.name(student)) }

pub fn critic_name(class: Workshop, critic: Critic) -> Text {
  safe(class.roster.critic_name(critic))
}

pub fn critic_names(class: Workshop, critics: [Critic]) -> Text {
  critics.map(critic => critic_name(class, critic)).join(", ")
}

// As in `poem 1 ("Low Tide" by Ana)`.
pub fn poem_name(class: Workshop, number: Int) -> Text {
  poem = class.poems[number - 1]
  "poem {number} (\"{safe(poem.title)}\" by {student_name(class, poem.author)})"
}

pub fn draft_name(class: Workshop, draft: DraftId) -> Text {
  "draft {draft.number} of {poem_name(class, draft.poem)}"
}

pub fn credits(count: i128) -> Text {
  if count == 1 { "1 credit" } else { "{count} credits" }
}
