// One poem: its drafts, the critiques of each, and the author's replies. Drafts and critiques are
// numbered from 1, in the order that they were logged.
import time { Date }
import unicode
import ./refusal { Refusal, TextKind }
import ./roster { Critic, Student }

// A text, and the day that it was handed in.
pub data Writing { text: Text, on: Date }

// Names one draft among all those of the class.
pub data DraftId { poem: Int, number: Int }

pub data Critique {
  draft: Int,
  critic: Critic,
  comment: Writing,
  reply: Writing? = none,
  // The first draft to follow this critique, which makes that draft a revision.
  followed_in: Int? = none,
}

pub type Poem {
  pub readonly author: Student,
  pub readonly title: Text,
  pub readonly drafts: List<Writing>,
  pub readonly critiques: List<Critique> = [],
}
  claim @drafts.size >= 1
  claim every critique in @critiques { is_sound(critique, @author, @drafts) }
  claim every critique in @critiques { is_followed_promptly(critique, @drafts) }

// A critique is someone else's, and is of a draft that existed. A draft that follows it is a later
// one, is no older than the critique, and isn't just the critiqued text again.
spec fn is_sound(critique: Critique, author: Student, drafts: [Writing]) -> Bool {
  critique.critic != :student(author)
    and 1 <= critique.draft <= drafts.size
    and drafts[critique.draft - 1].on <= critique.comment.on
    and if critique.followed_in is some(later) {
      critique.draft < later <= drafts.size
        and critique.comment.on <= drafts[later - 1].on
        and drafts[later - 1].text != drafts[critique.draft - 1].text
    }
}

// In any order of logging, a critique is followed no later than by the first new text that's dated
// after it. So it isn't overlooked, and can't be saved up to make a second revision.
spec fn is_followed_promptly(critique: Critique, drafts: [Writing]) -> Bool {
  critiqued = drafts.get(critique.draft - 1) else return false
  every at in critique.draft..drafts.size {
    if drafts[at].on > critique.comment.on and drafts[at].text != critiqued.text {
      critique.followed_in is some(later) and later <= at + 1
    }
  }
}

pub spec fn keeps_history(before: Poem, after: Poem) -> Bool {
  after.author == before.author
    and after.title == before.title
    and after.drafts.size >= before.drafts.size
    and after.critiques.size >= before.critiques.size
    and (every at, draft in before.drafts { after.drafts[at] == draft })
    and every at, critique in before.critiques {
      kept = after.critiques[at]
      kept.draft == critique.draft
        and kept.critic == critique.critic
        and kept.comment == critique.comment
        and (critique.reply is none or kept.reply == critique.reply)
        and (critique.followed_in is none or kept.followed_in == critique.followed_in)
    }
}

fn refuse_blank(text: Str, kind: TextKind) {
  if unicode.trim(text).is_empty() { fail Refusal.blank(kind) }
}

pub fn Poem.new(author: Student, title: Str, take draft: Writing) -> Poem {
  refuse_blank(title, :title)
  refuse_blank(draft.text, :draft)
  Poem { author, title: unicode.trim(title), drafts: [draft] }
}

pub fn Poem.latest(self) -> read Writing { @drafts[@drafts.size - 1] }

// The number of the last draft that's dated on or before this day.
pub fn Poem.number_on(self, day: Date) -> Int {
  at = @drafts.find_last_where(draft => draft.on <= day)
    else fail Refusal.before_draft(@drafts[0].on)
  at + 1
}

// Returns the new draft's number. It's a revision only if there's feedback for it to follow.
pub fn Poem.add_draft(edit self, take draft: Writing) -> Int {
  claim if fails { identical(self, old self) }
  claim if succeeds {
    @drafts == old @drafts + [old draft] and result == @drafts.size
  }

  claim keeps_history(old self, self) and @critiques.size == (old @critiques).size

  // A draft that follows new feedback does count.
  claim if succeeds {
    every critique in old @critiques {
      if critique.followed_in is none
          and critique.comment.on <= @latest().on
          and @drafts[critique.draft - 1].text != @latest().text {
        @is_revision(result)
      }
    }
  }

  // It uses up all the feedback that it follows, and doesn't count without some that's new.
  claim if succeeds {
    every critique in @critiques {
      if critique.comment.on <= @latest().on
          and @drafts[critique.draft - 1].text != @latest().text {
        critique.followed_in is not none
      }
    }
  }

  claim if succeeds and @is_revision(result) {
    any critique in old @critiques { critique.followed_in is none }
  }

  refuse_blank(draft.text, :draft)
  if draft.on < @latest().on { fail Refusal.before_draft(@latest().on) }

  number = @drafts.size + 1
  for edit critique in @critiques {
    is_waiting = critique.followed_in is none and critique.comment.on <= draft.on
    if is_waiting and draft.text != @drafts[critique.draft - 1].text {
      critique.followed_in = number
    }
  }

  @drafts.push(draft)
  number
}

// Returns the new critique's number.
pub fn Poem.add_critique(edit self, draft: Int, critic: Critic, take comment: Writing) -> Int {
  claim if fails { identical(self, old self) }
  claim if succeeds {
    result == @critiques.size
      and @critiques[..result - 1] == old @critiques
      and @critiques[result - 1].draft == draft
      and @critiques[result - 1].critic == critic
      and @critiques[result - 1].comment == old comment
  }

  if not 1 <= draft <= @drafts.size { fail Refusal.no_such_draft(draft) }
  if critic == :student(@author) { fail Refusal.own_poem }
  refuse_blank(comment.text, :critique)
  addressed = @drafts[draft - 1]
  if comment.on < addressed.on { fail Refusal.before_draft(addressed.on) }

  // The teacher may log a critique after the draft that followed it. On the same day, the order of
  // logging is all that says which came first.
  offset =
    @drafts[draft..].find_where(later => later.on > comment.on and later.text != addressed.text)
  @critiques.push(Critique {
    draft,
    critic,
    comment,
    followed_in: offset.map(at => draft + at + 1),
  })

  @critiques.size
}

pub fn Poem.add_reply(edit self, critique: Int, take reply: Writing) {
  claim if fails { identical(self, old self) }

  if not 1 <= critique <= @critiques.size { fail Refusal.no_such_critique(critique) }
  edit answered = @critiques[critique - 1]
  if answered.reply is not none { fail Refusal.already_replied }
  refuse_blank(reply.text, :reply)
  if reply.on < answered.comment.on { fail Refusal.before_critique(answered.comment.on) }
  answered.reply = reply
}

pub fn Poem.is_revision(self, draft: Int) -> Bool {
  // A draft is a revision only if it follows someone else's feedback on an earlier one.
  claim if result {
    1 < draft <= @drafts.size and any critique in @critiques {
      critique.critic != :student(@author)
        and 1 <= critique.draft < draft
        and critique.comment.on <= @drafts[draft - 1].on
        and @drafts[critique.draft - 1].text != @drafts[draft - 1].text
    }
  }

  // Every draft that follows a critique is one, including where the critique was logged after it.
  claim every critique in @critiques {
    if critique.followed_in == draft { result }
  }

  @critiques.any(critique => critique.followed_in == draft)
}

pub fn Poem.revisions(self) -> Size {
  // Without feedback, no number of drafts makes a poem revised.
  claim if @critiques.is_empty() { result == 0 }
  claim result == range_list(0, @drafts.size).count(at => @is_revision(at + 1))

  var count = 0
  for at in 0..@drafts.size {
    if @is_revision(at + 1) { count += 1 }
  }

  count
}

pub fn Poem.replies(self) -> Size { @critiques.count(critique => critique.reply is not none) }
