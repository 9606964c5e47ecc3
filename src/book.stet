// The teacher's book: every entry, in the order that it was logged. Only the entries are saved, and
// reading them replays each one, so even a file that was edited by hand is held to the rules. Only
// an older generation's entries are excused from any, as workshop/older.stet says.
import json { Json }
import time { Date }
import ./pick
import ./poem { DraftId, Writing }
import ./policy { Policy, Positive }
import ./refusal { Refusal }
import ./roster { Student }
import ./workshop { Generation, Receipt, Workshop }

// People go by name here, and the teacher's is "teacher".
pub type Entry =
  | rules(Policy)
  | student(StudentEntry)
  | poem(PoemEntry)
  | draft(DraftEntry)
  | critique(CritiqueEntry)
  | reply(ReplyEntry)
  | turn(TurnEntry)
  | away(AwayEntry)
  | back(BackEntry)
  | extension(ExtensionEntry)

pub data StudentEntry { name: Text }
pub data PoemEntry { author: Text, title: Text, draft: Writing }
pub data DraftEntry { poem: Int, draft: Writing }
pub data CritiqueEntry { draft: DraftId, by: Text, comment: Writing }
pub data ReplyEntry { poem: Int, critique: Int, reply: Writing }
pub data AwayEntry { student: Text, on: Date, until: Date }
pub data BackEntry { student: Text, on: Date }

pub data TurnEntry {
  poem: Int,
  reviewers: List<Text>,
  on: Date,
  due: Date,
  // The day that it was logged, if that wasn't `on`. It says which later turns had been returned.
  logged: Date? = none,
}

// `logged` is as for a turn.
pub data ExtensionEntry { poem: Int, on: Date, due: Date, logged: Date? = none }

pub Entry is Json { tag = :member("kind") }

// What an entry added to the class.
pub type Outcome =
  | rules
  | student(Student)
  | draft(DraftId)
  | critique(DraftId, Receipt)
  | reply(poem: Int, critique: Int)
  | turn(at: Size, credit_left: i128)  // `at` is a position in the workshop's turns
  | away(student: Student, on: Date, until: Date)
  | back(student: Student, on: Date)
  | extension(at: Size)

data Saved {
  first_rules: Policy,
  // How many entries, from the start, are of the first generation.
  older_entries: Size? = none,
  // How many are of the first or the second.
  older_name_entries: Size? = none,
  entries: List<Entry> = [],
}

Saved is Json { is_saved = true }

// A file lacks a count if it was saved before there was one, so all of its entries are that old.
fn Saved.boundary(self, count: Size?) -> Size { min(count else @entries.size, @entries.size) }

fn Saved.generation_of(self, at: Int) -> Generation {
  if at < @boundary(@older_entries) { return :first }
  if at < @boundary(@older_name_entries) { :second } else { :current }
}

// Writes both counts, so that no entry that's added can pass for an older one.
fn Saved.record_boundaries(edit self) {
  @older_entries = @boundary(@older_entries)
  @older_name_entries = @boundary(@older_name_entries)
}

pub type Book { saved: Saved, pub readonly class: Workshop }

// A saved entry that the class refuses. They're numbered from 1.
pub data BadEntry { number: Int, reason: Refusal }

pub BadEntry is Shown {
  fn text(self) -> Text { "entry {@number}: {@reason}" }
}

pub fn Book.new(policy: Policy) -> Book {
  saved = Saved { first_rules: policy, older_entries: 0, older_name_entries: 0 }
  Book { saved, class: Workshop.new(policy) }
}

pub fn Book.decode(bytes: [u8]) -> Book {
  saved = json.decode_saved<Saved>(bytes)
  class = replay(saved)
  Book { saved, class }
}

pub fn Book.encode(self) -> Text { json.pretty(json.encode(@saved)) + "\n" }

pub fn Book.log(edit self, take entry: Entry) -> Outcome {
  // A refused entry leaves no trace, and an accepted one is added after all the others.
  claim if fails { identical(self, old self) }
  claim if succeeds { @saved.entries == old @saved.entries + [old entry] }

  // It never passes for an older entry, and those stay as they were.
  claim if succeeds {
    before = old @saved
    @saved.generation_of(before.entries.size) == :current
      and @saved.boundary(@saved.older_entries) == before.boundary(before.older_entries)
      and @saved.boundary(@saved.older_name_entries) == before.boundary(before.older_name_entries)
  }

  outcome = apply(edit @class, entry)
  @saved.record_boundaries()
  @saved.entries.push(entry)
  outcome
}

// Logs a turn with `count` more reviewers than it names. They're saved by name, so that nothing can
// pick them afresh when the book is read.
pub fn Book.log_picked(edit self, turn: TurnEntry, count: Positive) -> Outcome {
  claim if fails { identical(self, old self) }

  named = turn.reviewers.map(name => @class.roster.critic(name))
  all = pick.reviewers(@class, turn.poem, named, count, turn.on, turn.due)
  reviewers = all.map(critic => Text(@class.roster.saved_name(critic)))
  @log(:turn(TurnEntry { ..turn, reviewers }))
}

// Takes back the last entry, and returns it.
pub fn Book.undo(edit self) -> Entry {
  entry = @saved.entries.pop() else fail Refusal.nothing_to_undo
  @saved.record_boundaries()
  @class = replay(@saved) catch e { panic("it was accepted before: {e}") }

  entry
}

fn replay(saved: Saved) -> Workshop {
  var class = Workshop.new(saved.first_rules)
  for at, entry in saved.entries {
    _ = apply(edit class, entry) catch reason {
      restore(edit class, entry, saved.generation_of(at), reason) catch _ {
        fail BadEntry { number: at + 1, reason }
      }
    }
  }

  class
}

// Keeps an entry that was refused for this reason, if its generation has an excuse.
fn restore(edit class: Workshop, entry: Entry, generation: Generation, reason: Refusal) {
  match entry {
    :student(saved) if generation.excuses_names => class.restore_student(saved.name)
    :poem(saved) if generation.excuses_texts =>
      class.restore_poem(class.roster.student(saved.author), saved.title, saved.draft)
    :draft(saved) if generation.excuses_texts => class.restore_draft(saved.poem, saved.draft)
    :turn(saved) if generation.excuses_turns => {
      reviewers = saved.reviewers.map(name => class.roster.critic(name))

      // allow(slow-guard): it looks once at each of a few reviewers
      class.restore_turn(saved.poem, reviewers, saved.on, saved.due, saved.logged)
    }
    else => fail reason
  }
}

fn apply(edit class: Workshop, entry: Entry) -> Outcome {
  claim if fails { identical(class, old class) }

  match entry {
    :rules(policy) => {
      class.set_policy(policy)
      :rules
    }
    :student(new) => :student(class.enroll(new.name))
    :poem(new) => {
      author = class.roster.student(new.author)
      :draft(DraftId { poem: class.add_poem(author, new.title, new.draft), number: 1 })
    }
    :draft(new) => :draft(DraftId { poem: new.poem, number: class.add_draft(new.poem, new.draft) })
    :critique(new) => {
      critic = class.roster.critic(new.by)
      :critique(new.draft, class.add_critique(new.draft, critic, new.comment))
    }
    :reply(new) => {
      class.add_reply(new.poem, new.critique, new.reply)
      :reply(new.poem, new.critique)
    }
    :turn(new) => {
      reviewers = new.reviewers.map(name => class.roster.critic(name))

      // allow(slow-guard): it looks once at each of a few reviewers
      class.take_turn(new.poem, reviewers, new.on, new.due, new.logged)
      at = class.turns.size - 1
      :turn(at, class.credit_for_turn(class.turns[at].author, new.on, new.logged))
    }
    :away(new) => {
      student = absentee(class, new.student)
      class.mark_away(student, new.on, new.until)
      :away(student, new.on, new.until)
    }
    :back(new) => {
      student = absentee(class, new.student)
      class.mark_back(student, new.on)
      :back(student, new.on)
    }
    :extension(new) => :extension(class.extend_turn(new.poem, new.on, new.due, new.logged))
  }
}

fn absentee(class: Workshop, name: Str) -> Student {
  :student(student) = class.roster.critic(name) else fail Refusal.teacher_away
  student
}
