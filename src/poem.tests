import ./helpers { ana, ben, cy, day, written }

fn first_draft() -> Poem { Poem.new(ana, "Low Tide", written("one", 2)) }

test "a new draft is a revision only after feedback" {
  var poem = first_draft()
  expect poem.add_draft(written("two", 3)) == 2
  expect poem.revisions() == 0
  expect poem.add_critique(2, each(Critic.teacher, :student(ben)), written("cut it", 3)) == 1
  expect poem.revisions() == 0
  expect poem.add_draft(written("three", 3)) == 3
  expect poem.is_revision(3) and not poem.is_revision(2) and poem.revisions() == 1
}

test "one round of feedback makes one revision, however many drafts come after" {
  var poem = first_draft()
  _ = poem.add_critique(1, :student(ben), written("cut it", 3))
  _ = poem.add_critique(1, :student(cy), written("keep it", 3))
  _ = poem.add_draft(written("two", 4))
  _ = poem.add_draft(written("three", 5))
  expect poem.critiques.all(critique => critique.followed_in == 2)
  expect poem.revisions() == 1
}

test "a critique of an old draft stays tied to it, and the next draft follows it" {
  var poem = first_draft()
  _ = poem.add_draft(written("two", 3))
  _ = poem.add_critique(1, :student(ben), written("cut it", each(3, 4)))
  expect poem.critiques[0].draft == 1 and poem.revisions() == 0

  // Handing in the very text that was critiqued doesn't follow the critique.
  _ = poem.add_draft(written("one", 5))
  expect poem.revisions() == 0
  _ = poem.add_draft(written("four", 5))
  expect poem.is_revision(4) and poem.revisions() == 1
}

test "dates say which came first, whatever order they're logged in" {
  var poem = first_draft()
  _ = poem.add_critique(1, :student(ben), written("cut it", 9))
  _ = poem.add_draft(written("two", 5))
  expect poem.revisions() == 0
  _ = poem.add_critique(1, :student(cy), written("keep it", 4))
  expect poem.is_revision(2) and poem.revisions() == 1
}

test "a critique has one reply" {
  var poem = first_draft()
  _ = poem.add_critique(1, :student(ben), written("cut it", 4))
  expect poem.add_reply(1, written("no", 3)) fails Refusal.before_critique(day(4))
  expect poem.add_reply(1, written(" ", 4)) fails Refusal.blank(:reply)
  poem.add_reply(1, written("done", 4))
  expect poem.add_reply(1, written("again", 5)) fails Refusal.already_replied
  expect poem.replies() == 1 and poem.critiques[0].reply == written("done", 4)
}

test "what can't have happened is refused" {
  var poem = first_draft()
  missing = each(Int.min_value(), 0, 2, Int.max_value())
  expect poem.add_critique(missing, :teacher, written("hm", 3)) fails Refusal.no_such_draft(missing)
  expect poem.add_reply(missing, written("hm", 3)) fails Refusal.no_such_critique(missing)
  expect poem.add_critique(1, :student(ana), written("bravo", 3)) fails Refusal.own_poem
  expect poem.add_critique(1, :teacher, written("hm", 1)) fails Refusal.before_draft(day(2))
  expect poem.add_critique(1, :teacher, written("", 3)) fails Refusal.blank(:critique)
  expect poem.add_draft(written("two", 1)) fails Refusal.before_draft(day(2))
  expect poem.add_draft(written("\n", 3)) fails Refusal.blank(:draft)
  expect Poem.new(ana, " ", written("one", 2)) fails Refusal.blank(:title)
  expect Poem.new(ana, "Low Tide", written("", 2)) fails Refusal.blank(:draft)
}
