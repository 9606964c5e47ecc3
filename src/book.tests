import unicode
import ./helpers { ana, ben, day, draft, written }

fn enrollment(name: Str) -> Entry { :student(StudentEntry { name }) }

// It addresses the first draft, and has quotes in it for the file to escape.
fn critique_on(poem: Int, name: Str, on: Int) -> Entry {
  :critique(CritiqueEntry { draft: draft(poem, 1), by: name, comment: written("cut \"it\"", on) })
}

fn turn_by_ben(opened: Int, due: Int) -> Entry {
  :turn(TurnEntry { poem: 1, reviewers: ["Ben"], on: day(opened), due: day(due) })
}

// Ana has one credit for each of these poems of Ben's, and could earn one more.
fn with_credit(credits: Int) -> List<Entry> {
  poems = List.filled_by(credits + 1, at => {
    Entry.poem(PoemEntry { author: "Ben", title: "Bus", draft: written("{at}", 1) })
  })

  poems + List.filled_by(credits, at => critique_on(at + 2, "Ana", 1))
}

// Reads a first-generation file that has Ana's poem and then these entries, whether or not `log`
// would take them.
fn first_generation(entries: [Entry]) -> Book {
  start: List<Entry> = [
    enrollment("Ana"),
    enrollment("Ben"),
    :poem(PoemEntry { author: "Ana", title: "Low Tide", draft: written("one", 1) }),
  ]

  saved = Saved { first_rules: Policy { turn_price: 1 }, entries: start + entries }
  Book.decode(json.encode(saved))
}

// Reads a second-generation file that has just these entries.
fn second_generation(entries: [Entry]) -> Book {
  Book.decode(json.encode(Saved { first_rules: Policy {}, older_entries: 0, entries }))
}

// The book's file, with an entry added by hand.
fn with_pasted(book: Book, entry: Entry) -> Text {
  json.encode(Saved { ..book.saved, entries: book.saved.entries + [entry] })
}

// It has every kind of entry.
fn sample() -> Book {
  var book = Book.new(Policy { turn_price: 5 })
  entries: List<Entry> = [
    enrollment("Ana"),
    enrollment("Ben"),
    :poem(PoemEntry { author: "ana", title: "Low Tide", draft: written("one\n  é", 1) }),
    :turn(TurnEntry { poem: 1, reviewers: ["Ben", "teacher"], on: day(2), due: day(5) }),
    :rules(Policy { turn_price: 1 }),
    critique_on(1, "Ben", 3),
    :reply(ReplyEntry { poem: 1, critique: 1, reply: written("done", 4) }),
    :draft(DraftEntry { poem: 1, draft: written("two", 4) }),
    :away(AwayEntry { student: "Ben", on: day(4), until: day(9) }),
    :back(BackEntry { student: "Ben", on: day(6) }),
    :extension(ExtensionEntry { poem: 1, on: day(5), due: day(7), logged: day(6) }),
  ]

  for entry in entries { _ = book.log(entry) }
  book
}

test "a saved book reads back as the same class" {
  book = sample()
  expect book.class.poems[0].revisions() == 1 and book.class.turns[0].price == 5
  expect Book.decode(book.encode()) == book
}

test "undo takes back an entry and all that came of it" {
  var book = Book.new(Policy {})
  expect book.undo() fails Refusal.nothing_to_undo

  book = sample()
  _ = book.log(critique_on(1, "teacher", 3))
  expect book.class.turns[0].status(day(9)) == :held
  expect book.undo() == critique_on(1, "teacher", 3)
  expect book == sample()

  for _ in 0..6 { _ = book.undo() }
  expect book.class.ledger.earned_by(ben) == 0
}

test "a file that was edited to break a rule is refused" {
  text = sample().encode()
  expect Book.decode(text.replace(`"by": "Ben"`, `"by": "Ana"`)) fails BadEntry {
    number: 6,
    reason: :own_poem,
  }

  expect Book.decode(text.replace(`"turn_price": 5`, `"turn_price": 0`)) fails json.Error { .. }
}

test "a damaged file is read or refused, and never panics" (position: u16, new_byte: u8?) {
  var bytes = sample().encode().into_bytes()
  at = Int(position) % bytes.size
  if new_byte is some(byte) { bytes[at] = byte } else { bytes.truncate(at) }
  book = Book.decode(bytes) catch _ { return }
  expect Book.decode(book.encode()) == book
}

test "a book from the original build is still read if a backdated turn overlaps a held one" {
  var book = first_generation([turn_by_ben(2, 5), critique_on(1, "Ben", 3), turn_by_ben(2, 6)])

  // Ben was on time for both, and Ana pays for his critique once.
  expect book.class.turns.map(taken => taken.status(day(9))) == [:held, :held]
  expect book.class.balance(ana, day(9)) == -1

  // It can't be logged that way any more, and no generation let two turns wait on one draft.
  expect book.log(book.undo()) fails :already_in_workshop(day(5))
  expect first_generation([turn_by_ben(2, 5), turn_by_ben(2, 6)]) fails BadEntry {
    number: 5,
    reason: :already_in_workshop(day(5)),
  }
}

test "no generation let a turn overlap another on a draft that had been replaced" {
  revised = Entry.draft(DraftEntry { poem: 1, draft: written("two", 4) })
  entries: List<Entry> = [turn_by_ben(2, 5), critique_on(1, "Ben", 3), revised, turn_by_ben(2, 6)]
  expect first_generation(entries) fails BadEntry {
    number: 7,
    reason: :already_in_workshop(day(5)),
  }
}

test "an overlapping turn from the original build is paid for if it has a critique of its own" {
  by_teacher = Entry.turn(TurnEntry { poem: 1, reviewers: ["teacher"], on: day(2), due: day(6) })
  book = first_generation([
    turn_by_ben(2, 5),
    critique_on(1, "Ben", 3),
    by_teacher,
    critique_on(1, "teacher", 3),
  ])
  expect book.class.balance(ana, day(9)) == -2
}

test "a book from the original build is still read if a turn returned by mistake was spent again" {
  poems = ["a", "b", "c"].map(text => {
    Entry.poem(PoemEntry { author: "Ben", title: "Bus", draft: written(text, 1) })
  })

  entries = poems + [
    critique_on(2, "Ana", 1),
    critique_on(3, "Ana", 1),
    turn_by_ben(2, 9),
    critique_on(1, "Ben", 3),
    critique_on(1, "Ben", 5),
    turn_by_ben(4, 6),
    turn_by_ben(7, 8),
  ]

  var book = first_generation(entries)
  expect book.class.turns.map(taken => taken.status(day(7))) == [:held, :held, :open]
  expect book.class.balance(ana, day(7)) == -1
  expect book.log(book.undo()) fails :short_of_credit(1)

  // That one credit is all that's excused.
  expect first_generation(entries + [critique_on(1, "Ben", 7), turn_by_ben(9, 9)]) fails BadEntry {
    number: 15,
    reason: :short_of_credit(2),
  }

  // The original build didn't return it until its deadline had passed.
  expect first_generation(entries[..9] + [turn_by_ben(6, 8)]) fails BadEntry {
    number: 13,
    reason: :short_of_credit(1),
  }

  expect first_generation(poems + [turn_by_ben(2, 9)]) fails BadEntry {
    number: 7,
    reason: :short_of_credit(1),
  }
}

test "in a first-generation book, a blamed reviewer is cleared, though the author then owes" {
  entries = with_credit(1) + [critique_on(1, "Ben", 2), turn_by_ben(2, 3), turn_by_ben(4, 9)]
  var book = first_generation(entries)
  expect book.class.turns.map(taken => taken.status(day(4))) == [:held, :open]
  expect book.class.balance(ana, day(4)) == -1
  expect book.log(book.undo()) fails :short_of_credit(1)

  // It's excused just once, and only after the deadline that seemed to be missed.
  expect first_generation(entries + [critique_on(1, "Ben", 5), turn_by_ben(6, 9)]) fails BadEntry {
    number: 11,
    reason: :short_of_credit(2),
  }

  expect first_generation(entries[..5] + [turn_by_ben(3, 9)]) fails BadEntry { number: 9, .. }
}

test "a first-generation book is read if a backdated turn took the credit that a later one gave back" {
  backdated = Entry.turn(TurnEntry {
    poem: 1,
    reviewers: ["teacher"],
    on: day(2),
    due: day(3),
    logged: day(9),
  })

  book = first_generation(with_credit(1) + [critique_on(1, "Ben", 5), turn_by_ben(5, 6), backdated])
  expect book.class.turns.map(taken => taken.status(day(9))) == [:held, :returned]
}

test "in a first-generation book, an answer that two turns would share goes to the earlier" {
  var book = first_generation([critique_on(1, "Ben", 3), turn_by_ben(3, 4), turn_by_ben(2, 5)])
  expect book.class.turns.map(taken => taken.status(day(9))) == [:returned, :held]
  expect book.class.balance(ana, day(9)) == -1
  expect book.log(book.undo()) fails :already_in_workshop(day(4))
}

test "a first-generation book is read if a turn that was free turns out to have its own answer" {
  book = first_generation(
    with_credit(2) + [
      critique_on(1, "Ben", 2),
      turn_by_ben(2, 9),
      critique_on(1, "Ben", 5),
      turn_by_ben(3, 9),
      turn_by_ben(6, 9),
    ]
  )

  expect book.class.turns.map(taken => taken.status(day(6))) == [:held, :held, :open]
  expect book.class.balance(ana, day(6)) == -1
}

test "an overlapping turn from the original build can be extended, but not to the other's answer" {
  var book = first_generation([turn_by_ben(2, 10), critique_on(1, "Ben", 8), turn_by_ben(3, 5)])
  extension = ExtensionEntry { poem: 1, on: day(5), due: day(8) }
  expect book.log(:extension(extension)) fails :already_in_workshop(day(10))
  expect book.log(:extension(ExtensionEntry { ..extension, due: day(7) })) == :extension(1)
}

// A day's papers on Ana's first draft: a critique of Ben's, and then a turn of some days for him.
// They're logged on day 5.
type Papers { on: Int where 1 <= it <= 5, has_critique: Bool, turn_days: Few? }
type Few = Int where 0 <= it <= 2

// A day, and then a position in the book.
type When = (Int, Int)
type PastTurn { opened: When, due: Int }

// The rules for turns in the first generation's last build. A critique was only on time there if it
// came after its turn.
type PastBook { credits: Int, turns: List<PastTurn> = [], critiques: List<When> = [] }

fn PastBook.answer(self, turn: PastTurn) -> When? {
  @critiques.filter(when => turn.opened < when and when.0 <= turn.due).min()
}

fn PastBook.end_of(self, turn: PastTurn) -> When { @answer(turn) else (turn.due, Int.max_value()) }

fn PastBook.accepts(self, new: PastTurn) -> Bool {
  paid = @turns.count(turn => {
    @answer(turn) is not none or turn.opened.0 <= new.opened.0 <= turn.due or turn.due >= 5
  })

  paid < @credits
    and not @turns.any(turn => turn.opened < @end_of(new) and new.opened < @end_of(turn))
}

test "whatever turns the first generation's last build accepted are read, and can be undone" (
  credits: Small,
  lessons: List<Papers>,
) {
  var past = PastBook { credits }, entries = with_credit(credits)
  for papers in lessons {
    if papers.has_critique {
      past.critiques.push((papers.on, entries.size))
      entries.push(critique_on(1, "Ben", papers.on))
    }

    due = papers.on + (papers.turn_days else continue)
    turn = PastTurn { opened: (papers.on, entries.size), due }
    if not past.accepts(turn) { continue }
    past.turns.push(turn)
    on = day(papers.on)
    entries.push(:turn(TurnEntry {
      poem: 1,
      reviewers: ["Ben"],
      on,
      due: day(due),
      logged: day(5),
    }))
  }

  var book = first_generation(entries)

  // Each is paid for, nobody is newly blamed, and no critique answers two.
  expect book.class.turns.map(taken => taken.price) == past.turns.map(_ => 1)
  for at, taken in book.class.turns {
    if past.answer(past.turns[at]) is not none { expect taken.awaited.is_empty() }
    expect book.class.turns[..at].all(other => other.answers.all(one => not taken.answers.has(one)))
  }

  for _ in entries {
    _ = book.undo()
    expect Book.decode(book.encode()) == book
  }
}

test "a first-generation book is read if a draft repeats another of its author's poems" {
  stub = Entry.poem(PoemEntry { author: "Ana", title: "Stub", draft: written("stub", 1) })
  var book = first_generation([stub, :draft(DraftEntry { poem: 2, draft: written("one", 2) })])
  expect book.class.poems.map(poem => poem.latest().text) == ["one", "one"]
  expect book.log(book.undo()) fails :already_logged(1)

  // Its other rules still apply.
  early = Entry.draft(DraftEntry { poem: 2, draft: written("one", 0) })
  expect first_generation([stub, early]) fails BadEntry { number: 5, .. }
}

test "a first-generation book is read if a text was handed in again from another editor" {
  again = written("one\u{a0}", 4)
  redraft = Entry.draft(DraftEntry { poem: 1, draft: again })
  repeat = Entry.poem(PoemEntry { author: "Ana", title: "Ebb", draft: again })
  var book = first_generation([critique_on(1, "Ben", 3), redraft, repeat])
  expect book.class.poems.map(poem => poem.drafts.size) == [2, 1]
  expect book.class.poems[0].revisions() == 0

  // The saved text is tidied too, so the file that it came from still isn't a new draft.
  expect book.log(redraft) fails :unchanged_draft
  expect book.log(book.undo()) fails :already_logged(1)
}

test "a first-generation book is read if a draft only gained what can't be seen, or has nothing else" {
  again = Entry.draft(DraftEntry { poem: 1, draft: written(each("\none", "o\u{200b}ne"), 4) })
  expect first_generation([critique_on(1, "Ben", 3), again]).class.poems[0].revisions() == 0

  unseen = written(each("\u{200b}", "\n \u{feff}\u{200b}"), 4)
  blanks: List<Entry> = [
    :poem(PoemEntry { author: "Ana", title: "Hush", draft: unseen }),
    :draft(DraftEntry { poem: 1, draft: unseen }),
  ]

  var book = first_generation(blanks)
  expect book.class.poems.map(poem => poem.drafts.size) == [2, 1]
  for _ in blanks { expect book.log(book.undo()) fails :blank(:draft) }

  // No generation took a draft of white space alone.
  empty = Entry.draft(DraftEntry { poem: 1, draft: written(" \n", 4) })
  expect first_generation([empty]) fails BadEntry { number: 4, reason: :blank(:draft) }
}

type Small = Int where 1 <= it <= 2
type Day = Int where 1 <= it <= 8
type Person = ana | ben | teacher

// An entry with few enough values that it's often accepted.
type Jotting =
  | student(Spelling)
  | rules(price: Small, limit: Small)
  | poem(author: Person, text: Small, on: Day)
  | draft(poem: Small, text: Small, on: Day)
  | critique(poem: Small, number: Small, critic: Person, on: Day)
  | reply(poem: Small, critique: Small, on: Day)
  | turn(poem: Small, reviewer: Person, on: Day, due: Day, logged: Day?)
  | away(student: Person, on: Day, until: Day)
  | back(student: Person, on: Day)
  | extension(poem: Small, on: Day, due: Day, logged: Day?)

fn Jotting.entry(self) -> Entry {
  match self {
    :student(spelling) => enrollment(spelling.text)
    :rules(price, limit) => :rules(Policy { turn_price: price, pair_limit: limit })
    :poem(author, text, on) =>
      :poem(PoemEntry { author: author.name, title: "Untitled", draft: written("{text}", on) })
    :draft(poem, text, on) => :draft(DraftEntry { poem, draft: written("{text}", on) })
    :critique(poem, number, critic, on) => :critique(CritiqueEntry {
      draft: draft(poem, number),
      by: critic.name,
      comment: written("hm", on),
    })
    :reply(poem, critique, on) => :reply(ReplyEntry { poem, critique, reply: written("yes", on) })
    :turn(poem, reviewer, on, due, logged) => :turn(TurnEntry {
      poem,
      reviewers: [reviewer.name],
      on: day(on),
      due: day(due),
      logged: logged.map(number => day(number)),
    })
    :away(student, on, until) =>
      :away(AwayEntry { student: student.name, on: day(on), until: day(until) })
    :back(student, on) => :back(BackEntry { student: student.name, on: day(on) })
    :extension(poem, on, due, logged) => :extension(ExtensionEntry {
      poem,
      on: day(on),
      due: day(due),
      logged: logged.map(number => day(number)),
    })
  }
}

test "whatever is logged reads back the same, and can be undone" (jottings: List<Jotting>) {
  var book = first_generation([]), earlier = List<Book>()
  for jotting in jottings {
    before = book
    _ = book.log(jotting.entry()) catch _ { continue }
    earlier.push(before)
  }

  expect Book.decode(book.encode()) == book
  for before in reverse earlier {
    _ = book.undo()

    // It goes on saying which entries were the older ones.
    saved = Saved { ..before.saved, older_entries: 3, older_name_entries: 3 }
    expect book == Book { ..before, saved }
  }
}

test "in a book with both counts, a pasted entry is read just if it could be logged" (
  older: List<Jotting>?,
  jottings: List<Jotting>,
) {
  var book = Book.new(Policy { turn_price: 1 })
  if older is some(saved) {
    book = first_generation([])
    for jotting in saved {
      book = Book.decode(with_pasted(book, jotting.entry())) catch _ { continue }
    }

    _ = book.log(enrollment("Cy"))
  } else {
    for entry in first_generation([]).saved.entries { _ = book.log(entry) }
  }

  for jotting in jottings {
    file = with_pasted(book, jotting.entry())
    number = book.saved.entries.size + 1
    _ = book.log(jotting.entry()) catch reason {
      expect Book.decode(file) fails BadEntry { number, reason }
      continue
    }

    expect Book.decode(file) == book
  }
}

test "an entry that takes the place of an older one isn't excused" {
  again = Entry.poem(PoemEntry { author: "Ana", title: "Ebb", draft: written("one", 1) })
  var book = first_generation([again, again])
  _ = book.undo()
  expect Book.decode(book.encode()).class.poems.size == 2
  expect Book.decode(with_pasted(book, again)) fails BadEntry { number: 5, .. }

  _ = book.undo()
  _ = book.log(critique_on(1, "Ben", 3))
  expect Book.decode(with_pasted(book, again)) fails BadEntry { number: 5, .. }
}

// Older generations told all of these apart, except by case and by space at the ends.
table Spelling   | text: Str {
  dotless        | "Aydın"
  dotless_padded | " aydın"
  capitals       | "AYDIN"
  lower          | "aydin"
  dotted         | "aydİn"
  marked         | "\u{feff}Aydın"
  teacher        | "Teacher"
  teacher_split  | "tea\u{200b}cher"
  the_teacher    | "the teacher"
  unseen         | "\u{200b}"
  unseen_too     | "\u{feff}"
  empty          | " "
}

type Spellings = List<Spelling> where it.size <= 20

test "whatever names an older generation enrolled are still read, and find the same students" (
  spellings: Spellings,
  older_entries: Size?,
) {
  // That generation's students, by their keys. Each spelling that finds one hands in a poem.
  var keys = List<Text>(), entries = List<Entry>(), authors = List<Student>()
  for spelling in spellings {
    key = unicode.name_key(spelling.text)
    if key == "" or key == "teacher" { continue }
    if not keys.has(key) { entries.push(enrollment(spelling.text)) }
    keys.push_unique(key)
    authors.push(Student(keys.find(key) else panic("it's enrolled")))
    text = written("{authors.size}", 1)
    entries.push(:poem(PoemEntry { author: spelling.text, title: "Untitled", draft: text }))
  }

  var book = Book.decode(json.encode(Saved { first_rules: Policy {}, older_entries, entries }))
  expect book.class.poems.map(poem => poem.author) == authors

  _ = book.log(enrollment("Ana"))
  book = Book.decode(book.encode())
  roster = book.class.roster
  expect roster.students().size == keys.size + 1 and roster.critic("teacher") == :teacher
  for spelling in Spelling.all {
    at = keys.find(unicode.name_key(spelling.text)) else continue
    expect roster.student(spelling.text) == Student(at)
    expect roster.critic(spelling.text) == :student(Student(at))
    expect roster.critic(roster.saved_name(:student(Student(at)))) == :student(Student(at))
  }

  for _ in 0..=entries.size {
    _ = book.undo()
    expect Book.decode(book.encode()) == book
  }
}

test "a second-generation book is excused the names that it accepted, and nothing else" {
  names = [enrollment("Aydın"), enrollment("AYDIN")]
  var book = second_generation(names)
  expect book.log(book.undo()) fails :name_taken("AYDIN")
  expect Book.decode(with_pasted(book, names[1])) fails BadEntry { number: 2, .. }

  never_accepted = each("aydın", " ", "Teacher")
  expect second_generation([names[0], enrollment(never_accepted)]) fails BadEntry { number: 2, .. }
  poem = Entry.poem(PoemEntry { author: "Aydın", title: "Ebb", draft: written("one", 1) })
  expect second_generation([names[0], poem, poem]) fails BadEntry { number: 3, .. }
}

test "in an older book, a new spelling finds its closest match, unless it's blank or the teacher's" {
  names = ["Aydın", "AYDIN", "\u{200b}", "teacher\u{200b}", "the teacher"]
  roster = second_generation(names.map(name => enrollment(name))).class.roster
  expect roster.student("aydİn") == Student(0)
  expect roster.student("\u{feff}AYDIN") == Student(1)
  expect roster.student("\u{feff}the teacher") == Student(4)
  expect roster.critic("\u{feff}teacher") == :teacher
  nobody = each("", "\u{feff}", "teacher")
  expect roster.student(nobody) fails :no_such_student(nobody)
}
