import random

test "a student is found however the name is typed" {
  var roster = Roster.new()
  ana = roster.enroll("Ana")
  zoe = roster.enroll(" Zoë ")
  expect roster.students() == [ana, zoe]
  expect roster.student("ANA ") == ana
  expect roster.critic("zoe\u{308}") == :student(zoe)
  expect roster.name(zoe) == "Zoë"
  expect roster.student("Zoe") fails Refusal.no_such_student("Zoe")
}

test "nobody enrolls twice, without a name or as the teacher" {
  var roster = Roster.new()
  ana = roster.enroll("Ana")
  expect roster.enroll("ana") fails Refusal.name_taken("ana")
  expect roster.enroll(" \t") fails Refusal.blank(:name)
  expect roster.enroll("Teacher") fails Refusal.name_taken("Teacher")
  expect roster.critic("Teacher") == :teacher
  expect roster.students() == [ana]
}

test "a saved name leads back to the same person" (names: List<Text>) {
  var roster = Roster.new()
  for name in names + ["the teacher", "\u{a0}\u{301}Zoe\u{308}\u{2003}", " \u{200b} Ana"] {
    _ = roster.enroll(name) catch _ {}
  }

  for critic in roster.students().map(student => Critic.student(student)) + [:teacher] {
    expect roster.critic(roster.saved_name(critic)) == critic
  }
}

// Each letter, with the ways to type it. An accent makes another letter, and so does another
// script.
table Letter  | forms: List<Text> {
  i           | ["i", "I", "ı", "İ", "I\u{307}", "i\u{307}", "I\u{200b}\u{307}"]
  i_acute     | ["í", "Í", "i\u{301}", "ı\u{301}", "İ\u{301}", "i\u{feff}\u{301}"]
  i_dot_below | ["ị", "Ị", "ı\u{323}", "İ\u{323}"]
  z           | ["z", "Z"]
  z_dot       | ["ż", "Ż", "z\u{307}", "Z\u{200b}\u{307}"]
  cyrillic_i  | ["\u{456}", "\u{406}"]
}

const invisibles: List<Text> = ["", "\u{200b}", "\u{feff}", "\u{feff}\u{200b}"]
const margins: List<Text> = ["", " ", "\u{200b} ", "\u{a0}\u{feff}"]

type Word = List<Letter> where it.size <= 3

fn one_of(choices: [Text], edit rng: random.Rng) -> Text {
  rng.choice(choices) else panic("there's a choice")
}

fn typed(letters: [Text], edit rng: random.Rng) -> Text {
  var name = one_of(margins, edit rng)
  for letter in letters { name.add(letter + one_of(invisibles, edit rng)) }
  name + one_of(margins, edit rng)
}

fn spelled(word: Word, edit rng: random.Rng) -> Text {
  var letters = List<Text>()
  for letter in word { letters.push(one_of(letter.forms, edit rng)) }
  typed(letters, edit rng)
}

test "names are one student just when they have the same letters" (words: List<Word>, seed: u64) {
  var roster = Roster.new(), enrolled = List<Word>(), rng = random.new(seed)
  for word in words {
    name = spelled(word, edit rng)
    if word.is_empty() {
      expect roster.enroll(name) fails Refusal.blank(:name)
    } else if enrolled.has(word) {
      expect roster.enroll(name) fails Refusal.name_taken(name)
    } else {
      expect roster.student(name) fails Refusal.no_such_student(name)
      expect roster.enroll(name) == Student(enrolled.size)
      enrolled.push(word)
    }
  }

  for at, word in enrolled {
    expect roster.critic(spelled(word, edit rng)) == :student(Student(at))
  }
}

test "however it's typed, no student gets a name that the teacher goes by" (seed: u64) {
  var roster = Roster.new(), rng = random.new(seed)
  for taken in [roster.critic_name(:teacher), roster.saved_name(:teacher)].map(name => Text(name)) {
    var letters = List<Text>()
    for c in taken.chars { letters.push(one_of(["{c}", "{c}".upper_ascii()], edit rng)) }
    name = typed(letters, edit rng)
    expect roster.enroll(name) fails Refusal.name_taken(name)
    if taken == "teacher" {
      expect roster.critic(name) == :teacher
    } else {
      expect roster.critic(name) fails Refusal.no_such_student(name)
    }
  }
}
