// Who is in the class. Names match whatever their case, and whether or not they were pasted with
// invisible characters, so that "ana" and "Ana" are one student and can't earn credit from each
// other.
import unicode
import ./refusal { Refusal }
import ./verse

// The teacher goes by the first name, and is printed as the second. No student may take either.
const teacher_name = "teacher"
const teacher_title = "the teacher"

// A position in the order of enrollment.
pub type Student = distinct Int

// Someone who gives feedback.
pub type Critic = teacher | student(Student)

pub type Roster {
  names: List<Text> = [],
  // By `key_of`. If students from an older book share a key, it leads to the first.
  by_key: Map<Text, Student> = Map(),
  // By `unicode.name_key`, which is how older generations matched names, and tells those apart.
  by_older_key: Map<Text, Student> = Map(),
}
  // A name never leads to someone who isn't enrolled.
  claim every _, student in @by_key { 0 <= Int(student) < @names.size }
  claim every _, student in @by_older_key { 0 <= Int(student) < @names.size }
  claim every name in @names { @by_key.has(key_of(name)) }

pub fn Roster.new() -> Roster { Roster {} }

// Names match if they have the same key. I, i, İ and ı are one letter, since which is the capital
// of which depends on the language.
fn key_of(name: Str) -> Text {
  var key = "", is_on_i = false
  for c in unicode.nfd(unicode.name_key(verse.without_zero_width(name))).chars {
    if unicode.category(c) != :nonspacing_mark { is_on_i = c is 'i' | 'ı' }

    // İ has become an i with a dot above it, which may come after another accent.
    if is_on_i and c == '\u{307}' { continue }
    key.push_char(if c == 'ı' { 'i' } else { c })
  }

  key
}

pub fn Roster.enroll(edit self, name: Str) -> Student {
  claim if fails { identical(self, old self) }

  // The new name matches nobody else's, even in an older book.
  claim if succeeds {
    @names == old @names + [@name(result)]
      and every other in old @names { key_of(other) != key_of(@name(result)) }
  }

  key = key_of(unicode.trim(name))
  if key.is_empty() { fail Refusal.blank(:name) }
  if key == teacher_name or key == teacher_title or @by_key.has(key) {
    fail Refusal.name_taken(name)
  }

  @add(name)
}

// Keeps a saved student whose name `enroll` refuses, but an older generation accepted.
internal fn Roster.restore(edit self, name: Str) { _ = @add(name) }

// This only refuses a name that no generation accepted.
fn Roster.add(edit self, name: Str) -> Student {
  older_key = unicode.name_key(name)
  if older_key.is_empty() { fail Refusal.blank(:name) }
  if older_key == teacher_name or @by_older_key.has(older_key) { fail Refusal.name_taken(name) }

  student = Student(@names.size)
  @names.push(unicode.trim(name))
  @by_older_key[older_key] = student
  _ = @by_key.get_or_insert(key_of(unicode.trim(name)), student)
  student
}

pub fn Roster.has(self, student: Student) -> Bool { 0 <= Int(student) < @names.size }

pub fn Roster.has_critic(self, critic: Critic) -> Bool {
  critic is not :student(student) or @has(student)
}

pub fn Roster.students(self) -> List<Student> { List.filled_by(@names.size, at => Student(at)) }

pub fn Roster.student(self, name: Str) -> Student {
  :student(student) = @critic(name) else fail Refusal.no_such_student(name)
  student
}

pub fn Roster.critic(self, name: Str) -> Critic {
  // A spelling that found a student in an older book goes on finding that one, even when it's
  // pasted with invisible characters.
  closest = @by_older_key.get(unicode.name_key(name))
    else @by_older_key.get(unicode.name_key(verse.without_zero_width(name)))
  if closest is some(student) { return :student(student) }

  key = key_of(name)
  if key == teacher_name { return :teacher }
  if key.is_empty() { fail Refusal.no_such_student(name) }
  :student(@by_key.get(key) else fail Refusal.no_such_student(name))
}

pub fn Roster.name(self, student: Student) -> Str {
  require @has(student)

  @names[Int(student)]
}

pub fn Roster.critic_name(self, critic: Critic) -> Str {
  match critic {
    :teacher => teacher_title
    :student(student) => @name(student)
  }
}

// A name that `critic` takes back to the same person.
pub fn Roster.saved_name(self, critic: Critic) -> Str {
  if critic is :student(student) { @name(student) } else { teacher_name }
}
