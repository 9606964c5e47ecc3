// Who is in the class. Names match whatever their case, so that "ana" and "Ana" are one student and
// can't earn credit from each other.
import unicode
import ./refusal { Refusal }

// The teacher goes by this name, so no student may have it.
const teacher_name = "teacher"

// A position in the order of enrollment.
pub type Student = distinct Int

// Someone who gives feedback.
pub type Critic = teacher | student(Student)

pub type Roster { names: List<Text> = [], by_key: Map<Text, Student> = Map() }
  // A name never leads to someone who isn't enrolled.
  claim every _, student in @by_key { 0 <= Int(student) < @names.size }

pub fn Roster.new() -> Roster { Roster {} }

pub fn Roster.enroll(edit self, name: Str) -> Student {
  claim if fails { identical(self, old self) }

  key = unicode.name_key(name)
  if key.is_empty() { fail Refusal.blank(:name) }
  if key == teacher_name or @by_key.has(key) { fail Refusal.name_taken(name) }

  student = Student(@names.size)
  @names.push(unicode.trim(name))
  @by_key[key] = student
  student
}

pub fn Roster.has(self, student: Student) -> Bool { 0 <= Int(student) < @names.size }

pub fn Roster.has_critic(self, critic: Critic) -> Bool {
  critic is not :student(student) or @has(student)
}

pub fn Roster.students(self) -> List<Student> { List.filled_by(@names.size, at => Student(at)) }

pub fn Roster.student(self, name: Str) -> Student {
  @by_key.get(unicode.name_key(name)) else fail Refusal.no_such_student(name)
}

pub fn Roster.critic(self, name: Str) -> Critic {
  if unicode.name_key(name) == teacher_name { :teacher } else { :student(@student(name)) }
}

pub fn Roster.name(self, student: Student) -> Str {
  require @has(student)

  @names[Int(student)]
}

pub fn Roster.critic_name(self, critic: Critic) -> Str {
  match critic {
    :teacher => "the teacher"
    :student(student) => @name(student)
  }
}

// A name that `critic` takes back to the same person.
pub fn Roster.saved_name(self, critic: Critic) -> Str {
  if critic is :student(student) { @name(student) } else { teacher_name }
}
