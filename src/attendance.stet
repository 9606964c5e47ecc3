// Which students are away, and on which days.
import time { Date }
import ./refusal { Refusal }
import ./roster { Student }

// It includes both days.
pub data Absence { student: Student, first: Date, last: Date }

fn Absence.covers(self, student: Student, day: Date) -> Bool {
  @student == student and @first <= day <= @last
}

// One student's absences may overlap.
pub type Attendance { pub readonly absences: List<Absence> = [] }

pub fn Attendance.new() -> Attendance { Attendance {} }

pub fn Attendance.is_away(self, student: Student, day: Date) -> Bool {
  claim result == was_away(self, student, day)

  @absences.any(absence => absence.covers(student, day))
}

pub fn Attendance.away_on(self, day: Date) -> Set<Student> {
  claim every student: Student { result.has(student) == was_away(self, student, day) }

  var absent = Set<Student>()
  for absence in @absences {
    if absence.first <= day <= absence.last { absent.add(absence.student) }
  }

  absent
}

// Whether the student is away on either of these days, or on any between.
pub fn Attendance.is_away_between(self, student: Student, first: Date, last: Date) -> Bool {
  claim result == any day: Date { first <= day <= last and was_away(self, student, day) }

  @absences.any(absence => {
    absence.student == student and max(first, absence.first) <= min(last, absence.last)
  })
}

pub spec fn was_away(attendance: Attendance, student: Student, day: Date) -> Bool {
  any absence in attendance.absences {
    absence.student == student and absence.first <= day and day <= absence.last
  }
}

pub fn Attendance.add(edit self, student: Student, first: Date, last: Date) {
  claim fails == (last < first)
  claim if fails { identical(self, old self) }

  // It adds just these days, for just this student.
  claim if succeeds {
    every anyone: Student, day: Date {
      was_away(self, anyone, day)
        == (was_away(old self, anyone, day) or (anyone == student and first <= day <= last))
    }
  }

  if last < first { fail Refusal.absence_ends_early }
  @absences.push(Absence { student, first, last })
}

// Ends each of the student's absences that covers this day, on the day before.
pub fn Attendance.end(edit self, student: Student, back: Date) {
  // Other students and earlier days are left alone, and so is an absence that hasn't begun.
  claim every anyone: Student, day: Date {
    was_away(self, anyone, day) == any absence in old @absences {
      absence.student == anyone
        and absence.first <= day <= absence.last
        and not (anyone == student and absence.first <= back <= day)
    }
  }

  @absences.retain(absence => absence.student != student or absence.first != back)
  for edit absence in @absences {
    if absence.covers(student, back) {
      absence.last = back.plus_days(-1) else panic("it began on an earlier day")
    }
  }
}
