import ./helpers { ana, ben, day }

fn days_away(attendance: Attendance, student: Student) -> List<Int> {
  List.filled_by(12, at => at).filter(number => attendance.is_away(student, day(number)))
}

test "an absence covers its first day through its last, and can't end before it begins" {
  var attendance = Attendance.new()
  attendance.add(ana, day(2), day(4))
  attendance.add(ana, day(7), day(7))
  expect attendance.add(ben, day(3), day(2)) fails Refusal.absence_ends_early
  expect days_away(attendance, ana) == [2, 3, 4, 7] and days_away(attendance, ben) == []
}

test "coming back ends each absence that covers the day, and no other" {
  var attendance = Attendance.new()
  for (first, last) in [(1, 1), (3, 6), (4, 5), (5, 9), (8, 8)] {
    attendance.add(ana, day(first), day(last))
  }

  attendance.add(ben, day(5), day(6))
  attendance.end(ana, day(5))
  expect days_away(attendance, ana) == [1, 3, 4, 8] and days_away(attendance, ben) == [5, 6]

  // One that's logged afterward stands.
  attendance.add(ana, day(4), day(6))
  expect days_away(attendance, ana) == [1, 3, 4, 5, 6, 8]
}

test "coming back on an absence's first day leaves none of it, on any date" (first: Date) {
  var attendance = Attendance.new()
  attendance.add(ana, first, first)
  attendance.end(ana, first)
  expect attendance == Attendance.new()
}
