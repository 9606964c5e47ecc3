// What the tests of several modules share.
import time { Date }
import ./poem { Writing }
import ./roster { Student }

pub const ana = Student(0)
pub const ben = Student(1)
pub const cy = Student(2)

// Day 1 is 2026-09-01.
pub fn day(number: Int) -> Date {
  Date.of(2026, 8, 31)?.plus_days(number) else panic("the tests stay within the calendar")
}

pub fn written(text: Str, day_number: Int) -> Writing { Writing { text, on: day(day_number) } }
