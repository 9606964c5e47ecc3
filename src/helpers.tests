// What the tests of several modules share.
import time { Date }
import ./poem { DraftId, Writing }
import ./policy { Policy }
import ./roster { Student }
import ./workshop { Workshop }

pub const ana = Student(0)
pub const ben = Student(1)
pub const cy = Student(2)

// Day 1 is 2026-09-01.
pub fn day(number: Int) -> Date {
  Date.of(2026, 8, 31)?.plus_days(number) else panic("the tests stay within the calendar")
}

pub fn written(text: Str, day_number: Int) -> Writing { Writing { text, on: day(day_number) } }

pub fn draft(poem: Int, number: Int) -> DraftId { DraftId { poem, number } }

// Ana, Ben and Cy, who each handed in a poem on day 1. Those are poems 1, 2 and 3.
pub fn class_of_three(policy: Policy) -> Workshop {
  var class = Workshop.new(policy)
  for name in ["Ana", "Ben", "Cy"] {
    _ = class.add_poem(class.enroll(name), "{name}'s poem", written("by {name}", 1))
  }

  class
}
