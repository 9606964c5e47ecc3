// What `standing`, `show` and `owed` print.
import server/scenarios
import ../helpers { day }
import ../main { critique, expect_failure, output_of, small_portfolio, take_turn, with_class }

// Ben misses the deadline of Ana's turn, and she finishes her poem with the teacher's critique.
fn miss_a_deadline() {
  critique(2, "Ana", 2)
  take_turn(1, "Ben teacher", 2, 5)
  _ = output_of("critique 1 --draft 1 --by teacher 'Which sea?' --on {day(3)}")
  _ = output_of("reply 1 --critique 1 'The Baltic.' --on {day(4)}")
  _ = output_of("revise 1 - --on {day(4)}", "The Baltic\n\ngoes out.")
}

test "the class's standing, on a deadline and after it" with scenarios {
  with_class(2, small_portfolio, () => {
    miss_a_deadline()
    expect output_of("standing --on {day(5)}") == """
      Student  Credit  Turns  Poems  Missed  Next
      Ana           0    1/1    1/1       0  Nothing. The portfolio is finished.
      Ben           0    0/1    0/1       0  Critique draft 1 of poem 1 ("A" by Ana) by 2026-09-05.
      """
    expect output_of("standing") == """
      Student  Credit  Turns  Poems  Missed  Next
      Ana           1    1/1    1/1       0  Nothing. The portfolio is finished.
      Ben           0    0/1    0/1       1  Reply to critique 1 of poem 2 ("B" by Ben).
      """
  })
}

test "one student's standing" with scenarios {
  with_class(2, small_portfolio, () => {
    miss_a_deadline()
    expect output_of("standing ana") == """
      Ana: portfolio finished
      Credit: 1 earned, 1 to spend (a turn costs 1 credit)
      Turns: 1 of 1 taken, 1 returned
      Deadlines missed: 0
      Poems: 1 of 1 finished
        1. "A": finished (revisions 1/1, replies 1/1)
      Next: Nothing. The portfolio is finished.
      """
    expect_failure("standing Zed", 1, "nobody named Zed is enrolled")
  })
}

test "a poem's history has each critique under the draft that it addressed" with scenarios {
  with_class(2, small_portfolio, () => {
    miss_a_deadline()
    _ = output_of("critique 1 --draft 1 --by Ben 'Sorry\n\u{1b}[2J' --on {day(8)}")
    expect output_of("show 1") == """
      "A" by Ana: finished (revisions 1/1, replies 1/1)

      Draft 1, 2026-09-01
        | The sea
        |     goes out.
        Turn of 2026-09-02, due 2026-09-05: returned, as Ben missed it
        Critique 1 by the teacher, 2026-09-03, followed in draft 2
          > Which sea?
          Reply, 2026-09-04
            > The Baltic.
        Critique 2 by Ben, 2026-09-08
          > Sorry
          > \u{fffd}[2J

      Draft 2, 2026-09-04, a revision
        | The Baltic
        |
        | goes out.
      """
    expect_failure("show 3", 1, "there's no poem 3")
  })
}

test "what's owed includes the teacher's critique, through the deadline" with scenarios {
  with_class(4, () => {
    critique(2, "Ana", 1)
    _ = output_of("away Cy --on {day(5)} --until {day(8)}")
    take_turn(1, "Ben --pick 2", 2, 5)
    expect output_of("owed --on {day(5)}") == """
      2026-09-05 Ben: draft 1 of poem 1 ("A" by Ana)
      2026-09-05 Dee: draft 1 of poem 1 ("A" by Ana)
      2026-09-05 the teacher: draft 1 of poem 1 ("A" by Ana)
      """
    expect output_of("owed --on {day(6)}") == "Nothing is owed."
    expect output_of("owed") == "Nothing is owed."
  })
}

test "what's owed marks those who are away on the deadline, and has the soonest first"
    with scenarios {
  with_class(4, () => {
    critique(2, "Ana", 1)
    take_turn(1, "--pick 2", 2, 5)
    _ = output_of("away Cy --on {day(4)} --until {day(8)}")
    expect output_of("owed --on {day(4)}") == """
      2026-09-05 Ben: draft 1 of poem 1 ("A" by Ana)
      2026-09-05 Cy (away): draft 1 of poem 1 ("A" by Ana)
      """

    critique(4, "Ben", 1)
    critique(2, "Dee", 1)
    take_turn(4, "teacher Ana", 1, 5)
    take_turn(2, "Dee Cy Ana", 2, 4)
    critique(1, "Ben", 3)
    _ = output_of("away Ana --on {day(3)}")
    expect output_of("owed --on {day(3)}") == """
      2026-09-04 Dee: draft 1 of poem 2 ("B" by Ben)
      2026-09-04 Cy (away): draft 1 of poem 2 ("B" by Ben)
      2026-09-04 Ana: draft 1 of poem 2 ("B" by Ben)
      2026-09-05 Cy (away): draft 1 of poem 1 ("A" by Ana)
      2026-09-05 the teacher: draft 1 of poem 4 ("D" by Dee)
      2026-09-05 Ana: draft 1 of poem 4 ("D" by Dee)
      """
  })
}
