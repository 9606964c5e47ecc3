// Logging students as away, and as back.
import server/scenarios { run_command }
import ../helpers { day }
import ../main {
  critique, expect_failure, hand_in, output_of, reply, row_of, take_turn, tasks_on, turn_states,
  with_class,
}

test "each absence and return is one entry, which can be backdated and undone" with scenarios {
  with_class(4, () => {
    expect output_of("away ana") == "Logged Ana as away on 2026-09-30."
    expect output_of("away Ben Cy --on {day(2)} --until {day(8)}") == """
      Logged Ben as away from 2026-09-02 through 2026-09-08.
      Logged Cy as away from 2026-09-02 through 2026-09-08.
      """
    expect output_of("back Ben Cy --on {day(5)}")
      == "Logged Ben as back on 2026-09-05.\nLogged Cy as back on 2026-09-05."
    expect output_of("undo") == "Took back the return of Cy."
    expect_failure("back Cy Ben --on {day(8)}", 1, "Ben isn't away on 2026-09-08")
    expect output_of("undo") == "Took back the return of Ben."
    expect output_of("undo") == "Took back an absence of Cy."
    expect_failure("back Ben Cy --on {day(8)}", 1, "Cy isn't away on 2026-09-08")
    expect output_of("back Ana") == "Logged Ana as back on 2026-09-30."
  })
}

test "an absence or a return that's refused saves nothing" with scenarios {
  with_class(4, () => {
    expect_failure("away Ben Zed", 1, "nobody named Zed is enrolled")
    expect_failure("away teacher", 1, "the teacher can't be away")
    expect_failure("back Teacher", 1, "the teacher can't be away")
    expect_failure("back Ben", 1, "Ben isn't away on 2026-09-30")
    expect_failure(
      "away Ben --on {day(3)} --until {day(2)}",
      1,
      "an absence can't end before it begins",
    )
    expect_failure("away Ben --on {day(31)}", 2, "2026-10-01 hasn't come yet")
    expect run_command("away").exit_code == 2 and run_command("back").exit_code == 2

    _ = output_of("away Ben --until 2027-03-01")
    expect_failure("back Ben --on {day(31)}", 2, "2026-10-01 hasn't come yet")
    expect_failure("back Ben ben", 1, "Ben isn't away on 2026-09-30")
  })
}

test "both standings mark a student who is away on the report's day" with scenarios {
  with_class(4, () => {
    _ = output_of("away Ben --on {day(2)} --until {day(3)}")
    for on in 1..=4 {
      expect tasks_on(on).map(task => task.starts_with("(away) Critique"))
        == [false, on is 2 | 3, false, false]
    }
  })
}

test "a student who is away can still be named, and do everything" with scenarios {
  with_class(4, () => {
    _ = output_of("away Ana Cy --on {day(1)} --until {day(30)}")
    critique(2, "Ana", 1)
    take_turn(1, "Cy", 2, 5)
    expect turn_states() == ["returned, as Cy was away"]
    critique(1, "Cy", 3)
    expect turn_states() == ["held with Cy"] and row_of("Cy").credit == 1
    reply(1, 30)
    expect output_of("revise 1 -", "again").ends_with("It counts as a revision.")
    hand_in("Ana", "E", 30)
  })
}
