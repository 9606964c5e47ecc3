// Extending a turn: what that changes, when it's refused, and what it costs.
import server/scenarios { check_concurrent, run_command }
import ../helpers { day }
import ../main {
  Row, critique, expect_failure, extend, extend_command, hand_in, output_of, revise, row_of,
  saved_book, take_turn, tasks_on, turn_command, turn_states, with_class, with_new_book,
}

// Ana's one credit bought a turn on poem 1, from the 2nd through the 5th. Ben answered on the 3rd,
// and Cy hasn't.
fn with_turn_awaiting_cy(scene: fn()) {
  with_class(4, () => {
    critique(2, "Ana", 1)
    take_turn(1, "Ben Cy", 2, 5)
    critique(1, "Ben", 3)
    scene()
  })
}

// Ana took a turn in advance, from the 2nd through the 5th. Ben is its reviewer, and handed in a
// poem on the 3rd.
fn with_turn_in_advance(scene: fn()) {
  with_new_book("", "Ana Ben", () => {
    hand_in("Ana", "A", 1)
    take_turn(1, "Ben", 2, 5)
    hand_in("Ben", "B", 3)
    scene()
  })
}

test "an extended turn stays on its draft, and is held if the new deadline is met" with scenarios {
  with_turn_awaiting_cy(() => {
    revise(1, 4)
    expect output_of(extend_command(1, 4, 9))
      == `Extended the turn on draft 1 of poem 1 ("A" by Ana) to 2026-09-09.`
    expect output_of("owed --on {day(7)}") == `2026-09-09 Cy: draft 1 of poem 1 ("A" by Ana)`
    heading = "Turn of 2026-09-02, due 2026-09-09 (extended from 2026-09-05)"
    expect output_of("show 1 --on {day(7)}").contains("\n  {heading}: waiting for Cy\n")

    critique(1, "Cy", 9)
    expect output_of("show 1").contains("\n  {heading}: held with Ben, Cy\n")
    expect row_of("Ana") == Row { credit: 0, turns: 1, missed: 0 }
    expect row_of("Cy").missed == 0
  })
}

test "a returned turn is open again once it's extended, until that's missed or undone"
    with scenarios {
  with_turn_awaiting_cy(() => {
    at_first = output_of("standing --on {day(7)}")
    expect row_of("Ana", 7).credit == 1 and row_of("Cy", 7).missed == 1

    extend(1, 7, 9)
    expect row_of("Ana", 7) == Row { credit: 0, turns: 1, missed: 0 }
    expect row_of("Cy", 7).missed == 0
    expect tasks_on(7)[2] == `Critique draft 1 of poem 1 ("A" by Ana) by 2026-09-09.`
    expect row_of("Ana", 10).credit == 1 and row_of("Cy", 10).missed == 1

    expect output_of("undo") == "Took back an extension of a turn on poem 1."
    expect output_of("standing --on {day(7)}") == at_first
  })
}

test "an extension makes a late critique on time" with scenarios {
  with_turn_awaiting_cy(() => {
    critique(1, "Cy", 7)
    expect row_of("Cy") == Row { credit: 1, turns: 0, missed: 1 }
    extend(1, 8, 8)
    expect turn_states() == ["held with Ben, Cy"]
    expect row_of("Ana").credit == 0
    expect row_of("Cy") == Row { credit: 1, turns: 0, missed: 0 }
  })
}

test "being away on the old deadline is no excuse for the new one" with scenarios {
  with_turn_awaiting_cy(() => {
    _ = output_of("away Cy --on {day(5)}")
    extend(1, 6, 9)
    expect row_of("Cy").missed == 1
  })
}

test "a turn can be extended to a day when a reviewer is away, who is then excused" with scenarios {
  with_turn_awaiting_cy(() => {
    _ = output_of("away Cy --on {day(6)} --until {day(12)}")
    extend(1, 6, 9)
    expect output_of("owed --on {day(7)}") == `2026-09-09 Cy (away): draft 1 of poem 1 ("A" by Ana)`
    expect row_of("Cy").missed == 0
    expect turn_states() == ["returned, as Cy was away"]
  })
}

test "a turn that's extended twice shows its first deadline, and each can be undone"
    with scenarios {
  with_turn_awaiting_cy(() => {
    extend(1, 4, 9)
    extend(1, 8, 12)
    expect output_of("show 1").contains("due 2026-09-12 (extended from 2026-09-05)")
    _ = output_of("undo")
    expect output_of("show 1").contains("due 2026-09-09 (extended from 2026-09-05)")
    _ = output_of("undo")
    expect not output_of("show 1").contains("extended")
  })
}

test "an extension that's refused says why, and saves nothing" with scenarios {
  with_turn_awaiting_cy(() => {
    no_turn = "that poem has no turn that opened on or before"
    expect_failure(extend_command(2, 4, 9), 1, "{no_turn} 2026-09-04")
    expect_failure(extend_command(9, 4, 9), 1, "there's no poem 9")
    expect_failure(extend_command(1, 1, 9), 1, "{no_turn} 2026-09-01")
    expect_failure(extend_command(1, 4, 5), 1, "the new deadline has to come after 2026-09-05")
    expect_failure(extend_command(1, 8, 7), 1, "the new deadline can't come before the extension")
    expect_failure(extend_command(1, 31, 39), 2, "2026-10-01 hasn't come yet")
    before = saved_book()
    expect run_command("extend 1").exit_code == 2 and saved_book() == before

    critique(1, "Cy", 4)
    expect_failure(extend_command(1, 4, 9), 1, "that turn has already been held")
  })
}

test "an extension can't overlap the next turn, or use the credit that bought it" with scenarios {
  (poem, on, reason) = each(
    (1, 5, "that draft is already in workshop, until 2026-10-05"),
    (5, 5, "the author is 1 short of the critiques that buy a turn"),
    (5, 30, "the author is 1 short of the critiques that buy a turn"),
  )
  with_turn_awaiting_cy(() => {
    hand_in("Ana", "E", 1)
    take_turn(poem, "Dee", 7, 35)
    expect_failure(extend_command(1, on, 32), 1, reason)
  })
}

test "an extended turn keeps its price" with scenarios {
  with_turn_awaiting_cy(() => {
    _ = output_of("rules --turn-price 3")
    extend(1, 7, 9)
    expect row_of("Ana", 7).credit == 0 and row_of("Ana", 10).credit == 1
  })
}

test "a backdated extension goes by what has been spent when it's logged" with scenarios {
  with_turn_awaiting_cy(() => {
    // The credit came back, and bought a turn that's dated before the first.
    hand_in("Ana", "E", 1)
    take_turn(5, "Dee", 1, 1)
    critique(5, "Dee", 1)
    expect_failure(
      extend_command(1, 4, 30),
      1,
      "the author is 1 short of the critiques that buy a turn",
    )

    // This one has been missed too, so it costs nothing.
    extend(1, 4, 29)
    expect row_of("Ana") == Row { credit: 0, turns: 2, missed: 0 }
  })
}

test "a turn that was paid for still isn't extended once its credit is spent again" with scenarios {
  with_class(4, () => {
    critique(2, "Ana", 1)
    take_turn(1, "Ben", 2, 5)
    hand_in("Ana", "E", 6)
    take_turn(5, "Cy", 6, 10)
    expect_failure(
      extend_command(1, 7, 9),
      1,
      "the author is 1 short of the critiques that buy a turn",
    )
  })
}

test "a returned turn that was in advance can be extended, and is owed for again" with scenarios {
  with_turn_in_advance(() => {
    extend(1, 6, 9)
    expect row_of("Ana", 6) == Row { credit: -2, turns: 1, missed: 0 }
    expect row_of("Ben", 6).missed == 0
    expect row_of("Ana", 10).credit == 0 and row_of("Ben", 10).missed == 1
  })
}

test "a turn that was in advance for part of its price can be extended too" with scenarios {
  with_class(2, "--turn-price 2 --poems 1 --turns 1", () => {
    critique(2, "Ana", 1)
    expect output_of(turn_command(1, "Ben", 2, 5))
      .ends_with("\nAna has nothing to critique, so takes it in advance and owes 1 credit.")
    revise(2, 3)
    expect row_of("Ana", 6).credit == 1
    extend(1, 6, 9)
    expect row_of("Ana", 6).credit == -1 and row_of("Ana", 10).credit == 1
  })
}

test "a backdated extension can hold a turn that was in advance" with scenarios {
  with_turn_in_advance(() => {
    critique(1, "Ben", 7)
    extend(1, 4, 9)
    expect turn_states() == ["held with Ben"]
    expect row_of("Ana").credit == -2 and row_of("Ben").missed == 0
  })
}

test "an extension and another command at once act as if one ran after the other" with scenarios {
  other = each(extend_command(1, 7, 12), turn_command(1, "Dee", 8, 12))
  with_turn_awaiting_cy(() => check_concurrent(extend_command(1, 7, 9), other))
}
