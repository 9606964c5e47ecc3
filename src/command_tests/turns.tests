// Taking a turn: what it costs, its draft, and which critiques answer it.
import server/scenarios { move_clock }
import ../helpers { day }
import ../main {
  Row, critique, expect_failure, hand_in, output_of, revise, row_of, small_portfolio, take_turn,
  turn_command, turn_states, with_class,
}

test "a turn is refused, bought, and then taken in advance" with scenarios {
  with_class(2, small_portfolio, () => {
    ask = turn_command(1, "Ben", 2, 5)
    expect_failure(ask, 1, "the author is 1 short of the critiques that buy a turn")
    critique(2, "Ana", 2)
    expect output_of(ask)
      == `Opened a turn on draft 1 of poem 1 ("A" by Ana), due 2026-09-05 from Ben.`
    critique(1, "Ben", 3)
    expect output_of(turn_command(1, "teacher", 6, 9)).ends_with(
      "the teacher.\nAna has nothing to critique, so takes it in advance and owes 1 credit."
    )
  })
}

test "a returned turn's credit doesn't cover a higher price" with scenarios {
  with_class(2, small_portfolio, () => {
    critique(2, "Ana", 1)
    take_turn(1, "Ben", 2, 5)
    revise(2, 3)
    _ = output_of("rules --turn-price 2")
    expect_failure(
      turn_command(1, "Ben", 6, 9),
      1,
      "the author is 1 short of the critiques that buy a turn",
    )

    critique(2, "Ana", 6, draft: 2)
    take_turn(1, "Ben", 6, 9)
    expect row_of("Ana", 6) == Row { credit: 0, turns: 2, missed: 0 }
  })
}

test "a later turn that was missed doesn't use up the credit for a backdated one" with scenarios {
  with_class(2, small_portfolio, () => {
    hand_in("Ben", "Rain", 1)
    critique(2, "Ana", 1)
    take_turn(1, "Ben", 10, 12)
    expect output_of("standing Ana").contains("1 to spend")
    backdated = turn_command(1, "teacher", 2, 4)
    expect output_of(backdated)
      == `Opened a turn on draft 1 of poem 1 ("A" by Ana), due 2026-09-04 from the teacher.`
    expect output_of("undo") == "Took back a turn on poem 1."

    // A later turn that's still open does.
    _ = output_of("turn 1 Ben --due 9999-12-31 --on {day(13)}")
    expect_failure(backdated, 1, "the author is 1 short of the critiques that buy a turn")
  })
}

test "a backdated turn can spend an open turn's credit only once that one has been returned"
    with scenarios {
  due = each(29, 31, 37)
  with_class(3, () => {
    critique(2, "Ana", 1)
    hand_in("Ana", "Fog", 1)
    take_turn(1, "Ben", 30, 31)
    backdated = turn_command(4, "Ben", 29, due)

    // Today is the turn's first day, and then its last.
    for _ in [30, 31] {
      expect_failure(backdated, 1, "the author is 1 short of the critiques that buy a turn")
      move_clock(24h)
    }

    _ = output_of(backdated)
    expect row_of("Ana").turns == 2
  })
}

test "a turn can have its real date after the poem was revised" with scenarios {
  with_class(3, () => {
    critique(2, "Ana", 1)
    critique(1, "Ben", 3)
    revise(1, 4)
    expect_failure(
      turn_command(1, "Ben", 0, 5),
      1,
      "that can't come before the draft of 2026-09-01",
    )
    expect output_of(turn_command(1, "Ben", 2, 5)).starts_with("Opened a turn on draft 1 of poem 1")
    expect turn_states() == ["held with Ben"]
    expect row_of("Ana") == Row { credit: 0, turns: 1, missed: 0 }
    expect output_of("show 1").contains("Draft 2, 2026-09-04, a revision")
  })
}

test "a turn that's logged after its critique is held, and reports go by their date"
    with scenarios {
  with_class(2, small_portfolio, () => {
    critique(2, "Ana", 2)
    take_turn(1, "teacher", 10, 12)
    critique(1, "Ben", 4)
    take_turn(1, "Ben", 2, 5)
    expect output_of("standing Ben").contains("Deadlines missed: 0")
    expect output_of("standing Ana").contains("Turns: 2 of 1 taken, 1 returned")
    expect output_of("standing Ana --on {day(12)}").contains("Turns: 2 of 1 taken, 0 returned")
    expect output_of("show 1 --on {day(12)}").lines().filter(line => line.contains("Turn of")) == [
      "  Turn of 2026-09-10, due 2026-09-12: waiting for the teacher",
      "  Turn of 2026-09-02, due 2026-09-05: held with Ben",
    ]

    expect_failure(
      turn_command(1, "Ben", 3, 6),
      1,
      "that draft is already in workshop, until 2026-09-05",
    )
  })
}

test "a critique from a turn's first day is on time, though it was logged first" with scenarios {
  with_class(3, () => {
    critique(2, "Ana", 1)
    critique(1, "Ben", 2)
    take_turn(1, "Ben", 2, 2)
    expect turn_states() == ["held with Ben"]
    expect row_of("Ben").missed == 0
    expect row_of("Ana") == Row { credit: 0, turns: 1, missed: 0 }
  })
}

test "a critique that answered one turn doesn't answer the next" with scenarios {
  with_class(3, () => {
    critique(2, "Ana", 1)
    critique(3, "Ana", 1)
    take_turn(1, "Ben", 2, 5)
    critique(1, "Ben", 3)
    take_turn(1, "Ben", 3, 4)
    expect turn_states() == ["held with Ben", "returned, as Ben missed it"]
    expect row_of("Ben").missed == 1
    expect row_of("Ana") == Row { credit: 1, turns: 2, missed: 0 }

    // It does once an earlier critique turns out to have been the first turn's answer.
    critique(1, "Ben", 2)
    expect turn_states() == ["held with Ben", "held with Ben"]
    expect row_of("Ben").missed == 0
    expect row_of("Ana") == Row { credit: 0, turns: 2, missed: 0 }
  })
}

test "a turn can't be backdated so as to share an answer with another" with scenarios {
  with_class(3, () => {
    critique(2, "Ana", 1)
    critique(3, "Ana", 1)
    critique(1, "Ben", 3)
    take_turn(1, "Ben", 3, 4)
    expect turn_states() == ["held with Ben"]
    expect_failure(
      turn_command(1, "Ben", 2, 5),
      1,
      "that draft is already in workshop, until 2026-09-04",
    )
    expect row_of("Ana") == Row { credit: 1, turns: 1, missed: 0 }
  })
}
