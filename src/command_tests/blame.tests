// Who is blamed for a turn that's returned.
import server/scenarios
import ../helpers { day }
import ../main {
  Row, critique, extend, output_of, revise, row_of, take_turn, turn_states, with_class,
}

// Ana's one credit bought a turn on poem 1, from the 2nd through the 5th. Ben answered on the 3rd,
// and she revised. Cy critiqued her new draft on the 5th, and Dee did on the 6th.
fn with_revision_during_turn(scene: fn()) {
  with_class(4, () => {
    critique(2, "Ana", 1)
    take_turn(1, "Ben Cy Dee", 2, 5)
    critique(1, "Ben", 3)
    revise(1, 3)
    critique(1, "Cy", 5, draft: 2)
    critique(1, "Dee", 6, draft: 2)
    scene()
  })
}

test "a returned turn says who missed it, and who was away on its deadline" with scenarios {
  (names, reason) = each(
    ("Ana", "Ben, Cy, Dee missed it"),
    ("Cy", "Ben, Dee missed it and Cy was away"),
    ("Dee Cy", "Ben missed it and Cy, Dee were away"),
    ("Ben Cy Dee", "Ben, Cy, Dee were away"),
  )
  with_class(4, () => {
    critique(2, "Ana", 1)
    take_turn(1, "Ben Cy Dee", 2, 5)

    // Only the deadline itself excuses a reviewer.
    _ = output_of("away Ben --on {day(2)} --until {day(4)}")
    _ = output_of("away Ben --on {day(6)} --until {day(30)}")
    _ = output_of("away {names} --on {day(5)}")
    expect turn_states() == ["returned, as {reason}"]
    for name in ["Ben", "Cy", "Dee"] {
      expect row_of(name).missed == if names.contains(name) { 0 } else { 1 }
    }

    expect row_of("Ana") == Row { credit: 1, turns: 1, missed: 0 }
  })
}

test "a critique of a later draft by the deadline clears its reviewer, but doesn't answer the turn"
    with scenarios {
  with_revision_during_turn(() => {
    expect output_of("owed --on {day(5)}") == """
      2026-09-05 Cy: draft 1 of poem 1 ("A" by Ana)
      2026-09-05 Dee: draft 1 of poem 1 ("A" by Ana)
      """
    expect row_of("Ana").credit == 1
    expect row_of("Cy").missed == 0 and row_of("Dee").missed == 1
    expect turn_states() == ["returned, as Dee missed it and Cy critiqued a later draft"]

    extend(1, 6, 6)
    expect row_of("Dee").missed == 0
    expect turn_states() == ["returned, as Cy, Dee critiqued a later draft"]
  })
}

test "a reviewer who critiqued a later draft and was away is given only as away" with scenarios {
  with_revision_during_turn(() => {
    _ = output_of("away Cy --on {day(5)}")
    expect turn_states() == ["returned, as Dee missed it and Cy was away"]
  })
}

test "a later draft is the last of the reasons for a return, for the teacher too" with scenarios {
  with_class(4, () => {
    critique(2, "Ana", 1)
    take_turn(1, "teacher Cy Dee", 2, 5)
    revise(1, 3)
    critique(1, "teacher", 3, draft: 2)
    _ = output_of("away Cy --on {day(5)}")
    expect turn_states()
      == ["returned, as Dee missed it and Cy was away and the teacher critiqued a later draft"]
  })
}

test "a revision that's logged after a turn leaves its reviewer blamed only if they weren't on time"
    with scenarios {
  (is_turn_first, number, on, missed) = each((true, 2, 4, 0), (true, 2, 2, 1), (false, 1, 4, 1))
  with_class(4, () => {
    critique(2, "Ana", 1)
    if not is_turn_first { revise(1, 2) }
    take_turn(1, "Ben", 3, 5)
    if is_turn_first { revise(1, 2) }
    critique(1, "Ben", on, draft: number)
    expect row_of("Ben").missed == missed
    expect row_of("Ana").credit == 1
  })
}
