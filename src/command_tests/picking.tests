// Having a turn's reviewers picked.
import json
import server/scenarios { check_concurrent, run_command }
import ../helpers { day }
import ../main {
  Row, critique, expect_failure, output_of, row_of, saved_book, take_turn, tasks_on, turn_command,
  turn_states, with_class,
}

// Takes a turn, and returns the reviewers that its confirmation lists.
fn reviewers_of(poem: Int, reviewers: Str, on: Int, due: Int) -> Text {
  said = output_of(turn_command(poem, reviewers, on, due))
  (said.cut_text(" from ").1 else panic("it lists them")).trim_suffix(".")
}

test "those who would earn a credit are picked first, and the usual price applies" with scenarios {
  with_class(4, () => {
    critique(2, "Ana", 1)
    critique(1, "Ben", 1)
    expect reviewers_of(1, "--pick 3", 2, 5) == "Cy, Dee, Ben"

    dates = "--on {day(2)} --due {day(5)}"
    expect_failure(
      "turn 3 --pick 1 {dates}",
      1,
      "the author is 1 short of the critiques that buy a turn",
    )
    before = saved_book()
    for wrong in ["--pick 0", "Cy --pick 0", "--pick -1", ""] {
      expect run_command("turn 2 {wrong} {dates}").exit_code == 2
    }

    expect saved_book() == before
  })
}

test "whoever owes the fewest critiques is picked next, and then whoever had the fewest turns"
    with scenarios {
  (first_reviewers, answered_by) = each(("Cy", ""), ("Cy", "Cy"), ("Cy Dee", "Dee"))
  with_class(4, () => {
    critique(2, "Ana", 1)
    critique(3, "Ben", 1)
    take_turn(1, first_reviewers, 2, 5)
    if answered_by != "" { critique(1, answered_by, 2) }
    expect reviewers_of(2, "--pick 1", 3, 6) == "Dee"
  })
}

test "nobody is picked who is away on any of the turn's days, and the teacher fills in"
    with scenarios {
  (arguments, due, expected) = each(
    ("Ben --pick 2", 5, "Ben, Dee, the teacher"),
    ("Ben --pick 2", 4, "Ben, Cy, Dee"),
    ("Ben --pick 2", 9, "Ben, Dee, the teacher"),
    ("teacher --pick 3", 5, "the teacher, Ben, Dee"),
    ("Cy --pick 9223372036854775807", 5, "Cy, Ben, Dee, the teacher"),
  )
  with_class(4, () => {
    critique(2, "Ana", 1)
    _ = output_of("away Cy --on {day(5)} --until {day(8)}")
    expect reviewers_of(1, arguments, 2, due) == expected
  })
}

test "with every classmate away, a turn gets the teacher alone" with scenarios {
  with_class(4, () => {
    critique(2, "Ana", 1)
    _ = output_of("away Ben Cy Dee --on {day(2)} --until {day(30)}")
    expect tasks_on(2)[0] == `Take a turn with poem 1 ("A" by Ana).`
    expect reviewers_of(1, "--pick 2", 2, 5) == "the teacher"
    critique(1, "teacher", 3)
    expect turn_states() == ["held with the teacher"]
    expect output_of("critique 3 --draft 1 --by Ben Hm --on {day(3)}")
      .ends_with("Ben earns a credit.")
  })
}

test "an absence that's logged later excuses a picked reviewer, and doesn't replace them"
    with scenarios {
  with_class(4, () => {
    critique(2, "Ana", 1)
    expect reviewers_of(1, "--pick 2", 2, 5) == "Ben, Cy"
    expect json.parse(saved_book()).at("entries").item(9).at("reviewers").json() == `["Ben","Cy"]`
    _ = output_of("away Cy --on {day(4)} --until {day(8)}")
    expect turn_states() == ["returned, as Ben missed it and Cy was away"]
    expect row_of("Ben").missed == 1 and row_of("Cy").missed == 0
    expect row_of("Ana") == Row { credit: 1, turns: 1, missed: 0 }
    _ = output_of("back Cy --on {day(5)}")
    expect row_of("Cy").missed == 1
    _ = output_of("undo")
    expect row_of("Cy").missed == 0
  })
}

test "a turn with picked reviewers is refused like any other" with scenarios {
  with_class(4, () => {
    critique(2, "Ana", 1)
    rest = "--pick 1 --due {day(5)} --on"
    expect_failure("turn 5 {rest} {day(2)}", 1, "there's no poem 5")
    expect_failure("turn 1 Zed {rest} {day(2)}", 1, "nobody named Zed is enrolled")
    expect_failure("turn 1 Ana {rest} {day(2)}", 1, "an author can't review their own poem")
    expect_failure("turn 1 Ben ben {rest} {day(2)}", 1, "a reviewer is named twice")
    expect_failure("turn 1 {rest} {day(0)}", 1, "that can't come before the draft of 2026-09-01")
    expect_failure("turn 1 {rest} {day(6)}", 1, "the deadline can't come before the turn")
    expect_failure("turn 1 {rest} {day(31)}", 2, "2026-10-01 hasn't come yet")
    expect reviewers_of(1, "--pick 1", 2, 5) == "Ben"
    expect_failure(
      "turn 1 {rest} {day(3)}",
      1,
      "that draft is already in workshop, until 2026-09-05",
    )
  })
}

test "reviewers are picked from the book as it is when the turn is saved" with scenarios {
  other = each("away Cy --on {day(2)}", turn_command(2, "--pick 1", 2, 5))
  with_class(4, () => {
    critique(2, "Ana", 1)
    critique(1, "Ben", 1)
    check_concurrent(turn_command(1, "--pick 1", 2, 5), other)
  })
}
