// Which draft each student is told to critique for credit.
import server/scenarios
import ../helpers { day }
import ../main {
  Poet, critique, hand_in, output_of, reply, revise, row_of, take_turn, tasks_on, with_class,
  with_new_book,
}

// The task of critiquing the first draft of one of the four poets.
fn offer_of(poem: Int) -> Text {
  poet = Poet.all[poem - 1]
  "Critique draft 1 of poem {poem} (\"{poet.title}\" by {poet.author}) for credit."
}

test "drafts are dealt out among the students who are here" with scenarios {
  with_class(4, () => {
    at_first = output_of("standing --on {day(1)}")
    expect tasks_on(1) == [2, 1, 4, 3].map(poem => offer_of(poem))
    _ = output_of("away Ben --on {day(1)}")
    expect tasks_on(1) == [
      offer_of(3),
      `(away) Critique draft 1 of poem 1 ("A" by Ana) for credit.`,
      offer_of(1),
      offer_of(1),
    ]

    expect output_of("standing --on {day(2)}") == at_first
  })
}

test "a student who finished on turns in advance is told to critique whenever she can"
    with scenarios {
  with_new_book("", "Ana Ben", () => {
    for title in ["A", "B", "C"] { hand_in("Ana", title, 1) }
    for poem in [1, 2] { take_turn(poem, "Ben", 1, 5) }
    hand_in("Ben", "D", 2)
    for poem in 1..=3 {
      critique(poem, "Ben", 3)
      reply(poem, 4)
      revise(poem, 4)
    }

    expect output_of("standing Ana")
      .starts_with("Ana: portfolio finished\nCredit: 0 earned, 4 owed")
    expect tasks_on(30)[0] == `Critique draft 1 of poem 4 ("D" by Ben) for credit.`
    critique(4, "Ana", 5)
    expect row_of("Ana").credit == -3
    expect tasks_on(30)[0] == "Nothing. The portfolio is finished."
    revise(4, 6)
    expect tasks_on(30)[0] == `Critique draft 2 of poem 4 ("D" by Ben) for credit.`
  })
}

test "a draft that pays off a turn is dealt out like any other" with scenarios {
  with_new_book("--turn-price 1 --poems 1 --turns 1", "Ana Ben Cy", () => {
    hand_in("Ana", "A", 1)
    take_turn(1, "teacher", 1, 5)
    critique(1, "teacher", 2)
    reply(1, 2)
    revise(1, 2)
    hand_in("Ben", "B", 2)
    hand_in("Cy", "C", 2)
    revised = `Critique draft 2 of poem 1 ("A" by Ana) for credit.`
    expect tasks_on(30) == [offer_of(2), revised, revised]

    critique(2, "Ana", 3)
    expect row_of("Ana").credit == 0
    expect tasks_on(30)[0] == "Nothing. The portfolio is finished."
  })
}
