// What the command says of each entry, and of one that it refuses or takes back.
import server/scenarios { read_file, run_command, write_file }
import ../helpers { day }
import ../main {
  critique, expect_failure, output_of, reply, small_portfolio, take_turn, with_class,
  with_empty_folder,
}

test "each entry is confirmed, with what came of it" with scenarios {
  with_class(2, small_portfolio, () => {
    poem = `poem 1 ("A" by Ana)`
    expect output_of("enroll Cy Dee") == "Enrolled Cy.\nEnrolled Dee."
    expect output_of("revise 1 -", "Ebb.")
      == "Logged draft 2 of {poem}. It isn't a revision, as it follows no new feedback."
    expect output_of("critique 1 --draft 1 --by ben Nice")
      == "Logged critique 1, on draft 1 of {poem}. Ben earns a credit."
    expect output_of("critique 1 --draft 1 --by ben Really")
      == "Logged critique 2, on draft 1 of {poem}. Ben already has credit for this draft."
    _ = output_of("rules --pair-limit 1")
    expect output_of("critique 1 --draft 2 --by ben Short")
      == "Logged critique 3, on draft 2 of {poem}. Ben earns no more credit from this classmate."
    expect output_of("critique 1 --draft 2 --by teacher Hm")
      == "Logged critique 4, on draft 2 of {poem}."
    expect output_of("reply 1 --critique 3 Thanks") == "Logged the reply to critique 3 of {poem}."
    expect output_of("revise 1 -", "Flow.") == "Logged draft 3 of {poem}. It counts as a revision."
    expect output_of("undo") == "Took back a draft of poem 1."
    expect output_of("revise 1 -", "Flow.").starts_with("Logged draft 3")
    expect output_of("poem Cy 'Low Tide' -", "Mud.")
      == `Logged draft 1 of poem 3 ("Low Tide" by Cy).`
  })
}

test "a command that fails says why, and changes nothing" with scenarios {
  with_class(2, small_portfolio, () => {
    write_file("same.txt", "\u{feff}The sea \r\n\tgoes out.\r\n\r\n")
    write_file("new.txt", "Ebb.")
    write_file("latin1.txt", [0xe9])
    expect_failure("enroll Cy ana", 1, "the name ana is taken")
    expect_failure("poem Zed Hi new.txt", 1, "nobody named Zed is enrolled")
    expect_failure(
      "critique 1 --draft 1 --by Ana Bravo",
      1,
      "an author can't review their own poem",
    )
    expect_failure("revise 1 same.txt", 1, "that's the same as the poem's latest draft")
    expect_failure("revise 1 new.txt --on 9999-01-01", 2, "9999-01-01 hasn't come yet")
    expect_failure("revise 1 gone.txt", 2, "\"gone.txt\": no such file or folder")
    expect_failure("revise 1 latin1.txt", 2, "a draft has to be plain UTF-8 text")
    expect_failure("init", 2, "\"workshop.json\": it already exists")
    expect_failure(
      "--book b.json undo",
      2,
      "there's no book at b.json, so start one with `poetry init`",
    )

    write_file("workshop.json", "")
    expect run_command("enroll Cy").stderr.starts_with("poetry: the book can't be read: ")
    expect read_file("workshop.json") == ""
  })
}

test "a critique or a reply needs something to answer, and a poem needs a title" with scenarios {
  with_class(2, small_portfolio, () => {
    critique(2, "Ana", 1)
    critique(1, "Ben", 3)
    expect_failure("critique 1 --draft 2 --by Ben Hm", 1, "that poem has no draft 2")
    expect_failure("reply 1 --critique 2 Thanks", 1, "that poem has no critique 2")
    expect_failure(
      "reply 1 --critique 1 Thanks --on {day(2)}",
      1,
      "that can't come before the critique of 2026-09-03",
    )
    expect_failure("poem Ana ' ' -", 1, "a title can't be blank", "Ebb.")
    reply(1, 3)
    expect_failure("reply 1 --critique 1 Again", 1, "that critique already has a reply")
  })
}

test "each entry moves a poem on a stage, and undo takes them all back but the first rules"
    with scenarios {
  with_class(2, small_portfolio, () => {
    report = "standing Ana --on {day(3)}"
    critique(2, "Ana", 1)
    expect output_of(report).starts_with("Ana: portfolio in progress\n")
    expect output_of(report).contains(`1. "A": needs feedback (revisions 0/1, replies 0/1)`)

    take_turn(1, "Ben", 2, 5)
    expect output_of(report).lines().last_items(2) == [
      `  1. "A": in workshop until 2026-09-05 (revisions 0/1, replies 0/1)`,
      "Next: Wait until 2026-09-05 for feedback on poem 1, or ask the teacher for some.",
    ]

    critique(1, "Ben", 3)
    expect output_of(report).contains(`1. "A": needs a reply (revisions 0/1, replies 0/1)`)

    reply(1, 3)
    expect output_of(report).lines().last_items(2) == [
      `  1. "A": needs a revision (revisions 0/1, replies 1/1)`,
      `Next: Revise poem 1 ("A" by Ana).`,
    ]

    expect output_of("undo") == "Took back a reply to critique 1 of poem 1."
    expect output_of("undo") == "Took back a critique of poem 1 by Ben."
    for _ in 3..=7 { _ = output_of("undo") }
    expect output_of("undo") == "Took back the enrollment of Ana."
    expect_failure("undo", 1, "there's nothing to take back")
    expect output_of("rules").starts_with("A turn costs 1 credit.")
  })
}

test "init, enroll and undo ignore --on, even for a day that hasn't come" with scenarios {
  with_empty_folder(() => {
    for command in ["init", "enroll Ana Ben", "undo"] { _ = output_of("{command} --on 9999-01-01") }
    expect output_of("standing") == """
      Student  Credit  Turns  Poems  Missed  Next
      Ana           0    0/2    0/3       0  Write a new poem.
      """
  })
}
