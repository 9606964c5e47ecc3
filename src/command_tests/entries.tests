// What the command says of each entry, and of one that it refuses or takes back.
import server/scenarios { read_file, run_command, write_file }
import ../main { expect_failure, output_of, small_portfolio, with_class }

test "each entry is confirmed, with what came of it" with scenarios {
  with_class(2, small_portfolio, () => {
    poem = `poem 1 ("A" by Ana)`
    expect output_of("enroll Cy Dee") == "Enrolled Cy.\nEnrolled Dee."
    expect output_of("revise 1 -", "Ebb.")
      == "Logged draft 2 of {poem}. It isn't a revision, as it follows no new feedback."
    expect output_of("critique 1 --draft 1 --by ben Nice")
      == "Logged critique 1, on draft 1 of {poem}. Ben earns a credit."
    expect output_of("critique 1 --draft 1 --by ben Really")
      == "Logged critique 2, on draft 1 of {poem}. Ben already has credit for this draft."
    _ = output_of("rules --pair-limit 1")
    expect output_of("critique 1 --draft 2 --by ben Short")
      == "Logged critique 3, on draft 2 of {poem}. Ben earns no more credit from this classmate."
    expect output_of("critique 1 --draft 2 --by teacher Hm")
      == "Logged critique 4, on draft 2 of {poem}."
    expect output_of("reply 1 --critique 3 Thanks") == "Logged the reply to critique 3 of {poem}."
    expect output_of("revise 1 -", "Flow.") == "Logged draft 3 of {poem}. It counts as a revision."
    expect output_of("undo") == "Took back a draft of poem 1."
    expect output_of("revise 1 -", "Flow.").starts_with("Logged draft 3")
    expect output_of("poem Cy 'Low Tide' -", "Mud.")
      == `Logged draft 1 of poem 3 ("Low Tide" by Cy).`
  })
}

test "a command that fails says why, and changes nothing" with scenarios {
  with_class(2, small_portfolio, () => {
    write_file("same.txt", "\u{feff}The sea \r\n\tgoes out.\r\n\r\n")
    write_file("new.txt", "Ebb.")
    write_file("latin1.txt", [0xe9])
    expect_failure("enroll Cy ana", 1, "the name ana is taken")
    expect_failure("poem Zed Hi new.txt", 1, "nobody named Zed is enrolled")
    expect_failure(
      "critique 1 --draft 1 --by Ana Bravo",
      1,
      "an author can't review their own poem",
    )
    expect_failure("revise 1 same.txt", 1, "that's the same as the poem's latest draft")
    expect_failure("revise 1 new.txt --on 9999-01-01", 2, "9999-01-01 hasn't come yet")
    expect_failure("revise 1 gone.txt", 2, "\"gone.txt\": no such file or folder")
    expect_failure("revise 1 latin1.txt", 2, "a draft has to be plain UTF-8 text")
    expect_failure("init", 2, "\"workshop.json\": it already exists")
    expect_failure(
      "--book b.json undo",
      2,
      "there's no book at b.json, so start one with `poetry init`",
    )

    write_file("workshop.json", "")
    expect run_command("enroll Cy").stderr.starts_with("poetry: the book can't be read: ")
    expect read_file("workshop.json") == ""
  })
}
