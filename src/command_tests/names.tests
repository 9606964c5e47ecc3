// Which names are one student.
import server/scenarios
import ../main { expect_failure, hand_in, output_of, with_new_book }

test "a Turkish name in another case, or a pasted one, is the same student" with scenarios {
  with_new_book("", "Aydın İpek Ana", () => {
    hand_in("Aydın", "A", 1)
    expect output_of("critique 1 --draft 1 --by ipek Hm").ends_with("İpek earns a credit.")
    expect output_of("standing AYDIN").starts_with("Aydın: ")
    expect output_of("standing \u{feff}Ana").starts_with("Ana: ")
    expect_failure("critique 1 --draft 1 --by AYDIN Hm", 1, "an author can't review their own poem")
  })
}

test "nobody enrolls under a name that looks like another, like none or like the teacher's"
    with scenarios {
  (name, reason) = each(
    ("AYDIN", "the name AYDIN is taken"),
    ("A\u{200b}na", "the name A\u{200b}na is taken"),
    ("\u{200b}", "a name can't be blank"),
    ("The Teacher", "the name The Teacher is taken"),
  )
  with_new_book("", "Aydın İpek Ana", () => expect_failure("enroll '{name}'", 1, reason))
}
