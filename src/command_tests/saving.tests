// The book's file: edited by hand, from an older generation, shared by two runs or cut off.
import json
import server/scenarios { check_all_or_nothing, check_concurrent, write_file }
import ../helpers { day }
import ../main {
  critique, expect_failure, output_of, row_of, saved_book, small_portfolio, take_turn, with_class,
  with_new_book,
}

// Adds an entry to the end of the file, as a teacher might in an editor.
fn paste(entry: Str) {
  (head, some(tail)) = saved_book().cut_last(']') else panic("a book has a list of entries")
  write_file("workshop.json", "{head},{entry}]{tail}")
}

// Leaves the file with just the fields that the first generation saved.
fn resave_as_first_generation() {
  saved = json.parse(saved_book())
  rules = saved.at("first_rules").json()
  write_file("workshop.json", "\{\"first_rules\":{rules},\"entries\":{saved.at("entries").json()}}")
}

table Pasted | entry: Str | reason: Str {
  turn       | `{"kind":"turn","poem":1,"reviewers":["Ben"],"on":"2026-09-03","due":"2026-09-10"}` | "that draft is already in workshop, until 2026-09-10"
  poem       | `{"kind":"poem","author":"Ana","title":"A","draft":{"text":"The sea\n\tgoes out.\n","on":"2026-09-01"}}` | "that text is already a draft of poem 1"
}

// As the second generation saved it.
const book_with_doubled_names = """
  \{"first_rules":\{"turn_price":2,"pair_limit":3,
  "portfolio":\{"poems":3,"revisions":1,"replies":1,"turns":2}},"older_entries":0,"entries":[
  \{"kind":"student","name":"Aydın"},\{"kind":"student","name":"AYDIN"},
  \{"kind":"student","name":"the teacher"},\{"kind":"student","name":"\u{200b}"},
  \{"kind":"poem","author":"Aydın","title":"A","draft":\{"text":"a","on":"2026-09-01"}},
  \{"kind":"critique","draft":\{"poem":1,"number":1},"by":"AYDIN",
  "comment":\{"text":"Hm","on":"2026-09-02"}}]}
  """

table Sharing | arguments: Str {
  enroll      | "enroll Cy Dee"
  critique    | "critique 1 --draft 1 --by Ben Nice --on {day(2)}"
  undo        | "undo"
  standing    | "standing"
}

test "a pasted copy of a turn or a poem is only excused in the first generation" with scenarios {
  pasted = each(Pasted.all)
  with_class(3, () => {
    critique(2, "Ana", 1)
    critique(3, "Ana", 1)
    take_turn(1, "Ben", 2, 10)
    critique(1, "Ben", 5)
    paste(pasted.entry)
    expect_failure("standing", 2, "the book can't be read: entry 11: {pasted.reason}")

    resave_as_first_generation()
    _ = output_of("standing")

    // The older entries stay excused once the book is added to, and no others are.
    _ = output_of("enroll Dee")
    _ = output_of("standing")
    paste(pasted.entry)
    expect_failure("standing", 2, "the book can't be read: entry 13: {pasted.reason}")
  })
}

test "a repeated poem in a first-generation book is kept, and its text is evened out"
    with scenarios {
  with_new_book("", "Ana", () => {
    paste(`{"kind":"poem","author":"Ana","title":"A","draft":{"text":"one","on":"2026-09-01"}}`)
    paste(
      `{"kind":"poem","author":"Ana","title":"B","draft":{"text":"\none \r\n","on":"2026-09-01"}}`
    )
    resave_as_first_generation()
    expect output_of("show 2").ends_with("\nDraft 1, 2026-09-01\n  | one")
    expect_failure("revise 2 -", 1, "that's the same as the poem's latest draft", "one")
  })
}

test "a pasted entry from the future locks nobody out, in a new book or an older one"
    with scenarios {
  pasted = each(
    `{"kind":"draft","poem":1,"draft":{"text":"ebb","on":"2026-10-02"}}`,
    `{"kind":"turn","poem":1,"reviewers":["Ben"],"on":"2026-09-03","due":"2026-09-10","logged":"2026-10-02"}`,
  )
  with_class(3, () => {
    critique(2, "Ana", 1)
    paste(`{"kind":"poem","author":"Cy","title":"Fog","draft":{"text":"fog","on":"2026-10-01"}}`)
    _ = output_of("standing")
    paste(pasted)
    report = output_of("standing")
    resave_as_first_generation()
    expect output_of("standing") == report
  })
}

test "a poem whose date was changed to next year can be taken back" with scenarios {
  with_class(4, () => {
    parts = saved_book().split_text("2026-09-01").map(part => Text(part))
    write_file("workshop.json", parts[..4].join("2026-09-01") + "2027-09-01" + parts[4])
    expect output_of("show 4").contains("Draft 1, 2027-09-01")
    _ = output_of("standing")
    expect output_of("undo") == `Took back the poem "D" by Dee.`
    expect_failure("show 4", 1, "there's no poem 4")
    expect_failure("poem Dee D - --on 2027-09-01", 2, "2027-09-01 hasn't come yet", "by Dee")
  })
}

test "a book with names that would now be refused keeps its students and their credit"
    with scenarios {
  with_new_book("", "Ana", () => {
    write_file("workshop.json", book_with_doubled_names)
    at_first = """
      Student      Credit  Turns  Poems  Missed  Next
      Aydın             0    0/2    0/3       0  Reply to critique 1 of poem 1 ("A" by Aydın).
      AYDIN             1    0/2    0/3       0  Write a new poem.
      the teacher       0    0/2    0/3       0  Write a new poem.
      \u{200b}                  0    0/2    0/3       0  Write a new poem.
      """
    expect output_of("standing") == at_first
    expect output_of("standing AYDIN").contains("Credit: 1 earned")
    expect output_of("standing Aydın").contains("Credit: 0 earned")

    critique(1, "'the teacher'", 3)
    expect row_of("the teacher").credit == 1
    _ = output_of("undo")
    expect output_of("standing") == at_first
    expect_failure("enroll aydİn", 1, "the name aydİn is taken")
  })
}

test "two commands at once act as if one ran after the other" with scenarios {
  set_time_limit(120s)
  first = each(Sharing.all)
  second = each(Sharing.all)
  with_class(2, small_portfolio, () => check_concurrent(first.arguments, second.arguments))
}

test "after a kill, a power loss or a failing disk, an entry is all there or not at all"
    with scenarios {
  command = each(
    "enroll Cy Dee",
    "revise 1 new.txt --on {day(2)}",
    "init --book other.json",
    "away Ana Ben --on {day(2)}",
  )
  with_class(2, small_portfolio, () => {
    write_file("new.txt", "Ebb.")
    check_all_or_nothing(command)
  })
}
