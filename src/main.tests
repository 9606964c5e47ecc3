// What the tests in command_tests/ share. They run the real main on a simulated machine.
import json
import server/scenarios {
  CommandResult, check_all_or_nothing, check_concurrent, move_clock, read_file, run_command,
  write_file,
}
import ./helpers { day }

// It's noon on 30 September 2026, and these students have been enrolled in a new book.
pub fn with_new_book(rules: Str, names: Str, scene: fn()) {
  scenarios.run(main, autostart: false, () => {
    move_clock(day(30).start_of_day() + 12h - Clock.now())
    _ = output_of("init {rules}")
    _ = output_of("enroll {names}")
    scene()
  })
}

pub table Poet | title: Str | author: Str | text: Str {
  ana          | "A"        | "Ana"       | "The sea\n\tgoes out.\n"
  ben          | "B"        | "Ben"       | "Late again.\n"
  cy           | "C"        | "Cy"        | "It rains."
  dee          | "D"        | "Dee"       | "It snows."
}

// Rules under which a turn costs 1, and a portfolio needs one poem and one turn.
pub const small_portfolio = "--turn-price 1 --poems 1 --turns 1"

// A new book with the first `size` poets, who handed in poems 1 to `size` on the 1st.
pub fn with_class(size: Int, rules: Str = "--turn-price 1", scene: fn()) {
  poets = Poet.all[..size]
  with_new_book(rules, poets.map(poet => poet.author).join(" "), () => {
    for poet in poets {
      write_file("poem.txt", poet.text)
      _ = output_of("poem {poet.author} {poet.title} poem.txt --on {day(1)}")
    }

    scene()
  })
}

pub fn output_of(arguments: Str, input: Str = "") -> Text {
  result = run_command(arguments, input: input)
  expect result.stderr == "" and result.exit_code == 0
  result.stdout.trim_suffix("\n")
}

// The command fails with this code and message, and leaves the book as it was.
pub fn expect_failure(arguments: Str, exit_code: u8, message: Str, input: [u8] = []) {
  before = read_file("workshop.json")
  expect run_command(arguments, input: input)
    == CommandResult { exit_code, stderr: "poetry: {message}\n" }
  expect read_file("workshop.json") == before
}

pub fn saved_book() -> Text { read_file("workshop.json") else panic("there's a book") }

// This and the next few log an entry, which has to be accepted. Days are numbered as for `day`.
pub fn hand_in(author: Str, title: Str, on: Int) {
  _ = output_of("poem {author} {title} - --on {day(on)}", "{title}, by {author}")
}

pub fn critique(poem: Int, by: Str, on: Int, draft: Int = 1) {
  _ = output_of("critique {poem} --draft {draft} --by {by} Hm --on {day(on)}")
}

pub fn revise(poem: Int, on: Int) {
  _ = output_of("revise {poem} - --on {day(on)}", "poem {poem}, as of day {on}")
}

// It answers the poem's first critique.
pub fn reply(poem: Int, on: Int) {
  _ = output_of("reply {poem} --critique 1 Thanks --on {day(on)}")
}

// `reviewers` may have names, `--pick` or both.
pub fn take_turn(poem: Int, reviewers: Str, on: Int, due: Int) {
  _ = output_of(turn_command(poem, reviewers, on, due))
}

pub fn extend(poem: Int, on: Int, due: Int) { _ = output_of(extend_command(poem, on, due)) }

pub fn turn_command(poem: Int, reviewers: Str, on: Int, due: Int) -> Text {
  "turn {poem} {reviewers} --on {day(on)} --due {day(due)}"
}

pub fn extend_command(poem: Int, on: Int, due: Int) -> Text {
  "extend {poem} --on {day(on)} --due {day(due)}"
}

// How each of poem 1's turns stands, in the order that `show` gives them.
pub fn turn_states() -> List<Text> {
  shown = output_of("show 1")
  turns = shown.lines().filter(line => line.starts_with("  Turn of"))
  turns.map(line => Text((line.cut(':').1 else panic("a turn has a state")).trim()))
}

// From the class's standing.
pub data Row { credit: Int, turns: Int, missed: Int }

pub fn row_of(student: Str, on: Int? = none) -> Row {
  report = output_of(if on is some(number) { "standing --on {day(number)}" } else { "standing" })
  line = report.lines().first_where(line => line.starts_with(student)) else panic("it has a row")
  numbers = line.words().list().filter_map(word => word.cut('/').0.to_int())
  Row { credit: numbers[0], turns: numbers[1], missed: numbers[3] }
}

// Each student's next task, from the class's table. Their own standing has to give the same.
pub fn tasks_on(on: Int) -> List<Text> {
  rows = output_of("standing --on {day(on)}").lines().map(line => Text(line))
  column = rows[0].find_bytes("Next") else panic("the table has that heading")
  rows[1..].map(row => {
    task = Text(row[column..])
    expect output_of("standing {row.cut(' ').0} --on {day(on)}").ends_with("\nNext: {task}")
    task
  })
}

// Ben misses the deadline of Ana's turn, and she finishes her poem with the teacher's critique.
fn miss_a_deadline() {
  critique(2, "Ana", 2)
  take_turn(1, "Ben teacher", 2, 5)
  _ = output_of("critique 1 --draft 1 --by teacher 'Which sea?' --on {day(3)}")
  _ = output_of("reply 1 --critique 1 'The Baltic.' --on {day(4)}")
  _ = output_of("revise 1 - --on {day(4)}", "The Baltic\n\ngoes out.")
}

test "the class's standing, on a deadline and after it" with scenarios {
  with_class(2, small_portfolio, () => {
    miss_a_deadline()
    expect output_of("standing --on {day(5)}") == """
      Student  Credit  Turns  Poems  Missed  Next
      Ana           0    1/1    1/1       0  Nothing. The portfolio is finished.
      Ben           0    0/1    0/1       0  Critique draft 1 of poem 1 ("A" by Ana) by 2026-09-05.
      """
    expect output_of("standing") == """
      Student  Credit  Turns  Poems  Missed  Next
      Ana           1    1/1    1/1       0  Nothing. The portfolio is finished.
      Ben           0    0/1    0/1       1  Reply to critique 1 of poem 2 ("B" by Ben).
      """
  })
}

test "one student's standing" with scenarios {
  with_class(2, small_portfolio, () => {
    miss_a_deadline()
    expect output_of("standing ana") == """
      Ana: portfolio finished
      Credit: 1 earned, 1 to spend (a turn costs 1 credit)
      Turns: 1 of 1 taken, 1 returned
      Deadlines missed: 0
      Poems: 1 of 1 finished
        1. "A": finished (revisions 1/1, replies 1/1)
      Next: Nothing. The portfolio is finished.
      """
    expect_failure("standing Zed", 1, "nobody named Zed is enrolled")
  })
}

test "a poem's history has each critique under the draft that it addressed" with scenarios {
  with_class(2, small_portfolio, () => {
    miss_a_deadline()
    _ = output_of("critique 1 --draft 1 --by Ben 'Sorry\n\u{1b}[2J' --on {day(8)}")
    expect output_of("show 1") == """
      "A" by Ana: finished (revisions 1/1, replies 1/1)

      Draft 1, 2026-09-01
        | The sea
        |     goes out.
        Turn of 2026-09-02, due 2026-09-05: returned, as Ben missed it
        Critique 1 by the teacher, 2026-09-03, followed in draft 2
          > Which sea?
          Reply, 2026-09-04
            > The Baltic.
        Critique 2 by Ben, 2026-09-08
          > Sorry
          > \u{fffd}[2J

      Draft 2, 2026-09-04, a revision
        | The Baltic
        |
        | goes out.
      """
    expect_failure("show 3", 1, "there's no poem 3")
  })
}

// Adds an entry to the end of the file, as a teacher might in an editor.
fn paste(entry: Str) {
  (head, some(tail)) = saved_book().cut_last(']') else panic("a book has a list of entries")
  write_file("workshop.json", "{head},{entry}]{tail}")
}

// Leaves the file with just the fields that earlier versions saved.
fn resave_as_older() {
  saved = json.parse(saved_book())
  rules = saved.at("first_rules").json()
  write_file("workshop.json", "\{\"first_rules\":{rules},\"entries\":{saved.at("entries").json()}}")
}

table Pasted | entry: Str | reason: Str {
  turn       | `{"kind":"turn","poem":1,"reviewers":["Ben"],"on":"2026-09-03","due":"2026-09-10"}` | "that draft is already in workshop, until 2026-09-10"
  poem       | `{"kind":"poem","author":"Ana","title":"A","draft":{"text":"The sea\n\tgoes out.\n","on":"2026-09-01"}}` | "that text is already a draft of poem 1"
}

test "a pasted copy of a turn or a poem is only excused in an older book" with scenarios {
  pasted = each(Pasted.all)
  with_class(3, () => {
    critique(2, "Ana", 1)
    critique(3, "Ana", 1)
    take_turn(1, "Ben", 2, 10)
    critique(1, "Ben", 5)
    paste(pasted.entry)
    expect_failure("standing", 2, "the book can't be read: entry 11: {pasted.reason}")

    resave_as_older()
    _ = output_of("standing")

    // The older entries stay excused once the book is added to, and no others are.
    _ = output_of("enroll Dee")
    _ = output_of("standing")
    paste(pasted.entry)
    expect_failure("standing", 2, "the book can't be read: entry 13: {pasted.reason}")
  })
}

test "a pasted entry from the future locks nobody out, in a new book or an older one"
    with scenarios {
  pasted = each(
    `{"kind":"draft","poem":1,"draft":{"text":"ebb","on":"2026-10-02"}}`,
    `{"kind":"turn","poem":1,"reviewers":["Ben"],"on":"2026-09-03","due":"2026-09-10","logged":"2026-10-02"}`,
  )
  with_class(3, () => {
    critique(2, "Ana", 1)
    paste(`{"kind":"poem","author":"Cy","title":"Fog","draft":{"text":"fog","on":"2026-10-01"}}`)
    _ = output_of("standing")
    paste(pasted)
    report = output_of("standing")
    resave_as_older()
    expect output_of("standing") == report
  })
}

test "a poem whose date was changed to next year can be taken back" with scenarios {
  with_class(4, () => {
    parts = saved_book().split_text("2026-09-01").map(part => Text(part))
    write_file("workshop.json", parts[..4].join("2026-09-01") + "2027-09-01" + parts[4])
    expect output_of("show 4").contains("Draft 1, 2027-09-01")
    _ = output_of("standing")
    expect output_of("undo") == `Took back the poem "D" by Dee.`
    expect_failure("show 4", 1, "there's no poem 4")
    expect_failure("poem Dee D - --on 2027-09-01", 2, "2027-09-01 hasn't come yet", "by Dee")
  })
}

// The task of critiquing the first draft of one of the four poets.
fn offer_of(poem: Int) -> Text {
  poet = Poet.all[poem - 1]
  "Critique draft 1 of poem {poem} (\"{poet.title}\" by {poet.author}) for credit."
}

test "drafts are dealt out among the students who are here" with scenarios {
  with_class(4, () => {
    at_first = output_of("standing --on {day(1)}")
    expect tasks_on(1) == [2, 1, 4, 3].map(poem => offer_of(poem))
    _ = output_of("away Ben --on {day(1)}")
    expect tasks_on(1) == [
      offer_of(3),
      `(away) Critique draft 1 of poem 1 ("A" by Ana) for credit.`,
      offer_of(1),
      offer_of(1),
    ]

    expect output_of("standing --on {day(2)}") == at_first
  })
}

test "what's owed includes the teacher's critique, through the deadline" with scenarios {
  with_class(4, () => {
    critique(2, "Ana", 1)
    _ = output_of("away Cy --on {day(5)} --until {day(8)}")
    take_turn(1, "Ben --pick 2", 2, 5)
    expect output_of("owed --on {day(5)}") == """
      2026-09-05 Ben: draft 1 of poem 1 ("A" by Ana)
      2026-09-05 Dee: draft 1 of poem 1 ("A" by Ana)
      2026-09-05 the teacher: draft 1 of poem 1 ("A" by Ana)
      """
    expect output_of("owed --on {day(6)}") == "Nothing is owed."
    expect output_of("owed") == "Nothing is owed."
  })
}

test "what's owed marks those who are away on the deadline, and has the soonest first"
    with scenarios {
  with_class(4, () => {
    critique(2, "Ana", 1)
    take_turn(1, "--pick 2", 2, 5)
    _ = output_of("away Cy --on {day(4)} --until {day(8)}")
    expect output_of("owed --on {day(4)}") == """
      2026-09-05 Ben: draft 1 of poem 1 ("A" by Ana)
      2026-09-05 Cy (away): draft 1 of poem 1 ("A" by Ana)
      """

    critique(4, "Ben", 1)
    critique(2, "Dee", 1)
    take_turn(4, "teacher Ana", 1, 5)
    take_turn(2, "Dee Cy Ana", 2, 4)
    critique(1, "Ben", 3)
    _ = output_of("away Ana --on {day(3)}")
    expect output_of("owed --on {day(3)}") == """
      2026-09-04 Dee: draft 1 of poem 2 ("B" by Ben)
      2026-09-04 Cy (away): draft 1 of poem 2 ("B" by Ben)
      2026-09-04 Ana: draft 1 of poem 2 ("B" by Ben)
      2026-09-05 Cy (away): draft 1 of poem 1 ("A" by Ana)
      2026-09-05 the teacher: draft 1 of poem 4 ("D" by Dee)
      2026-09-05 Ana: draft 1 of poem 4 ("D" by Dee)
      """
  })
}

test "a student who finished on turns in advance is told to critique whenever she can"
    with scenarios {
  with_new_book("", "Ana Ben", () => {
    for title in ["A", "B", "C"] { hand_in("Ana", title, 1) }
    for poem in [1, 2] { take_turn(poem, "Ben", 1, 5) }
    hand_in("Ben", "D", 2)
    for poem in 1..=3 {
      critique(poem, "Ben", 3)
      reply(poem, 4)
      revise(poem, 4)
    }

    expect output_of("standing Ana")
      .starts_with("Ana: portfolio finished\nCredit: 0 earned, 4 owed")
    expect tasks_on(30)[0] == `Critique draft 1 of poem 4 ("D" by Ben) for credit.`
    critique(4, "Ana", 5)
    expect row_of("Ana").credit == -3
    expect tasks_on(30)[0] == "Nothing. The portfolio is finished."
    revise(4, 6)
    expect tasks_on(30)[0] == `Critique draft 2 of poem 4 ("D" by Ben) for credit.`
  })
}

test "a draft that pays off a turn is dealt out like any other" with scenarios {
  with_new_book("--turn-price 1 --poems 1 --turns 1", "Ana Ben Cy", () => {
    hand_in("Ana", "A", 1)
    take_turn(1, "teacher", 1, 5)
    critique(1, "teacher", 2)
    reply(1, 2)
    revise(1, 2)
    hand_in("Ben", "B", 2)
    hand_in("Cy", "C", 2)
    revised = `Critique draft 2 of poem 1 ("A" by Ana) for credit.`
    expect tasks_on(30) == [offer_of(2), revised, revised]

    critique(2, "Ana", 3)
    expect row_of("Ana").credit == 0
    expect tasks_on(30)[0] == "Nothing. The portfolio is finished."
  })
}

// As the last version saved it.
const book_with_doubled_names = """
  \{"first_rules":\{"turn_price":2,"pair_limit":3,
  "portfolio":\{"poems":3,"revisions":1,"replies":1,"turns":2}},"older_entries":0,"entries":[
  \{"kind":"student","name":"Aydın"},\{"kind":"student","name":"AYDIN"},
  \{"kind":"student","name":"the teacher"},\{"kind":"student","name":"\u{200b}"},
  \{"kind":"poem","author":"Aydın","title":"A","draft":\{"text":"a","on":"2026-09-01"}},
  \{"kind":"critique","draft":\{"poem":1,"number":1},"by":"AYDIN",
  "comment":\{"text":"Hm","on":"2026-09-02"}}]}
  """

test "a book with names that would now be refused keeps its students and their credit"
    with scenarios {
  with_new_book("", "Ana", () => {
    write_file("workshop.json", book_with_doubled_names)
    at_first = """
      Student      Credit  Turns  Poems  Missed  Next
      Aydın             0    0/2    0/3       0  Reply to critique 1 of poem 1 ("A" by Aydın).
      AYDIN             1    0/2    0/3       0  Write a new poem.
      the teacher       0    0/2    0/3       0  Write a new poem.
      \u{200b}                  0    0/2    0/3       0  Write a new poem.
      """
    expect output_of("standing") == at_first
    expect output_of("standing AYDIN").contains("Credit: 1 earned")
    expect output_of("standing Aydın").contains("Credit: 0 earned")

    critique(1, "'the teacher'", 3)
    expect row_of("the teacher").credit == 1
    _ = output_of("undo")
    expect output_of("standing") == at_first
    expect_failure("enroll aydİn", 1, "the name aydİn is taken")
  })
}

table Sharing | arguments: Str {
  enroll      | "enroll Cy Dee"
  critique    | "critique 1 --draft 1 --by Ben Nice --on {day(2)}"
  undo        | "undo"
  standing    | "standing"
}

test "two commands at once act as if one ran after the other" with scenarios {
  set_time_limit(120s)
  first = each(Sharing.all)
  second = each(Sharing.all)
  with_class(2, small_portfolio, () => check_concurrent(first.arguments, second.arguments))
}

test "after a kill, a power loss or a failing disk, an entry is all there or not at all"
    with scenarios {
  command = each(
    "enroll Cy Dee",
    "revise 1 new.txt --on {day(2)}",
    "init --book other.json",
    "away Ana Ben --on {day(2)}",
  )
  with_class(2, small_portfolio, () => {
    write_file("new.txt", "Ebb.")
    check_all_or_nothing(command)
  })
}
