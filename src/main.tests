// What the tests in command_tests/ share. They run the real main on a simulated machine.
import server/scenarios { CommandResult, move_clock, read_file, run_command, write_file }
import ./helpers { day }

// It's noon on 30 September 2026.
pub fn with_empty_folder(scene: fn()) {
  scenarios.run(main, autostart: false, () => {
    move_clock(day(30).start_of_day() + 12h - Clock.now())
    scene()
  })
}

// These students have been enrolled in a new book.
pub fn with_new_book(rules: Str, names: Str, scene: fn()) {
  with_empty_folder(() => {
    _ = output_of("init {rules}")
    _ = output_of("enroll {names}")
    scene()
  })
}

pub table Poet | title: Str | author: Str | text: Str {
  ana          | "A"        | "Ana"       | "The sea\n\tgoes out.\n"
  ben          | "B"        | "Ben"       | "Late again.\n"
  cy           | "C"        | "Cy"        | "It rains."
  dee          | "D"        | "Dee"       | "It snows."
}

// Rules under which a turn costs 1, and a portfolio needs one poem and one turn.
pub const small_portfolio = "--turn-price 1 --poems 1 --turns 1"

// A new book with the first `size` poets, who handed in poems 1 to `size` on the 1st.
pub fn with_class(size: Int, rules: Str = "--turn-price 1", scene: fn()) {
  poets = Poet.all[..size]
  with_new_book(rules, poets.map(poet => poet.author).join(" "), () => {
    for poet in poets {
      write_file("poem.txt", poet.text)
      _ = output_of("poem {poet.author} {poet.title} poem.txt --on {day(1)}")
    }

    scene()
  })
}

pub fn output_of(arguments: Str, input: Str = "") -> Text {
  result = run_command(arguments, input: input)
  expect result.stderr == "" and result.exit_code == 0
  result.stdout.trim_suffix("\n")
}

// The command fails with this code and message, and leaves the book as it was.
pub fn expect_failure(arguments: Str, exit_code: u8, message: Str, input: [u8] = []) {
  before = read_file("workshop.json")
  expect run_command(arguments, input: input)
    == CommandResult { exit_code, stderr: "poetry: {message}\n" }
  expect read_file("workshop.json") == before
}

pub fn saved_book() -> Text { read_file("workshop.json") else panic("there's a book") }

// This and the next few log an entry, which has to be accepted. Days are numbered as for `day`.
pub fn hand_in(author: Str, title: Str, on: Int) {
  _ = output_of("poem {author} {title} - --on {day(on)}", "{title}, by {author}")
}

pub fn critique(poem: Int, by: Str, on: Int, draft: Int = 1) {
  _ = output_of("critique {poem} --draft {draft} --by {by} Hm --on {day(on)}")
}

pub fn revise(poem: Int, on: Int) {
  _ = output_of("revise {poem} - --on {day(on)}", "poem {poem}, as of day {on}")
}

// It answers the poem's first critique.
pub fn reply(poem: Int, on: Int) {
  _ = output_of("reply {poem} --critique 1 Thanks --on {day(on)}")
}

// `reviewers` may have names, `--pick` or both.
pub fn take_turn(poem: Int, reviewers: Str, on: Int, due: Int) {
  _ = output_of(turn_command(poem, reviewers, on, due))
}

pub fn extend(poem: Int, on: Int, due: Int) { _ = output_of(extend_command(poem, on, due)) }

pub fn turn_command(poem: Int, reviewers: Str, on: Int, due: Int) -> Text {
  "turn {poem} {reviewers} --on {day(on)} --due {day(due)}"
}

pub fn extend_command(poem: Int, on: Int, due: Int) -> Text {
  "extend {poem} --on {day(on)} --due {day(due)}"
}

// How each of poem 1's turns stands, in the order that `show` gives them.
pub fn turn_states() -> List<Text> {
  shown = output_of("show 1")
  turns = shown.lines().filter(line => line.starts_with("  Turn of"))
  turns.map(line => Text((line.cut(':').1 else panic("a turn has a state")).trim()))
}

// From the class's standing.
pub data Row { credit: Int, turns: Int, missed: Int }

pub fn row_of(student: Str, on: Int? = none) -> Row {
  report = output_of(if on is some(number) { "standing --on {day(number)}" } else { "standing" })
  line = report.lines().first_where(line => line.starts_with(student)) else panic("it has a row")
  numbers = line.words().list().filter_map(word => word.cut('/').0.to_int())
  Row { credit: numbers[0], turns: numbers[1], missed: numbers[3] }
}

// Each student's next task, from the class's table. Their own standing has to give the same.
pub fn tasks_on(on: Int) -> List<Text> {
  rows = output_of("standing --on {day(on)}").lines().map(line => Text(line))
  column = rows[0].find_bytes("Next") else panic("the table has that heading")
  rows[1..].map(row => {
    task = Text(row[column..])
    expect output_of("standing {row.cut(' ').0} --on {day(on)}").ends_with("\nNext: {task}")
    task
  })
}
