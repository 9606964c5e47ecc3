// The command that drives the library. It exits with 1 if an entry is refused, and with 2 if the
// command line is wrong or a file can't be used.
import cli
import io
import system
import time { Date }
import zone
import ./book {
  AwayEntry, BackEntry, Book, CritiqueEntry, DraftEntry, Entry, ExtensionEntry, PoemEntry,
  ReplyEntry, StudentEntry, TurnEntry,
}
import ./confirmation
import ./poem { DraftId, Writing }
import ./policy { Count, Policy, Portfolio, Positive }
import ./refusal { Refusal, TextKind }
import ./report
import ./verse

// Tracks a poetry class in which students earn workshop turns by critiquing each other.
data Options {
  book: cli.File?,  // the class's book (default: workshop.json)
  on: Date?,        // the day that it happened, or the day to report on (default: today)
  command: Command,
}
  where on is none or not command.changes_rules(),
    "rules have no dates, so a change to them can't take --on",
    not command.lacks_reviewers(), "a turn needs reviewers, so name some or use --pick"

type Command =
  | init(Rules)                                            // start a new book
  | rules(Rules)                                           // show the rules, or change some
  | enroll(names: Names)                                   // add students
  | poem(author: Text, title: Text, file: cli.FileOrDash)  // log a new poem's first draft
  | revise(poem: Int, file: cli.FileOrDash)                // log a poem's next draft
  | critique(poem: Int, text: Text, CritiqueOptions)       // log a critique (- for standard input)
  | reply(poem: Int, text: Text, ReplyOptions)             // log a reply (- for standard input)
  // give a poem a turn, on the draft of that day
  | turn(poem: Int, reviewers: List<Text>, TurnOptions)
  | extend(poem: Int, ExtendOptions)  // give a poem's last turn a later deadline
  | away(names: Names, AwayOptions)   // log students as away
  | back(names: Names)                // end their absences early
  | undo                              // take back the last entry
  | standing(student: Text?)          // report on the class, or on one student
  | owed                              // list the critiques that open turns await
  | show(poem: Int)                   // print a poem's drafts, critiques and replies

fn Command.changes_rules(self) -> Bool { self is :rules(rules) and rules != Rules {} }

fn Command.lacks_reviewers(self) -> Bool {
  self is :turn(_, reviewers, about) and reviewers.is_empty() and about.pick is none
}

type Names = List<Text> where it.size > 0

data Rules {
  turn_price: Positive? = none,  // credited critiques that buy a turn
  pair_limit: Positive? = none,  // most credits from one classmate's drafts
  poems: Positive? = none,       // finished poems in a portfolio
  turns: Count? = none,          // turns in a portfolio
  revisions: Count? = none,      // revisions in a finished poem
  replies: Count? = none,        // replies to critiques in a finished poem
}

data CritiqueOptions {
  draft: Int,  // the draft that it addresses
  by: Text,    // a student, or "teacher"
}

data ReplyOptions {
  critique: Int,  // the critique that it answers
}

data TurnOptions {
  due: Date,        // the last day for the reviewers' critiques
  pick: Positive?,  // how many reviewers to pick, after any that are named
}

data ExtendOptions {
  due: Date,  // the new last day for the reviewers' critiques
}

data AwayOptions {
  until: Date?,  // the last day away (default: the first)
}

Options is cli.Cli { on as "--on DATE", command as "COMMAND" }
CritiqueOptions is cli.Cli { by as "--by NAME" }
TurnOptions is cli.Cli { due as "--due DATE" }
ExtendOptions is cli.Cli { due as "--due DATE" }
AwayOptions is cli.Cli { until as "--until DATE" }

// Why a run stopped, other than for a refused entry or a failed file operation.
type Problem = no_book(Text) | damaged_book(Text) | future_date(Date) | not_utf8(TextKind)

Problem is Shown {
  fn text(self) -> Text {
    match self {
      :no_book(path) => "there's no book at {path}, so start one with `poetry init`"
      :damaged_book(reason) => "the book can't be read: {reason}"
      :future_date(date) => "{date} hasn't come yet"
      :not_utf8(kind) => "a {kind.name} has to be plain UTF-8 text"
    }
  }
}

fn Rules.applied_to(self, policy: Policy) -> Policy {
  Policy {
    turn_price: @turn_price else policy.turn_price,
    pair_limit: @pair_limit else policy.pair_limit,
    portfolio: Portfolio {
      poems: @poems else policy.portfolio.poems,
      revisions: @revisions else policy.portfolio.revisions,
      replies: @replies else policy.portfolio.replies,
      turns: @turns else policy.portfolio.turns,
    },
  }
}

fn decode(bytes: [u8]) -> Book {
  Book.decode(bytes) catch e { fail Problem.damaged_book("{e}") }
}

fn read_book(path: Path) -> Book {
  bytes = io.read(path) catch io.Error { reason: :missing, .. } { fail Problem.no_book("{path}") }
  decode(bytes)
}

// Makes a change and returns its message. Other runs wait, and a failure saves nothing.
fn change_book<E>(path: Path, change: pure fn(edit Book) -> Text fails E) -> Text {
  var message = ""
  io.update(path, contents => {
    var opened = decode(contents else fail Problem.no_book("{path}"))
    message = change(edit opened)
    opened.encode().into_bytes()
  })

  message
}

fn log(path: Path, entries: [Entry]) -> Text {
  change_book(path, (edit opened) => {
    var lines = List<Text>()
    for entry in entries {
      outcome = opened.log(entry)
      lines.push(confirmation.of(opened.class, outcome))
    }

    lines.join("\n")
  })
}

fn set_rules(edit opened: Book, rules: Rules) -> Text {
  policy = rules.applied_to(opened.class.policy)
  if policy != opened.class.policy { _ = opened.log(:rules(policy)) }
  confirmation.rules(policy)
}

// Reads standard input if there's no path.
fn read_text(path: Path?, kind: TextKind) -> Text {
  text = io.reader_or_stdin(path).read_all().into_text() else fail Problem.not_utf8(kind)
  text.trim_prefix("\u{feff}")
}

fn read_draft(file: cli.FileOrDash) -> Text { read_text(file.path(), :draft) }

// A critique or a reply is given on the command line, or on standard input for `-`.
fn read_remark(given: Str, kind: TextKind) -> Text {
  if given != "-" { return given }

  text = read_text(none, kind)
  if verse.tidy(text).is_empty() { fail Refusal.blank(kind) }
  text.trim_suffix("\n").trim_suffix("\r")
}

// An entry can be backdated. One from the future is a typo, which would hold up all that follows.
fn entry_date(on: Date?, today: Date) -> Date {
  date = on else today
  if date > today { fail Problem.future_date(date) }
  date
}

// Only a backdated entry records the day that it was logged.
fn logged_date(on: Date, today: Date) -> Date? {
  if on < today { today } else { none }
}

// Returns what to print.
fn run(options: Options) -> Text {
  path: Path = options.book?.path() else "workshop.json"
  today = zone.local(system.time_zone()).to_local(Clock.now()).date
  match options.command {
    :init(rules) => {
      policy = rules.applied_to(Policy {})
      io.save_new(path, Book.new(policy).encode())
      confirmation.rules(policy)
    }
    :rules(rules) => change_book(path, (edit opened) => set_rules(edit opened, rules))
    :enroll(names) => log(path, names.map(name => Entry.student(StudentEntry { name })))
    :poem(author, title, file) => {
      draft = Writing { on: entry_date(options.on, today), text: read_draft(file) }
      log(path, [:poem(PoemEntry { author, title, draft })])
    }
    :revise(poem, file) => {
      draft = Writing { on: entry_date(options.on, today), text: read_draft(file) }
      log(path, [:draft(DraftEntry { poem, draft })])
    }
    :critique(poem, text, about) => {
      comment = Writing { on: entry_date(options.on, today), text: read_remark(text, :critique) }
      draft = DraftId { poem, number: about.draft }
      log(path, [:critique(CritiqueEntry { draft, by: about.by, comment })])
    }
    :reply(poem, text, about) => {
      reply = Writing { on: entry_date(options.on, today), text: read_remark(text, :reply) }
      log(path, [:reply(ReplyEntry { poem, critique: about.critique, reply })])
    }
    :turn(poem, reviewers, about) => {
      on = entry_date(options.on, today)
      entry = TurnEntry { poem, reviewers, on, due: about.due, logged: logged_date(on, today) }
      count = about.pick else return log(path, [:turn(entry)])
      change_book(path, (edit opened) => {
        outcome = opened.log_picked(entry, count)
        confirmation.of(opened.class, outcome)
      })
    }
    :extend(poem, about) => {
      on = entry_date(options.on, today)
      entry = ExtensionEntry { poem, on, due: about.due, logged: logged_date(on, today) }
      log(path, [:extension(entry)])
    }
    :away(names, about) => {
      on = entry_date(options.on, today)
      until = about.until else on
      log(path, names.map(student => Entry.away(AwayEntry { student, on, until })))
    }
    :back(names) => {
      on = entry_date(options.on, today)
      log(path, names.map(student => Entry.back(BackEntry { student, on })))
    }
    :undo => change_book(path, (edit opened) => confirmation.undone(opened.undo()))
    :standing(none) => report.of_class(read_book(path).class, options.on else today)
    :standing(some(name)) => {
      opened = read_book(path)
      report.of_student(opened.class, opened.class.roster.student(name), options.on else today)
    }
    :owed => report.of_owed(read_book(path).class, options.on else today)
    :show(poem) => report.of_poem(read_book(path).class, poem, options.on else today)
  }
}

fn main() -> u8 {
  options = cli.read<Options>("poetry") catch e { return cli.report(e) }
  output = run(options) catch e {
    exit_code: u8 = if e is Refusal(_) { 1 } else { 2 }
    return io.report(exit_code, "poetry: {system.unquoted_line("{e}")}")
  }

  Console.print(output)
  0
}
