// Which texts are the same or blank, and what becomes of text that's piped in.
import json
import unicode
import server/scenarios { write_file }
import ../helpers { day }
import ../main {
  Poet, critique, expect_failure, output_of, row_of, saved_book, small_portfolio, with_class,
}

table Line | text: Str {
  plain    | "The sea"
  indented | "\t The sea"
  gapped   | "The  sea"
  capital  | "THE SEA"
  accented | "Th\u{e9} sea"
  joined   | "The s\u{200d}ea"
  blank    | ""
}

type Lines = List<Line> where it.size <= 3

fn poem_around(lines: [Line]) -> List<Str> {
  var all: List<Str> = ["Tide"]
  for line in lines { all.push(line.text) }
  all.push("goes out.")
  all
}

// Every way to end a line that Unicode has, and the CR that a second conversion to CR LF adds.
const line_endings: List<Text> = [
  "\n",
  "\r\n",
  "\r\r\n",
  "\r",
  "\u{b}",
  "\u{c}",
  "\u{85}",
  "\u{2028}",
  "\u{2029}",
]

const spaces: List<Text> = ["", " ", "\t", "\u{a0}", " \u{2003}", "\u{202f} ", "\u{3000}"]

const invisibles: List<Text> = ["", "\u{200b}", "\u{feff}", "\u{feff}\u{200b}"]

// What an editor does to a poem without its writer seeing.
type Editor {
  ending: u8,
  space: u8,
  first_endings: Int where 0 <= it <= 2,
  last_endings: Int where 0 <= it <= 2,
  // It goes before every character whose position is a multiple of `stride`.
  invisible: u8,
  stride: Int where 1 <= it <= 9,
  has_mark: Bool,
  splits_accents: Bool,
}

fn Editor.save(self, lines: [Str]) -> Text {
  ending = line_endings[Int(@ending) % line_endings.size]
  space = spaces[Int(@space) % spaces.size]
  top = "{space}{ending}".repeat(@first_endings)
  body = lines.join("{space}{ending}")
  text = "{top}{body}{space}{ending.repeat(@last_endings)}"

  var saved: Text = if @has_mark { "\u{feff}" } else { "" }
  for at, c in (if @splits_accents { unicode.nfd(text) } else { text }).char_list() {
    if at % @stride == 0 { saved.add(invisibles[Int(@invisible) % invisibles.size]) }
    saved.push_char(c)
  }

  saved
}

// Each command that logs a text, with the field of its entry that holds it.
table Piped | command: Str                     | field: Str | noun: Str {
  poem      | "poem Cy Fog -"                  | "draft"    | "draft"
  revise    | "revise 1 -"                     | "draft"    | "draft"
  critique  | "critique 1 - --draft 1 --by Cy" | "comment"  | "critique"
  reply     | "reply 2 - --critique 1"         | "reply"    | "reply"
}

table Ending | text: Str {
  lacking    | ""
  unix       | "\n"
  windows    | "\r\n"
  old_mac    | "\r"
}

test "the same poem from another editor isn't a revision" with scenarios {
  again = each("Caf\u{e9}\u{a0}\nshut.\n", "Caf\u{e9}\rshut.\r", "Cafe\u{301}\nshut.\n")
  with_class(2, small_portfolio, () => {
    _ = output_of("poem Ana Closing -", "Caf\u{e9}\nshut.\n")
    critique(3, "Ben", 30)
    write_file("again.txt", again)
    expect_failure("revise 3 again.txt", 1, "that's the same as the poem's latest draft")
  })
}

test "a blank line at the top or a zero-width space doesn't make a revision" with scenarios {
  with_class(3, () => {
    critique(2, "Ana", 1)
    critique(1, "Ben", 2)
    for same in ["\n{Poet.ana.text}", Poet.ana.text.replace("sea", "s\u{200b}ea")] {
      write_file("same.txt", same)
      expect_failure(
        "revise 1 same.txt --on {day(3)}",
        1,
        "that's the same as the poem's latest draft",
      )
    }

    write_file("blank.txt", "\u{200b}")
    expect_failure("poem Ana Hush blank.txt --on {day(3)}", 1, "a draft can't be blank")
    expect output_of("revise 1 - --on {day(3)}", "  {Poet.ana.text}")
      == `Logged draft 2 of poem 1 ("A" by Ana). It counts as a revision.`
  })
}

test "a draft is new just when it reads differently, whichever editor saved it" (
  first: Lines,
  changed: Lines?,
  editors: (Editor, Editor),
) with scenarios {
  second = changed else first
  with_class(2, small_portfolio, () => {
    _ = output_of("poem Ana Ebb -", editors.0.save(poem_around(first)))
    write_file("again.txt", editors.1.save(poem_around(second)))
    if second == first {
      expect_failure("revise 3 again.txt", 1, "that's the same as the poem's latest draft")
      expect_failure("poem Ana Flow again.txt", 1, "that text is already a draft of poem 3")
    } else {
      expect output_of("revise 3 again.txt").starts_with("Logged draft 2")
    }
  })
}

test "a draft is blank just when nothing in it can be read" (editor: Editor, line: Line)
    with scenarios {
  with_class(2, small_portfolio, () => {
    write_file("draft.txt", editor.save([line.text, ""]))
    for command in ["revise 1 draft.txt", "poem Ben Hush draft.txt"] {
      if line == :blank {
        expect_failure(command, 1, "a draft can't be blank")
      } else {
        _ = output_of(command)
      }
    }
  })
}

test "a critique or a reply can be piped in" with scenarios {
  with_class(3, () => {
    critique(2, "Ana", 1)
    _ = output_of("critique 1 - --draft 1 --by Ben --on {day(2)}", "Which sea?\nName it.\n")
    _ = output_of("reply 1 - --critique 1 --on {day(3)}", "The Baltic.\n")
    expect output_of("show 1").lines().last_items(5) == [
      "  Critique 1 by Ben, 2026-09-02",
      "    > Which sea?",
      "    > Name it.",
      "    Reply, 2026-09-03",
      "      > The Baltic.",
    ]

    expect_failure("critique 1 - --draft 1 --by Cy", 1, "a critique can't be blank")
    expect row_of("Cy").credit == 0
  })
}

test "what's piped in is saved whole, less the final line ending of a critique or a reply" (
  piped: Piped,
  lines: Lines,
  editor: Editor,
  ending: Ending,
) with scenarios {
  text = "-" + editor.save(poem_around(lines)) + if ending == :lacking { " " } else { "" }
  last = if ending == :unix and text.ends_with("\r") { Ending.windows } else { ending }

  // This only says how the text is encoded.
  mark = if editor.has_mark { "\u{feff}" } else { "" }
  with_class(3, () => {
    critique(2, "Ana", 1)
    _ = output_of(piped.command, "{mark}{text}{last.text}")
    saved = json.parse(saved_book()).at("entries").item(7).at(piped.field).at("text").text()
    expect saved == if piped.noun == "draft" { text + last.text } else { text }
  })
}

test "input that's blank or isn't UTF-8 fails alike for every command" (
  piped: Piped,
  editor: Editor,
) with scenarios {
  with_class(3, () => {
    critique(2, "Ana", 1)
    expect_failure(piped.command, 1, "a {piped.noun} can't be blank", editor.save([""]))
    expect_failure(piped.command, 2, "a {piped.noun} has to be plain UTF-8 text", [0xe9])
  })
}
