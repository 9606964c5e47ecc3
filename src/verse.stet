// The form in which a draft's text is held, so that saving the same poem from another editor
// doesn't make it a new draft.
import unicode

// Evens out line endings, blank lines before the poem, space at the end of a line or of the poem,
// U+200B and U+FEFF, and how accents are stored. Indentation and the gaps between words and stanzas
// are the poet's, and stay.
pub fn tidy(text: Str) -> Text {
  // These go first, since one could split a CR LF or hide the space before it.
  visible = without_zero_width(text)
  var lines = List<Str>()
  for part in visible.split('\n') {
    // Trimming first keeps the CR of a CR LF from ending a line of its own.
    for line in unicode.split_where(part.trim_end(), ends_line) { lines.push(trim_end(line)) }
  }

  unicode.nfc(lines.join("\n").trim_chars("\n"))
}

// Text that's pasted often has U+200B or U+FEFF in it, which can't be seen.
pub fn without_zero_width(text: Str) -> Text {
  text.replace("\u{200b}", "").replace("\u{feff}", "")
}

// The line endings that Unicode has besides LF.
fn ends_line(c: Char) -> Bool {
  c is '\r' | '\u{b}' | '\u{c}' | '\u{85}' | '\u{2028}' | '\u{2029}'
}

fn trim_end(line: Str) -> Str { unicode.split_suffix_where(line, c => c.is_space()).0 }
