fn scanned(source: Str) -> List<Token> {
  text = normalized(source)
  var tokens = Tokens.new(text), all = List<Token>()
  while tokens.next is not :end {
    all.push(tokens.next)
    tokens.advance()
  }

  all
}

fn problem(source: Str) -> Text {
  _ = scanned(source) catch e { return "{e.line}:{e.column}: {e.message}" }
  "none"
}

test "words, symbols and values" {
  expect scanned(`amount>=-1_000 "a \"#\" \\" 2027-04-01 # why`) == [
    :word("amount"),
    :symbol(">="),
    :literal(:number(-1000)),
    :literal(:text(`a "#" \`)),
    :literal(:date(Date { year: 2027, month: 4, day: 1 })),
  ]
}

test "Japanese names and spaces, and files from Windows" {
  expect scanned("\u{feff}佐々木\u{3000}リーダー # 注\r\n葛\u{e0100}西")
    == [:word("佐々木"), :word("リーダー"), :line_end, :word("葛\u{e0100}西")]
  expect scanned("カ\u{3099}ス") == [:word("\u{30ac}ス")]
}

// Editors disagree on whether these end a line. If the program guessed, it could skip a revision
// that a reader sees, or play a stamp that they take for a comment.
fn may_end_line(c: Char) -> Bool {
  Int(c) is 0x0b..=0x0d | 0x85 or unicode.category(c).label is "Zl" | "Zp"
}

test "a comment holds any character, but no statement follows a doubtful line break in it" {
  for code in 0..=u32(0x3000) {
    c = Char.of(code) else panic("the surrogates come later")
    if c == '\n' { continue }
    expect scanned("a # b{c} \r\nc # d{c}") == [:word("a"), :line_end, :word("c")]

    for source in ["# a{c}b", "a # b{c}c\n", "a,\n# b{c}  c", "# a{c}# b"] {
      expect (problem(source) != "none") == may_end_line(c)
    }
  }
}

test "what can't be read is reported where it is" {
  expect problem("a\n\"b\n") == "2:3: this text has no closing quote"
  expect problem(`"\n"`) == `1:2: a backslash has to be followed by " or \`
  expect problem("\"\u{1b}\"") == "1:2: a text can't hold a control character"
  expect problem("a ¥") == "1:3: unexpected character '¥'"
  expect problem("\u{1b}") == "1:1: unexpected character U+001B"

  word = each("1.5", "2027-02-30", "9223372036854775808", "5k", "-")
  expect problem(word)
    == "1:1: '{word}' is neither a 64-bit whole number nor a date such as 2027-04-01"
}
