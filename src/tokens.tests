fn scanned(source: Str) -> List<Token> {
  text = normalized(source)
  var tokens = Tokens.new(text), all = List<Token>()
  while tokens.next is not :end {
    all.push(tokens.next)
    tokens.advance()
  }

  all
}

fn problem(source: Str) -> Text {
  _ = scanned(source) catch e { return "{e.line}:{e.column}: {e.message}" }
  "none"
}

fn is_one_name(source: Str) -> Bool {
  all = scanned(source) catch _ { return false }
  all == [:word(normalized(source))]
}

test "words, symbols and values" {
  expect scanned(`amount>=-1_000 "a \"#\" \\" 2027-04-01 # why`) == [
    :word("amount"),
    :symbol(">="),
    :literal(:number(-1000)),
    :literal(:text(`a "#" \`)),
    :literal(:date(Date { year: 2027, month: 4, day: 1 })),
  ]
}

test "Japanese names and spaces, and files from Windows" {
  expect scanned("\u{feff}佐々木\u{3000}リーダー # 注\r\n葛\u{e0100}西")
    == [:word("佐々木"), :word("リーダー"), :line_end, :word("葛\u{e0100}西")]
  expect scanned("カ\u{3099}ス") == [:word("\u{30ac}ス")]
}

test "a name goes on with letters, marks, digits of either width, middle dots, _ and -" {
  for code in 0..=u32(0xffff) {
    c = Char.of(code) else continue
    is_letter = unicode.is_letter(c)
    may_follow = is_letter
      or unicode.category(c).label is "Mn" | "Mc" | "Me"
      or "0123456789０１２３４５６７８９・･_-".contains("{c}")
    expect is_one_name("営{c}課") == may_follow
    if may_follow and not is_letter { expect not is_one_name("{c}課") }
  }
}

test "numbers and dates take no full-width digit or middle dot" {
  for c in "０１２３４５６７８９・･".chars {
    for source in ["{c}", "{c}1", "1{c}", "1{c}1"] {
      expect problem(source).ends_with("unexpected character '{c}'")
    }

    expect problem("-{c}") != "none" and problem("2027-04-1{c}") != "none"
  }
}

// Editors disagree on whether these end a line. If the program guessed, it could skip a revision
// that a reader sees, or play a stamp that they take for a comment.
fn may_end_line(c: Char) -> Bool {
  Int(c) is 0x0b..=0x0d | 0x85 or unicode.category(c).label is "Zl" | "Zp"
}

test "a comment holds any character, but no statement follows a doubtful line break in it" {
  for code in 0..=u32(0x3000) {
    c = Char.of(code) else panic("the surrogates come later")
    if c == '\n' { continue }
    expect scanned("a # b{c} \r\nc # d{c}") == [:word("a"), :line_end, :word("c")]

    for source in ["# a{c}b", "a # b{c}c\n", "a,\n# b{c}  c", "# a{c}# b"] {
      expect (problem(source) != "none") == may_end_line(c)
    }
  }
}

test "what can't be read is reported where it is" {
  expect problem("a\n\"b\n") == "2:3: this text has no closing quote"
  expect problem(`"\n"`) == `1:2: a backslash has to be followed by " or \`
  expect problem("\"\u{1b}\"") == "1:2: a text can't hold a control character"
  expect problem("a ¥") == "1:3: unexpected character '¥'"
  expect problem("\u{1b}") == "1:1: unexpected character U+001B"

  word = each("1.5", "2027-02-30", "9223372036854775808", "5k", "-")
  expect problem(word)
    == "1:1: '{word}' is neither a 64-bit whole number nor a date such as 2027-04-01"
}
