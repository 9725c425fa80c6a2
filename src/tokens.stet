// Splits a route or a history into tokens. Both are written a statement to a line.
import scan { ParseError, Scanner }
import time { Date }
import unicode
import ./calendar { Day }
import ./proposal { Value }

pub type Token = word(Text) | literal(Value) | symbol(Text) | line_end | end

// `next` is the token that's about to be read, and begins at the byte `offset`, on `line`.
pub type Tokens {
  scanner: Scanner,
  pub readonly next: Token = :end,
  pub readonly offset: Size = 0,
  pub readonly line: Int = 1,
}

const symbols: List<Text> = ["==", "!=", "<=", ">=", "<", ">", "=", "\{", "}", "(", ")", ":", ","]

// These can't be names, so that every line reads in only one way.
const reserved_words: List<Text> = [
  "all", "and", "any", "at", "covers", "else", "for", "if", "no", "not", "of", "on", "or",
  "parallel", "sequence", "yes",
]

// Returns `source` as it should be scanned. A name or a text such as ガス can be encoded in two
// ways that look alike, and they have to compare as equal.
pub fn normalized(source: Str) -> Text { unicode.nfc(source.trim_prefix("\u{feff}")) }

pub fn Tokens.new(source: Str) -> Tokens {
  var tokens = Tokens { scanner: scan.new(source) }
  tokens.advance()
  tokens
}

fn is_word_char(c: Char) -> Bool {
  unicode.is_letter(c)
    or c.is_digit()
    or c is '_' | '-'
    or unicode.category(c).label.starts_with("M")
}

fn is_name_char(c: Char) -> Bool { is_word_char(c) or c is '０'..='９' | '・' | '･' }

// Reads the rest of a text, after its opening quote.
fn scan_text(edit scanner: Scanner) -> Text {
  var text = ""
  loop {
    text.add(scanner.eat_chars_while(c => c is not '"' | '\\' and not c.is_unsafe_to_print()))
    if scanner.eat(`"`) { return text }
    if scanner.eat(`\"`) {
      text.add(`"`)
    } else if scanner.eat(`\\`) {
      text.add(`\`)
    } else {
      fail scanner.error(match scanner.peek() {
        none | some('\r' | '\n') => "this text has no closing quote"
        some('\\') => `a backslash has to be followed by " or \`
        else => "a text can't hold a control character"
      })
    }
  }
}

fn number_or_date(word: Str) -> Value? {
  if Date.parse(word) is some(date) { return :date(date) }
  :number(try word.replace("_", "").to_int())
}

fn code_point(c: Char) -> Text { "U+{Int(c).hex(4).upper_ascii()}" }

fn skip_spaces(edit scanner: Scanner) {
  _ = scanner.eat_chars_while(c => c.is_space() and c != '\n')
}

// Reads the rest of a comment, up to the LF that ends its line. Only some editors begin a new line
// at the other line breaks, so what follows one could be meant as a comment or as a statement.
fn skip_comment(edit scanner: Scanner) {
  _ = scanner.eat_chars_while(c => c is not '\n'..='\r' | '\u{85}' | '\u{2028}' | '\u{2029}')
  offset = scanner.offset()
  line_break = scanner.peek() else return
  skip_spaces(edit scanner)
  if scanner.peek() is none | some('\n') { return }
  fail scanner.error_at(
    offset,
    "end this comment with an ordinary line break, and not with {code_point(line_break)}",
  )
}

fn scan_token(edit scanner: Scanner) -> Token {
  start = scanner.offset()
  first = scanner.peek() else return :end
  if scanner.eat("\n") { return :line_end }
  if scanner.eat(`"`) { return :literal(:text(scan_text(edit scanner))) }
  for symbol in symbols {
    if scanner.eat(symbol) { return :symbol(symbol) }
  }

  if unicode.is_letter(first) { return :word(scanner.eat_chars_while(is_name_char)) }
  if not first.is_digit() and first != '-' {
    shown = if unicode.is_printable(first) { "'{first}'" } else { code_point(first) }
    fail scanner.error("unexpected character {shown}")
  }

  word = scanner.eat_chars_while(c => is_word_char(c) or c == '.')
  :literal(
    number_or_date(word) else fail scanner.error_at(
      start,
      "'{word}' is neither a 64-bit whole number nor a date such as 2027-04-01",
    )
  )
}

pub fn Tokens.advance(edit self) {
  if @next is :line_end { @line += 1 }
  skip_spaces(edit @scanner)
  if @scanner.eat("#") { skip_comment(edit @scanner) }
  @offset = @scanner.offset()
  @next = scan_token(edit @scanner)
}

pub fn Tokens.error_at(self, offset: Size, message: Str) -> ParseError {
  @scanner.error_at(offset, message)
}

pub fn Tokens.error(self, message: Str) -> ParseError { @error_at(@offset, message) }

pub fn Tokens.expected(self, wanted: Str) -> ParseError {
  found = match @next {
    :line_end => "the end of the line"
    :end => "the end of the file"
    :word(_) | :literal(_) | :symbol(_) => "'{@scanner.text_since(@offset)}'"
  }

  @error("expected {wanted}, but found {found}")
}

// Returns whether this word or symbol comes next.
pub fn Tokens.is_at(self, spelling: Str) -> Bool {
  @next is :word(text) | :symbol(text) and text == spelling
}

// Reads this word or symbol if it comes next, and returns whether it did.
pub fn Tokens.eat(edit self, spelling: Str) -> Bool {
  if not @is_at(spelling) { return false }
  @advance()
  true
}

pub fn Tokens.skip(edit self, spelling: Str) {
  if not @eat(spelling) { fail @expected("'{spelling}'") }
}

pub fn Tokens.skip_blank_lines(edit self) {
  while @next is :line_end { @advance() }
}

// Reads a comma if there is one. A list may go on to another line after it.
pub fn Tokens.eat_comma(edit self) -> Bool {
  if not @eat(",") { return false }
  @skip_blank_lines()
  true
}

pub fn Tokens.end_line(edit self) {
  if @next is not :line_end | :end { fail @expected("the end of the line") }
  @skip_blank_lines()
}

pub fn Tokens.text(edit self, wanted: Str) -> Text {
  :literal(:text(text)) = copy @next else fail @expected(wanted)
  @advance()
  text
}

pub fn Tokens.day(edit self) -> Day {
  :literal(:date(date)) = copy @next else fail @expected("a date")
  @advance()
  date.day_number()
}

// `noun` says what's being named, for the error.
pub fn Tokens.name(edit self, noun: Str) -> Text {
  :word(name) = copy @next else fail @expected("the name of a {noun}")
  if reserved_words.has(name) {
    fail @error("'{name}' is a reserved word, so it can't name a {noun}")
  }

  @advance()
  name
}

pub fn Tokens.known_name(edit self, noun: Str, is_known: fn(Str) -> Bool) -> Text {
  start = @offset
  name = @name(noun)
  if not is_known(name) {
    fail @error_at(start, "no {noun} named '{name}' has been declared")
  }

  name
}

// Reads one or more different names, with commas between them.
pub fn Tokens.known_names(edit self, noun: Str, is_known: fn(Str) -> Bool) -> List<Text> {
  var names = Set<Text>()
  loop {
    start = @offset
    name = @known_name(noun, is_known)
    if not names.add(name) { fail @error_at(start, "'{name}' is listed twice") }
    if not @eat_comma() { return names.keys() }
  }
}
