// Reads the words, punctuation and literals of one line, of either a text or an observation.
import scan
import ./hidden_breaks { refuse_hidden_break }
import ./strings { String }
import ./values { Value }

pub data SyntaxError { line: Int, column: Int = 1, message: Text }

pub type Sentence { pub readonly line: Int, scanner: scan.Scanner }

const digits = ascii_set("0123456789")
const word_bytes = ascii_set_where(c => c is 'a'..='z' | 'A'..='Z' | '0'..='9' | '_' | '-')
const string_stops = ascii_set("\"\\")

pub const note_start = "note :"

pub fn Sentence.new(text: Str, line: Int) -> Sentence {
  Sentence { line, scanner: scan.new(text, scan.Comments { line: "#" }) }
}

// Returns the lines that hold more than a comment.
pub fn sentences(source: Str) -> List<Sentence> {
  var found = List<Sentence>()
  for index, text in source.lines() {
    line = index + 1
    refuse_hidden_break(:whole_line, text.trim_end(), line)
    refuse_hidden_break(:comment, comment_in(text), line)
    sentence = Sentence(text, line)
    if not sentence.is_at_end() { found.push(sentence) }
  }

  found
}

// Returns a line from its first `#` that isn't in a string, or nothing if it has none.
fn comment_in(text: Str) -> Str {
  if not text.has('#') { return "" }
  var start = 0
  while start < text.size {
    opening = next_quote(text, start)
    if text[start..opening].find('#') is some(at) { return text[start + at..] }
    start = next_quote(text, opening + 1) + 1
  }

  ""
}

// Returns where the next quote that isn't escaped is, or else the line's size. This alone decides
// where a string ends.
fn next_quote(text: [u8], start: Size) -> Size {
  var at = start
  while at < text.size and text[at..].find_in(string_stops) is some(distance) {
    at += distance
    if text[at] == '"' { return at }
    at += 2  // a backslash, and what it escapes
  }

  text.size
}

// Returns the unread part of the line, from its first token on.
pub fn Sentence.rest(self) -> Str {
  var ahead = copy @scanner
  _ = ahead.skip_to_token()
  ahead.rest
}

pub fn Sentence.is_at_end(self) -> Bool { @rest().is_empty() }

// Returns the whitespace that starts the line.
pub fn Sentence.indent(self) -> Str {
  @scanner.text[..@scanner.text.size - @scanner.text.trim_start().size]
}

// Returns an error that points at the next token.
pub fn Sentence.error(self, message: Str) -> SyntaxError {
  @error_at(@scanner.text.size - @rest().size, message)
}

fn Sentence.error_at(self, offset: Size, message: Str) -> SyntaxError {
  SyntaxError { line: @line, column: scan.position(@scanner.text, offset).column, message }
}

// Reads a phrase, such as "in any order" or ", then", if all of it comes next. Case is ignored.
pub fn Sentence.eat(edit self, phrase: Str) -> ignorable Bool {
  var ahead = copy @scanner
  for token in phrase.words() {
    is_next = if word_bytes.has(token[0]) {
      ahead.eat_word(word_bytes).equals_no_case_ascii(token)
    } else {
      ahead.eat_token(token)
    }

    if not is_next { return false }
  }

  @scanner = ahead
  true
}

pub fn Sentence.starts_with(self, phrase: Str) -> Bool {
  var ahead = copy self
  ahead.eat(phrase)
}

pub fn Sentence.need(edit self, phrase: Str) {
  if not @eat(phrase) { fail @error("expected `{phrase}`") }
}

pub fn Sentence.need_end(self) {
  if not @is_at_end() { fail @error("expected the end of the line") }
}

// Reads a note, if one comes next. It takes the rest of the line.
pub fn Sentence.eat_note(edit self) -> ignorable Bool {
  if not @eat(note_start) { return false }
  refuse_hidden_break(:note, @scanner.eat_until('\n'), @line)
  true
}

// Refuses a note that holds a hidden line break, just as reading it would.
pub fn Sentence.check_note(self) {
  var ahead = copy self
  ahead.eat_note()
}

// The result is empty if no word comes next.
pub fn Sentence.word(edit self) -> Text { @scanner.eat_word(word_bytes) }

// Reads the words before `with`, `given` or any punctuation, and returns them in lower case.
pub fn Sentence.algorithm_name(edit self) -> Text {
  var words = List<Text>()
  while not @starts_with("with") and not @starts_with("given") {
    word = @word()
    if word.is_empty() { break }
    words.push(word.lower_ascii())
  }

  if words.is_empty() { fail @error("expected the name of an algorithm") }
  words.join(" ")
}

// Reads a list in square brackets.
pub fn Sentence.list<T: Owned>(
  edit self,
  item: fn(edit Sentence) -> T fails SyntaxError,
) -> List<T> {
  @need("[")
  var items = List<T>()
  while not @eat("]") {
    if not items.is_empty() and not @eat(",") { fail @error("expected `,` or `]`") }
    if @starts_with("[") { fail @error("a list can't hold another list") }
    items.push(item(edit self))
  }

  items
}

// Reads a literal, which may be a list.
pub fn Sentence.value(edit self) -> Value {
  if @starts_with("[") { :list(@list((edit rest) => rest.item())) } else { @item() }
}

pub fn Sentence.item(edit self) -> Value { @literal() else fail @error("expected a value") }

// Reads a literal other than a list, or returns none if none comes next.
pub fn Sentence.literal(edit self) -> Value? {
  if @starts_with("?") {
    fail @error("`?` can't be used in the text, in the `run` line or as a callback's name")
  }

  if @eat("undefined") { return :undefined }
  if @eat("null") { return :null }
  if @eat("true") { return :bool(true) }
  if @eat("false") { return :bool(false) }
  if @starts_with("\"") { return :string(@string()) }
  start = copy self
  number = try @number()
  if @scanner.rest.bytes is ['.', '0'..='9', ..] {
    fail start.error("numbers are whole, so write a fraction as a string")
  }

  // Scripts can tell -0 from 0, so one mustn't pass for the other.
  if number == 0 and start.rest().starts_with("-") {
    fail start.error("numbers have no negative zero, so write it as a string")
  }

  :number(number)
}

pub fn Sentence.number(edit self) -> Int? {
  rest = @rest()
  sign = Int(rest.starts_with("-"))
  end = rest.skip(sign, digits)
  if end == sign { return none }
  number = rest[..end].to_int() else fail @error("this number doesn't fit in 64 bits")
  _ = @scanner.eat_token(rest[..end])
  number
}

// Strings have JSON's escapes, so that a test page can log them with JSON.stringify.
fn Sentence.string(edit self) -> String {
  start = copy self
  @need("\"")
  end = next_quote(@scanner.text, @scanner.offset())
  var string = String(""), unread = @scanner.rest[..end - @scanner.offset()]
  _ = @scanner.eat(unread)
  while unread.find('\\') is some(at) {
    (unit, size) =
      escape(unread[at..]) else fail @error_at(end - unread.size + at, "this isn't a valid escape")
    string.add(unread[..at])
    string.add_unit(unit)
    unread = unread[at + size..]
  }

  if not @scanner.eat("\"") { fail start.error("this string is never closed") }
  string.add(unread)
  string
}

// Returns the code unit for the escape at the start of `text`, and the escape's size.
fn escape(text: [u8]) -> (u16, Size)? {
  match try text.get(1) {
    '"' | '\\' | '/' => (text[1], 2)
    'b' => (0x08, 2)
    'f' => (0x0c, 2)
    'n' => (0x0a, 2)
    'r' => (0x0d, 2)
    't' => (0x09, 2)
    'u' => (u16(try (try text.slice(2, 6)).parse_digits(16)), 6)
    else => none
  }
}
