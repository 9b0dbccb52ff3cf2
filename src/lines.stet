// The syntax that figures and scripts share: a statement on each line, made of words that are
// separated by spaces. A # starts a comment.
import ./units { Offset, exact_mm, max_length, read_mm }

// `line_number` is none for a mistake in the file as a whole.
pub data Mistake { line_number: Size?, message: Text }

// The words of a line that haven't been read yet.
pub type Line { pub readonly number: Size, rest: Str }

// Calls `read` for each line that has a statement, and fails if it leaves any words unread.
pub fn each_line(text: Str, read: fn(edit Line) fails Mistake) {
  for index, whole in text.trim_prefix("\u{feff}").lines() {
    var line = Line { number: index + 1, rest: whole.cut('#').0.trim() }
    if whole.trim().chars.any(is_line_break) {
      fail line.mistake("a line has to end with LF or CR LF")
    }

    if line.is_finished() { continue }
    if line.rest.chars.any(is_unprintable) { fail line.mistake("there's a control character") }
    read(edit line)
    if not line.is_finished() { fail line.expected("the end of the line") }
  }
}

// An editor may start a new line at these, so what follows one mustn't pass for a comment or a
// gloss.
fn is_line_break(c: Char) -> Bool { c is '\u{b}'..='\r' | '\u{85}' | '\u{2028}' | '\u{2029}' }

// These can't be in the names that are written to an SVG file.
fn is_unprintable(c: Char) -> Bool { (c < ' ' and c != '\t') or c is '\u{fffe}' | '\u{ffff}' }

pub fn Line.is_finished(self) -> Bool { @rest.is_empty() }

pub fn Line.mistake(self, take message: Text) -> Mistake {
  Mistake { line_number: @number, message }
}

pub fn Line.expected(self, what: Str) -> Mistake {
  found = if @is_finished() { "the line ends" } else { "found \"{@peek()}\"" }
  @mistake("expected {what}, but {found}")
}

fn Line.peek(self) -> Str { @rest.words().first() else "" }

fn Line.skip_word(edit self) { @rest = @rest[@peek().size..].trim_start() }

// Reads the next word if it's `keyword`.
pub fn Line.accept(edit self, keyword: Str) -> Bool {
  if @peek() != keyword { return false }
  @skip_word()
  true
}

pub fn Line.keyword(edit self, keyword: Str) {
  if not @accept(keyword) { fail @expected("\"{keyword}\"") }
}

// Reads any word. `what` describes it in the message if there's none.
pub fn Line.word(edit self, what: Str) -> Text {
  if @is_finished() { fail @expected(what) }
  word: Text = @peek()
  @skip_word()
  word
}

pub fn Line.remainder(edit self) -> Text {
  text: Text = @rest
  @rest = ""
  text
}

pub fn Line.whole_number(edit self, low: Int, high: Int) -> Int {
  claim if succeeds {
    low <= result <= high and (old self).peek().to_int() == result
  }

  if @peek().to_int() is some(number) and low <= number <= high {
    @skip_word()
    return number
  }

  fail @expected("a whole number from {low} to {high}")
}

// Reads millimeters, and returns grains. `low` and `high` are in grains too.
pub fn Line.millimeters(edit self, low: Int, high: Int) -> Int {
  claim if succeeds { low <= result <= high }

  if read_mm(@peek()) is some(grains) and low <= grains <= high {
    @skip_word()
    return grains
  }

  fail @expected("millimeters from {exact_mm(low)} to {exact_mm(high)}, with up to 5 decimals")
}

pub fn Line.offset(edit self) -> Offset { i32(@millimeters(-max_length, max_length)) }

pub fn Line.height(edit self) -> Offset { i32(@millimeters(0, max_length)) }
