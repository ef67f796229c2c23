// Splits a quantity into numerals, words and signs.
import ./refusal { Refusal }

pub type TokenKind =
  | numeral(Text)  // in a form that the module numeral reads
  | word(Text)     // letters, or one of the marks ° ' " Δ
  | power(Int)
  | plus
  | minus
  | plus_or_minus
  | slash
  | times
  | percent
  | open
  | close
  | shape  // a word that the module marks has found to mark a diameter or a radius

pub type Shape = diameter | radius

// What a word would mark on a length.
pub fn shape_of(word: Str) -> Shape? {
  match word.lower_ascii() {
    "dia" => :diameter
    "r" | "rad" => :radius
    else => none
  }
}

// The word that a # is respelled as. names.csv says which gauges it could mean by itself.
pub const number_sign = "No"

// It's the one word that can run into its number, as in "No2" and "No.2".
pub fn is_number_sign(word: Str) -> Bool { word.equals_no_case_ascii(number_sign) }

// Whether a gauge or drill number has to follow. "letter" says so too, but is otherwise an ordinary
// word, which doesn't run into a number and isn't the name of a gauge.
pub fn is_gauge_prefix(word: Str) -> Bool {
  is_number_sign(word) or word.equals_no_case_ascii("letter")
}

pub data Token { kind: TokenKind, follows_space: Bool, precedes_space: Bool }

// A dash has a space on both sides or on neither, unlike a minus sign.
pub fn Token.is_dash(self) -> Bool { @kind == :minus and @follows_space == @precedes_space }

// Each way to type something is replaced by the one that the scanner knows. They're replaced in
// order, so a spelling with several signs comes after those of its signs.
const spellings: List<(Text, Text)> = [
  ("−", "-"),
  ("–", "-"),
  ("\u{2044}", "/"),
  ("+/-", "±"),
  ("+-", "±"),
  ("·", "."),
  ("\u{a0}", " "),
  ("′", "'"),
  ("’", "'"),
  ("\u{2033}", "\""),
  ("”", "\""),
  ("''", "\""),
  ("º", "°"),
  ("℃", "°C"),
  ("℉", "°F"),
  ("µ", "u"),
  ("μ", "u"),
  ("#", " {number_sign} "),
  ("⁻¹", "^-1"),
  ("⁻²", "^-2"),
  ("⁻³", "^-3"),
  ("²", "^2"),
  ("³", "^3"),
  ("⁴", "^4"),
]

const fraction_signs: List<(Text, Text)> = [
  ("½", "1/2"),
  ("¼", "1/4"),
  ("¾", "3/4"),
  ("⅛", "1/8"),
  ("⅜", "3/8"),
  ("⅝", "5/8"),
  ("⅞", "7/8"),
]

const signs: List<(Text, TokenKind)> = [
  ("+", :plus),
  ("-", :minus),
  ("±", :plus_or_minus),
  ("/", :slash),
  ("*", :times),
  ("%", :percent),
  ("(", :open),
  (")", :close),
  ("°", :word("°")),
  ("'", :word("'")),
  ("\"", :word("\"")),
  ("Δ", :word("Δ")),
]

const diameter_signs: List<Text> = ["Ø", "ø", "⌀"]

const digits = ascii_set("0123456789")
const bare_powers = ascii_set("23456789")
const numeral_bytes = ascii_set("0123456789.,")
const letters = ascii_set_where(c => c is 'a'..='z' | 'A'..='Z' | '&')

pub fn respell(written: Str) -> Text {
  var text: Text = written
  for (from, to) in spellings { text = text.replace(from, to) }

  for (sign, fraction) in fraction_signs {
    for digit in 0..10 {
      text =
        text.replace("{digit}{sign}", "{digit} {sign}").replace("{sign}{digit}", "{sign} {digit}")
    }

    text = text.replace(sign, fraction)
  }

  text
}

// Only a length can have a mark of a diameter or a radius.
pub fn split(written: Str, is_for_lengths: Bool = false) -> List<Token> {
  var scanner = Scanner { text: respell(written) }, tokens = List<Token>()
  loop {
    follows_space = not scanner.eat_run(" ").is_empty()
    if scanner.rest().is_empty() { return tokens }
    if is_for_lengths and scanner.shape_word(tokens) is some(word) {
      tokens.push(Token { kind: :word(word), follows_space, precedes_space: scanner.sees(" ") })
      continue
    }

    kind = scanner.next()
    tokens.push(Token { kind, follows_space, precedes_space: scanner.sees(" ") })
    if kind is :word(word) and scanner.power_after(word) is some(power) {
      tokens.push(Token {
        kind: :power(power),
        follows_space: false,
        precedes_space: scanner.sees(" "),
      })
    }
  }
}

type Scanner { text: Text, at: Size = 0 }

fn Scanner.rest(self) -> Str { @text[@at..] }

fn Scanner.sees(self, set: AsciiSet, ahead: Size = 0) -> Bool {
  @text.get(@at + ahead) is some(byte) and set.has(byte)
}

fn Scanner.eat(edit self, prefix: Str) -> Bool {
  if not @rest().starts_with(prefix) { return false }
  @at += prefix.size
  true
}

fn Scanner.eat_run(edit self, set: AsciiSet) -> Text {
  start = @at
  @at = @text.skip(start, set)
  @text[start..@at]
}

fn Scanner.unreadable(self) -> Refusal { Refusal(:unreadable, "can't read \"{@rest()}\"") }

// Reads a diameter's sign as a word. Also reads a mark that runs into the size, so that the point
// in "R.250" is a decimal point, and the digit in "R2" isn't a power.
fn Scanner.shape_word(edit self, before: [Token]) -> Text? {
  for sign in diameter_signs {
    if @eat(sign) { return "dia" }
  }

  if before.any(token => token.kind != :open) { return none }
  start = @at
  word = @eat_run(letters)
  if shape_of(word) is not none and @sees_numeral() { return word }
  @at = start
  none
}

fn Scanner.sees_numeral(self) -> Bool { @sees(digits) or (@sees(".") and @sees(digits, 1)) }

fn Scanner.next(edit self) -> TokenKind {
  if @sees_numeral() { return :numeral(@numeral()) }
  if @sees(letters) {
    word = @eat_run(letters)

    // The point in "2 ft.6 in" might end the word or begin the number.
    if @sees(".") and @sees(digits, 1) and not is_number_sign(word) { fail @unreadable() }
    _ = @eat(".")
    return :word(word)
  }

  for (sign, kind) in signs {
    if @eat(sign) { return kind }
  }

  fail @unreadable()
}

// Reads the exponent of "in^2" or "in2". In "5ft3in", "5ft0 in" and "5ft3 1/2in", the digit begins
// a number.
fn Scanner.power_after(edit self, word: Str) -> Int? {
  is_bare = letters.has(word[0])
    and not is_number_sign(word)
    and @sees(bare_powers)
    and not @sees(letters, 1)
    and not @sees(numeral_bytes, 1)
    and not @sees_fraction()
    and not (@sees(" ", 1) and @sees_mixed_number())
  if not is_bare and not @eat("^") { return none }

  sign = if @eat("-") { -1 } else { 1 }
  power = u8.of(@eat_run(digits).to_int() else fail @unreadable()) else fail @unreadable()
  if @sees(".") and not @sees(digits, 1) { @at += 1 }
  sign * Int(power)
}

fn Scanner.sees_fraction(self) -> Bool {
  var ahead = copy self
  ahead.fraction() is not none
}

fn Scanner.sees_mixed_number(self) -> Bool {
  var ahead = copy self
  ahead.numeral().has(' ')
}

fn Scanner.numeral(edit self) -> Text {
  if @fraction() is some(fraction) { return fraction }
  whole = @eat_run(numeral_bytes)
  end = @at

  // A hyphen joins "1-3/8", but not the deviations "+0-1/64".
  is_joined = not @eat_run(" ").is_empty() or (whole != "0" and @eat("-"))
  if is_joined and whole.bytes.all(byte => byte.is_digit()) and @fraction() is some(fraction) {
    return "{whole} {fraction}"
  }

  @at = end
  whole
}

fn Scanner.fraction(edit self) -> Text? {
  start = @at
  if not @eat_run(digits).is_empty()
      and @eat("/")
      and not @eat_run(digits).is_empty()
      and not @sees(numeral_bytes) {
    return @text[start..@at]
  }

  @at = start
  none
}

// Joins the words of a name such as "imp. gal" or "S.W.G.", taking the longest that `is_name`
// knows.
pub fn join_names(tokens: [Token], is_name: fn([Text]) -> Bool) -> List<Token> {
  var joined = List<Token>(), start = 0
  while start < tokens.size {
    var token = tokens[start], size = 1, run = List<Text>()
    for index, next in tokens[start..] {
      :word(word) = next.kind else break
      run.push(word)
      if is_name(run) {
        token.kind = :word(run.join(""))
        token.precedes_space = next.precedes_space
        size = index + 1
      }
    }

    joined.push(token)
    start += size
  }

  joined
}
