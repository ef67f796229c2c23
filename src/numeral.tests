type Positive = Int where 1 <= it <= 100_000

test "a numeral is read exactly" {
  (numeral, numerator, denominator) = each(
    ("12", 12, 1),
    (".375", 3, 8),
    ("0.10", 1, 10),
    ("12,5", 25, 2),
    ("0,125", 1, 8),
    ("1250,125", 10_001, 8),
    ("3/8", 3, 8),
    ("9/8", 9, 8),
    ("1 3/8", 11, 8),
  )
  expect read(numeral).equals(Ratio.of(numerator, denominator))
}

test "what isn't one number is refused" {
  numeral = each("", ".", "1.2.3", "1,000,000", "1,000.5", "3/0", "1 9/8", "1.5/2", "1/2/3", "-1")
  expect read(numeral) fails Refusal { reason: :unreadable, .. }
}

test "a comma that could mark thousands isn't guessed at" {
  var choices = List<Text>()
  _ = read("20,000") catch refusal { choices = refusal.choices }
  expect choices == ["20000", "20.000"]
}

test "what's written reads back the same" (above: u32, below: Positive, places: u8) {
  number = Ratio.of(above, below)
  expect read(write(number, :fraction)).equals(number)
  expect read(write(number, :decimal(places))).equals(number)
  expect read(write_exactly(number)).equals(number)
}

expect write(Ratio.of(-1, 20), style_of("0,001")) == "-0.050"
expect write(Ratio.of(120), style_of("5")) == "120"
expect write(Ratio.of(-88, 64), style_of("1/64")) == "-1 3/8"
expect write(Ratio.of(0), style_of("1/64")) == "0"
expect write_exactly(Ratio.of(1397, 40)) == "34.925"
expect write_exactly(Ratio.of(100)) == "100"
expect write_exactly(Ratio.of(0)) == "0"
expect write_exactly(Ratio.of(200, 9)) == "22 2/9"
