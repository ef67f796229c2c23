// Two numbers with a slash between them, where that could be read in two ways.
import big { Nat }
import ./numeral
import ./ratio { Ratio }
import ./refusal { Refusal }

// Two whole numbers that could be a fraction or a range.
pub type Doubt { top: Nat, bottom: Nat }

// "8/10 psi" is how many drawings write a range. Their fractions have 1 on top, or are halves,
// quarters and so on in their lowest terms. "3/0" is neither, and only a gauge can read it.
pub fn doubt_about(written: Str) -> Doubt? {
  (before, after) = written.cut('/')
  bottom = try Nat.parse_decimal(try after)
  top = try Nat.parse_decimal(before)
  is_fraction = top.to_u64() == 1 or (top.is_odd() and bottom.count_ones() == 1)
  if is_fraction or bottom.is_zero() { none } else { Doubt { top, bottom } }
}

pub fn Doubt.as_range(self) -> Text { "{@top} to {@bottom}" }

// Both ends name the gauge, since "No. 16" would be asked about in "No. 16 to 18 SWG".
pub fn Doubt.as_gauges(self, gauge: Str) -> Text { "{@top} {gauge} to {@bottom}" }

// A mixed number is never in doubt, so this is one even if either of its parts is 0.
pub fn Doubt.as_fraction(self) -> Text {
  parts = @top.div_rem(@bottom) else panic("the bottom isn't 0")
  "{parts.quotient} {parts.remainder}/{@bottom}"
}

pub fn Doubt.question(self, take choices: List<Text>) -> Refusal {
  Refusal {
    reason: :ambiguous,
    message: "{@top}/{@bottom} could be a fraction or a range",
    choices,
  }
}

// Asks about two limits if the second may have lost its whole part. "1.495/.505" most likely ends
// at 1.505, where "1.002/.998" means what it says.
pub fn check_limits(first: Str, second: Str) {
  if not second.starts_with(".") { return }

  // Only a decimal lends its whole part, so a comma can't mark thousands here. What isn't a number
  // at all is refused when it's converted.
  start = first.replace(",", ".")
  (high, low) = (numeral.read(start), numeral.read(second)) catch _ { return }
  if Ratio.of(1).is_at_most(high) and Ratio.of(1, 2).is_at_most(high.minus(low)) {
    whole = start.cut('.').0
    fail Refusal {
      reason: :ambiguous,
      message: "{second} could be short for {whole}{second}",
      choices: ["{start} to {whole}{second}", "{start} to 0{second}"],
    }
  }
}

// "1500" can't stand in the place of "1,500" in "1,500/2,000", since only decimals make such
// limits. So a question about either comma offers whole ranges.
pub fn with_whole_ranges(take refusal: Refusal, first: Str, second: Str) -> Refusal {
  limits = [first, second]
  if not limits.any(limit => refusal == numeral.comma_question(limit)) { return refusal }
  choices =
    ["", "."].map(mark => limits.map(limit => numeral.settle_comma(limit, mark)).join(" to "))
  Refusal { ..refusal, choices }
}
