// Two limits with a slash between them.
import ./numeral
import ./refusal { Refusal }

// "1500" can't stand in the place of "1,500" in "1,500/2,000", since only decimals make such
// limits. So a question about either comma offers whole ranges.
pub fn with_whole_ranges(take refusal: Refusal, first: Str, second: Str) -> Refusal {
  limits = [first, second]
  if not limits.any(
    limit => refusal == numeral.comma_question(limit, numeral.comma_readings(limit))
  ) {
    return refusal
  }

  choices =
    ["", "."].map(mark => limits.map(limit => numeral.settle_comma(limit, mark)).join(" to "))
  Refusal { ..refusal, choices }
}
