// The questions about a number that could be read in two ways. Each gets its choices from the place
// where the number stands, so that they can be written there.
//
// A request is asked only its first question. In a quantity, they come in this order:
//
// 1. As it's parsed: a comma that has just one usable reading in its sum, and a slash in a bare
//    deviation of zero, which is then dropped.
// 2. Once it's parsed: any other slash in a number, from left to right.
// 3. Once its numbers have their units: a second limit that may be shortened.
// 4. As it's converted: any other comma, after that number's unit has been accepted. It's offered
//    its two readings by `numeral.read`, unless a question has been left in its Term.
//
// The last is asked whenever the number's value is first needed. So it's asked as early as the
// first at the ends of a range with a dash, and in a bare deviation with a sign, which the parser
// reads.
import big { Nat }
import ./glossary { Glossary }
import ./numeral
import ./quantity { Amount, Quantity, Term }
import ./ratio { Ratio }
import ./refusal { Refusal }
import ./sums { Slot }

// Asks about the first comma that has a reading which would make no sum.
pub fn ask_about_sum(terms: [Term], slots: [Slot]) {
  for index, term in terms {
    if not numeral.could_be_thousands(term.numeral) { continue }
    readings = numeral.comma_readings(term.numeral)
    usable = slots[index].usable(readings)
    if usable != readings { fail numeral.comma_question(term.numeral, usable) }
  }
}

// Where a number with a slash stands. `alone` means that it's the whole quantity.
pub type Place = alone | among_others | alone_in_gauge(Text) | among_others_in_gauge | deviation

// Two whole numbers that could be a fraction or a range.
type Pair { top: Nat, bottom: Nat }

// "8/10 psi" is how many drawings write a range. Their fractions have 1 on top, or are halves,
// quarters and so on in their lowest terms. "3/0" is neither, and only a gauge can read it.
fn doubtful_pair(written: Str) -> Pair? {
  (before, after) = written.cut('/')
  bottom = try Nat.parse_decimal(try after)
  top = try Nat.parse_decimal(before)
  is_fraction = top.to_u64() == 1 or (top.is_odd() and bottom.count_ones() == 1)
  if is_fraction or bottom.is_zero() { none } else { Pair { top, bottom } }
}

// A range can replace only the whole quantity, and a gauge has no fractions. A deviation is offered
// both readings, though only the fraction can stand in its place.
fn Pair.question(self, place: Place) -> Refusal {
  choices: List<Text> = match place {
    :alone | :deviation => ["{@top} to {@bottom}", @as_fraction()]
    :among_others => [@as_fraction()]
    // The first end names the gauge too, since "No. 16" would be asked about in "No. 16 to 18 SWG".
    :alone_in_gauge(gauge) => ["{@top} {gauge} to {@bottom}"]
    :among_others_in_gauge => []
  }

  Refusal {
    reason: :ambiguous,
    message: "{@top}/{@bottom} could be a fraction or a range",
    choices,
  }
}

// A mixed number is never in doubt, so this is one even if either of its parts is 0.
fn Pair.as_fraction(self) -> Text {
  parts = @top.div_rem(@bottom) else panic("the bottom isn't 0")
  "{parts.quotient} {parts.remainder}/{@bottom}"
}

pub fn ask_about_slash(written: Str, place: Place) {
  if doubtful_pair(written) is some(pair) { fail pair.question(place) }
}

// The quantity's bare numbers mustn't have been given their units yet.
pub fn ask_about_slashes(quantity: Quantity, glossary: Glossary) {
  ask_about_size(quantity.amount, quantity, glossary)
  match quantity.spread {
    :up_to(other) => ask_about_size(other, quantity, glossary)
    :deviations(first, second) => {
      for term in first.terms + second.terms { ask_about_slash(term.numeral, :deviation) }
    }
    :percent(percent) => ask_about_slash(percent, :deviation)
    :unstated | :maximum | :minimum => {}
  }
}

fn ask_about_size(size: Amount, quantity: Quantity, glossary: Glossary) {
  for term in size.terms {
    pair = doubtful_pair(term.numeral) else continue
    fail pair.question(place_of(term, quantity, glossary))
  }
}

fn place_of(size: Term, quantity: Quantity, glossary: Glossary) -> Place {
  terms = quantity.terms()
  is_alone = terms.size == 1 and quantity.spread is :unstated
  gauge = if size.is_bare() {
    terms.filter_map(other => glossary.gauge(other)).first()
  } else {
    glossary.gauge(size)
  }

  match gauge {
    some(name) if is_alone => :alone_in_gauge(name)
    some(_) => :among_others_in_gauge
    none if is_alone => :alone
    none => :among_others
  }
}

// For two limits with a slash between them, once they have their units.
pub fn check_slashed_limits(edit quantity: Quantity, glossary: Glossary) {
  :up_to(other) = edit quantity.spread else panic("a slash makes two limits")
  edit first = quantity.amount.terms[0]
  edit second = other.terms[0]
  ask_about_shortened_limit(first, second, glossary)
  first.question = comma_in_limits(first.numeral, first.numeral, second.numeral)
  second.question = comma_in_limits(second.numeral, first.numeral, second.numeral)
}

// "1500" can't stand in the place of "1,500" in "1,500/2,000", since only decimals make such
// limits. So the question about either comma offers whole ranges.
fn comma_in_limits(written: Str, first: Str, second: Str) -> Refusal? {
  if not numeral.could_be_thousands(written) { return none }
  ranges = ["", "."].map(mark => {
    "{numeral.settle_comma(first, mark)} to {numeral.settle_comma(second, mark)}"
  })

  numeral.comma_question(written, ranges)
}

// The second limit may have lost its whole part. "1.495/.505" most likely ends at 1.505, where
// "1.002/.998" means what it says.
fn ask_about_shortened_limit(first: Term, second: Term, glossary: Glossary) {
  end = second.numeral

  // A gauge's numbers are only names, and have no whole part to leave off.
  if not end.starts_with(".") or glossary.gauge(first) is not none { return }

  // Only a decimal lends its whole part, so a comma can't mark thousands here. What isn't a number
  // at all is refused when it's converted.
  start = first.numeral.replace(",", ".")
  (high, low) = (numeral.read(start), numeral.read(end)) catch _ { return }
  if Ratio.of(1).is_at_most(high) and Ratio.of(1, 2).is_at_most(high.minus(low)) {
    whole = start.cut('.').0
    fail Refusal {
      reason: :ambiguous,
      message: "{end} could be short for {whole}{end}",
      choices: ["{start} to {whole}{end}", "{start} to 0{end}"],
    }
  }
}
