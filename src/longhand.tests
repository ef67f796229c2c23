// Arithmetic and numerals for the model, which mustn't share the server's.
import big { Integer }

// A fraction that's never reduced. Its bottom is positive.
pub data Number { top: Integer, bottom: Integer }

pub fn Number.new(top: Int, bottom: Int = 1) -> Number {
  Number { top: Integer.from_int(top), bottom: Integer.from_int(bottom) }
}

// Reads "0.25".
pub fn Number.parse(text: Str) -> Number {
  Number {
    top: Integer.parse_decimal(text.replace(".", "")) else panic("{text} isn't a decimal"),
    bottom: Integer.from_int(10).pow(text.cut('.').1?.size else 0),
  }
}

pub fn Number.plus(self, other: Number) -> Number {
  Number {
    top: @top.mul(other.bottom).add(other.top.mul(@bottom)),
    bottom: @bottom.mul(other.bottom),
  }
}

pub fn Number.minus(self, other: Number) -> Number { @plus(other.times(Number(-1))) }

pub fn Number.times(self, other: Number) -> Number {
  Number { top: @top.mul(other.top), bottom: @bottom.mul(other.bottom) }
}

pub fn Number.over(self, positive: Number) -> Number {
  @times(Number { top: positive.bottom, bottom: positive.top })
}

pub fn Number.is_below(self, other: Number) -> Bool { @minus(other).top.negative }

pub fn Number.is_whole(self) -> Bool { not @rounded(Number(1), :floor).is_below(self) }

// Rounds to a multiple of `step`.
pub fn Number.rounded(self, step: Number, rounding: Round) -> Number {
  steps = @over(step)
  count = steps.top.div_rounded(steps.bottom, rounding) else panic("a bottom isn't 0")
  Number { top: count.mul(step.top), bottom: step.bottom }
}

fn Number.sign(self) -> Str {
  if @top.negative { "-" } else { "" }
}

// Writes "-1 3/8".
pub fn Number.as_fraction(self) -> Text {
  parts = @top.magnitude.div_rem(@bottom.magnitude) else panic("a bottom isn't 0")
  if parts.remainder.is_zero() { return "{@sign()}{parts.quotient}" }
  common = parts.remainder.gcd(@bottom.magnitude)
  fraction = [parts.remainder, @bottom.magnitude]
    .map(part => "{(part.div_rem(common) else panic("a divisor isn't 0")).quotient}")
    .join("/")
  if parts.quotient.is_zero() {
    "{@sign()}{fraction}"
  } else {
    "{@sign()}{parts.quotient} {fraction}"
  }
}

// Writes "-1.375" by long division. Returns none if that leaves a remainder.
pub fn Number.as_decimal(self, places: Size) -> Text? {
  var text = "{@sign()}", rest = @top.abs()
  for place in 0..=places {
    parts = rest.div_rem_floor(@bottom) else panic("a bottom isn't 0")
    text.add("{if place == 1 { "." } else { "" }}{parts.quotient}")
    rest = parts.remainder.mul_int(10)
  }

  if rest.is_zero() { text } else { none }
}

// Writes the shortest decimal, or a fraction if there's none.
pub fn Number.as_shortest(self) -> Text {
  if @as_decimal(60) is none { return @as_fraction() }
  var places: Size = 0
  loop {
    if @as_decimal(places) is some(decimal) { return decimal }
    places += 1
  }
}

expect Number(-22, 16).as_fraction() == "-1 3/8"
expect Number.parse("-0.050").as_decimal(4) == "-0.0500"
expect Number(1397, 40).as_shortest() == "34.925"
expect Number(2, 6).as_shortest() == "1/3"
