// A temperature is counted from its scale's zero, and a difference isn't. So 50 °F is 10 °C as a
// temperature, and nearly 28 °C as a rise.
import ./ratio { Ratio }
import ./rational { Rational }
import ./real { Real }
import ./refusal { Refusal }

// What a request says that its quantity is.
pub type Kind = temperature | difference

// Decides whether a quantity is a temperature. `is_in_degrees` means that its unit is a temperature
// scale by itself, and `is_marked_difference` that it has a word such as "rise".
pub fn is_temperature(stated: Kind?, is_in_degrees: Bool, is_marked_difference: Bool) -> Bool {
  claim if succeeds { result == (stated == :temperature) }
  claim if succeeds and result { is_in_degrees and not is_marked_difference }

  // Degrees aren't taken for a difference without being told, either.
  claim if succeeds and not result and is_in_degrees {
    stated == :difference or is_marked_difference
  }

  // A request that's clear isn't refused.
  claim if stated == :temperature and is_in_degrees and not is_marked_difference { succeeds }
  claim if stated != :temperature
      and (stated == :difference or is_marked_difference or not is_in_degrees) {
    succeeds
  }

  if stated == :temperature {
    if is_marked_difference or not is_in_degrees {
      fail Refusal(:wrong_kind, "the quantity isn't written as a temperature")
    }

    return true
  }

  if stated is none and is_in_degrees and not is_marked_difference {
    fail Refusal {
      reason: :ambiguous,
      message: "it isn't certain whether this is a temperature or a difference",
      choices: Kind.all.map(kind => "kind: {kind.name}"),
    }
  }

  false
}

// Where the zero of the drawing's scale is on the tool's. Each `zero` is how many of a scale's own
// degrees its zero is above absolute zero, and `degree` is the drawing's degree in the tool's.
pub fn offset(drawing_zero: Ratio, degree: Real, tool_zero: Ratio) -> Real {
  claim every pi: Rational {
    result.at(pi) == degree.at(pi).times(drawing_zero.value()).minus(tool_zero.value())
  }

  degree.times(drawing_zero).minus(Real.of(tool_zero))
}
