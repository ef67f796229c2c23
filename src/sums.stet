// Decides whether amounts that stand side by side are the parts of one size, as in "5 ft 3 in".
// They may just as well be one size that's given twice, as in "1/4 in 6.35 mm".
import ./glossary { Glossary }
import ./numeral
import ./quantity { Term }
import ./ratio { Ratio }
import ./refusal { Refusal }

// The numbers that one part of a sum can have. All but the first part have a `limit`, which is how
// many of their unit make one of the unit before.
pub type Slot { is_last: Bool, limit: Ratio? }

fn Slot.takes(self, number: Ratio) -> Bool {
  (@is_last or number.is_whole()) and not (@limit is some(limit) and limit.is_at_most(number))
}

// Those readings of one number that can stand here. What isn't a number at all is left for the
// converter to refuse.
pub fn Slot.usable(self, readings: [Text]) -> List<Text> {
  readings.filter(reading => @takes(numeral.read(reading))) catch _ { copy readings }
}

// Refuses terms that make no sum, however their numbers are read, and otherwise returns the slot of
// each. A unit that has no meaning, or is of another dimension, is refused when it's converted.
pub fn check(terms: [Term], glossary: Glossary) -> List<Slot> {
  var slots = List<Slot>()
  for index, term in terms {
    // A gauge number only names a whole size.
    if glossary.gauge(term) is not none { fail no_sum() }
    slot = Slot {
      is_last: index == terms.size - 1,
      limit: if index == 0 { none } else { limit_after(terms[index - 1], term, glossary) },
    }

    if slot.usable(numeral.comma_readings(term.numeral)).is_empty() { fail no_sum() }
    slots.push(slot)
  }

  slots
}

fn limit_after(before: Term, term: Term, glossary: Glossary) -> Ratio? {
  times = (try glossary.size_in(before.unit, term.unit)).fraction() else fail no_sum()

  // "1 in 1/4 in" is more likely a width and a thickness than a sum.
  if not times.is_whole() or times.is_at_most(Ratio.of(1)) { fail no_sum() }
  times
}

fn no_sum() -> Refusal {
  Refusal(:unreadable, "these amounts aren't the parts of one sum, so give the size once")
}
