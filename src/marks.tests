// Checks whole replies to quantities that have marks.
import ./bench { Bench, full_block, inch_block }

const unreadable = "refused unreadable"

// Each has a tool that measures it, and some are refused.
const quantities: List<(Text, Text)> = [
  ("1.250", "0.01 mm"),
  ("1.250 in", "0.01 mm"),
  ("1.250 ± .020", "0.01 mm"),
  (".495-.505", "0.01 mm"),
  ("1.250 min", "0.01 mm"),
  ("12/10", "0.01 mm"),
  ("10-32", "0.01 mm"),
  ("R drill", "0.01 mm"),
  ("12°30'", "0.1 deg"),
  ("5 min", "1 s"),
  ("90 lb/(in2)", "1 psi"),
  ("9 °F rise", "1 °C"),
]

test "TYP at the end changes nothing" {
  bench = Bench(each("", full_block))
  for (quantity, tool) in quantities {
    for mark in ["TYP", "typ", "Typ."] {
      expect bench.reply("{quantity} {mark}", tool) == bench.reply(quantity, tool)
    }
  }
}

test "a size for reference loses only its general tolerance" {
  (bench, plain) = (Bench(full_block), Bench(inch_block))
  expect bench.readings(each("1.250 REF", "(1.250)")) == "_ < 31.75 < _"
  for (quantity, tool) in quantities {
    for form in [
      "@ REF", "@ ref.", "(@)", "( @ )", "(@ REF)", "(@) TYP", "@ TYP REF", "@ REF TYP",
    ] {
      expect bench.reply(form.replace("@", quantity), tool) == plain.reply(quantity, tool)
    }
  }
}

test "a mark isn't read in any other place" {
  bench = Bench(full_block)
  for quantity in ["REF", "()", "(1.250", "1.250)", "(1.250) ± .01", "(1) in^2/(in)", "TYP 1.250"] {
    expect bench.readings(quantity) == unreadable
  }

  expect bench.readings("1.250 REF ± .01") == "refused unknown_unit"
}
