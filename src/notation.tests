fn Term.outline(self) -> Text {
  ([@numeral] + @unit.map(factor => "{factor.name}^{factor.power}")).join(" ").replace("^1", "")
}

fn term(text: Str) -> Text { parse_term(tokens.split(text)).outline() }

test "a compound unit is read in each of its forms" {
  expect term(each("5 lb/sq.in.", "5 lb per square in", "5lb/in²", "5 lb in^-2", "5 lb/(in2)"))
    == "5 lb in^-2"
  expect term(each("2 ft-lb", "2 ft lb", "2 ft.lb.", "2 ft*lb", "2 ft·lb")) == "2 ft lb"
  expect term("20 per in") == "20 in^-1"
  expect term("3 CU FT") == "3 FT^3"
}

test "all that follows a slash is below the line" {
  expect term(each(".5 lb/hp hr", ".5 lb/hp/hr", ".5 lb/hp-hr", ".5 lb/(hp hr)"))
    == ".5 lb hp^-1 hr^-1"
}

test "a malformed term is refused" {
  text =
    each("", "in", "5", "5 lb/", "5 lb per", "5 lb/(in", "5 a/(b/c)", "5 sq", "5 sq in2", "5 in 6")
  expect term(text) fails Refusal { reason: :unreadable, .. }
}

test "a unit's powers are limited" {
  expect term("1 in^8/ft^8") == "1 in^8 ft^-8"
  expect term("1 in^8/ft^9") fails Refusal { reason: :too_large, .. }
}
