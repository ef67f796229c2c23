// Checks what each form of unit and tolerance is parsed to.
import ./bench { Bench, wrong_dimension }
import ./names { Origin }
import ./refusal { Refusal }
import ./supplied

fn Term.outline(self) -> Text {
  ([@numeral] + @unit.map(factor => "{factor.name}^{factor.power}")).join(" ").replace("^1", "")
}

fn term(text: Str) -> Text {
  tables = supplied.load()
  parse_term(tokens.split(text), Glossary { tables, origin: Origin {} }).outline()
}

test "a compound unit is read in each of its forms" {
  expect term(each("5 lb/sq.in.", "5 lb per square in", "5lb/in²", "5 lb in^-2", "5 lb/(in2)"))
    == "5 lb in^-2"
  expect term(each("2 ft-lb", "2 ft lb", "2 ft.lb.", "2 ft*lb", "2 ft·lb")) == "2 ft lb"
  expect term("20 per in") == "20 in^-1"
  expect term("3 CU FT") == "3 FT^3"
}

test "all that follows a slash is below the line" {
  expect term(each(".5 lb/hp hr", ".5 lb/hp/hr", ".5 lb/hp-hr", ".5 lb/(hp hr)"))
    == ".5 lb hp^-1 hr^-1"
}

test "a power after N m is the metre's" {
  bench = Bench()
  expect bench.reply("5 N m⁻²", "1 Pa").get("exact") == "5"
  expect bench.reply("5 N/mm", "1 N·m^-1").get("exact") == "5000"
  expect bench.readings("5 N m^2", "1 J^2") == wrong_dimension
  expect bench.reply("5 m.m.²", "1 sq mm").get("exact") == "5"
}

test "a malformed term is refused" {
  text =
    each("", "in", "5", "5 lb/", "5 lb per", "5 lb/(in", "5 a/(b/c)", "5 sq", "5 sq in2", "5 in 6")
  expect term(text) fails Refusal { reason: :unreadable, .. }
}

test "a unit's powers are limited" {
  expect term("1 in^8/ft^8") == "1 in^8 ft^-8"
  expect term("1 in^8/ft^9") fails Refusal { reason: :too_large, .. }
}

fn Amount.outline(self) -> Text {
  "{if @is_negative { "-" } else { "" }}[{@terms.map(term => term.outline()).join(", ")}]"
}

fn quantity(text: Str) -> Text {
  tables = supplied.load()
  glossary = Glossary { tables, origin: Origin {} }
  Quantity { amount, spread, .. } = parse_quantity(tokens.split(text), glossary)
  amount.outline() + match spread {
    :unstated => ""
    :maximum => " max"
    :minimum => " min"
    :up_to(other) => " to {other.outline()}"
    :deviations(first, second) => " {first.outline()} {second.outline()}"
    :percent(percent) => " {percent}%"
  }
}

test "a tolerance is read in each of its forms" {
  expect quantity(each("2 ± .1 in", "2 in +/- .1", "2in -.1 +.1in", "2 -.1/+.1 in"))
    == "[2 in] -[.1 in] [.1 in]"
  expect quantity("2 in +0-1/64") == "[2 in] [] -[1/64 in]"
  expect quantity("2 in +3 thou +1 thou") == "[2 in] [3 thou] [1 thou]"
  expect quantity("90 psi ± 5%") == "[90 psi] 5%"
  expect quantity(
    each("1.5 to 2.5 in", "1.5-2.5 in", "1.5 in - 2.5 in", "1.5/2.5 in", "1.5 in/2.5 in")
  ) == "[1.5 in] to [2.5 in]"
  expect quantity("-5 TO -3 mm") == "-[5 mm] to -[3 mm]"
  expect quantity(".01 in MAX.") == "[.01 in] max"
}

test "min is a limit only after a whole unit" {
  expect quantity("2 in min") == "[2 in] min"
  expect quantity("2 min") == "[2 min]"
  expect quantity(each("2 ft/min", "2 ft per min")) == "[2 ft min^-1]"
  expect quantity("2 ft/min min") == "[2 ft min^-1] min"
}

test "marks are feet and inches, except beside degrees" {
  expect quantity(each(`5'-3 1/2"`, `5' 3½"`, `5'3-1/2"`)) == `[5 ', 3 1/2 "]`
  expect quantity(`5'-0" +1/4" -0`) == `[5 ', 0 "] [1/4 "] []`
  expect quantity(`12°30'15"`) == "[12 °, 30 arcmin, 15 arcsec]"
  expect quantity("12 deg ± 30 min") == "[12 deg] -[30 arcmin] [30 arcmin]"
}

test "a tolerance that could be read in two ways is refused" {
  text = each(
    ".500 -.002 in",
    ".500-.002 in",
    "20 -25 lb",
    "5 ft + 3 in",
    "1/2.5 in",
    "5 ft 3 in ± 1/8",
    "5 ft 3",
    "1 2 in",
    "2 ± .1",
    "2 in ± .1 max",
    "2 in +.1 -.1 +.1",
    "2 in ± -1",
    "max",
  )
  expect quantity(text) fails Refusal { reason: :unreadable, .. }
}
