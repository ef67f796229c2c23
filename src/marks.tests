// Checks whole replies to quantities that have marks.
import ./bench { Bench, Reply, bad_request, full_block, inch_block, unknown_unit, unreadable }

// Each has a tool that measures it, and some are refused.
const quantities: List<(Text, Text)> = [
  ("1.250", "0.01 mm"),
  ("1.250 in", "0.01 mm"),
  ("1.250 ± .020", "0.01 mm"),
  (".495-.505", "0.01 mm"),
  ("1.250 min", "0.01 mm"),
  ("12/10", "0.01 mm"),
  ("10-32", "0.01 mm"),
  ("R drill", "0.01 mm"),
  ("12°30'", "0.1 deg"),
  ("5 min", "1 s"),
  ("90 lb/(in2)", "1 psi"),
  ("9 °F rise", "1 °C"),
]

test "TYP at the end changes nothing" {
  bench = Bench(each("", full_block))
  for (quantity, tool) in quantities {
    for mark in ["TYP", "typ", "Typ."] {
      expect bench.reply("{quantity} {mark}", tool) == bench.reply(quantity, tool)
    }
  }
}

test "a size for reference loses only its general tolerance" {
  (bench, plain) = (Bench(full_block), Bench(inch_block))
  expect bench.readings(each("1.250 REF", "(1.250)")) == "_ < 31.75 < _"
  for (quantity, tool) in quantities {
    for form in [
      "@ REF", "@ ref.", "(@)", "( @ )", "(@ REF)", "(@) TYP", "@ TYP REF", "@ REF TYP",
    ] {
      expect bench.reply(form.replace("@", quantity), tool) == plain.reply(quantity, tool)
    }
  }
}

test "a diameter is offered stock, and a radius isn't" {
  bench = Bench("{full_block}\nstock: bar")
  for quantity in [".250 DIA", "Ø.250", ".250 dia. TYP"] {
    expect bench.readings(quantity) == "6.23 < 6.35 < 6.47 by .XXX ±.005"
    expect bench.reply(quantity).text
      .contains("stock-size: 1/4 in\nstock-value: 6.35\nstock-fits: yes")
  }

  for quantity in ["R.250", ".250 RAD"] {
    expect bench.readings(quantity) == "6.23 < 6.35 < 6.47 by .XXX ±.005"
    expect not bench.reply(quantity).text.contains("stock")
  }

  expect Bench("{full_block}\nstock: cheese").readings("R.250") == bad_request
}

test "a marked size keeps its own limits" {
  bench = Bench(full_block)
  expect bench.readings(each(".250 DIA ± .002", ".250 ± .002 DIA")) == "6.30 < 6.35 < 6.40"
  expect bench.readings(".06 R MAX") == "_ < 1.52 < 1.52"
  expect bench.readings(each(".06 R MIN", "R.06 MIN", ".06 MIN R")) == "1.53 < 1.53 < _"
}

test "a mark needs no block, and gives no unit" {
  bench = Bench()
  expect bench.readings(`1/4" DIA.`) == "_ < 6.35 < _"
  expect bench.readings(each(".250 DIA", ".06 R MIN", "R.06 MIN")) == unreadable
}

test "a size in the block's millimetres can have a mark" {
  block = "block-unit: mm\nblock-tolerance: up to 6 ±0,1; up to 30 ±0,2; up to 120 ±0,3"
  expect Bench("{block}\norigin: DE 1940").readings("Ø25", "0.001 in")
    == "0.977 < 0.984 < 0.992 by up to 30 ±0,2"
}

fn without_stock(reply: Reply) -> Reply {
  reply.without(["stock", "stock-size", "stock-value", "stock-fits"])
}

// Sizes, and what can follow each.
const lengths: List<(Text, Text)> = [
  (".250", ""),
  ("2", ""),
  ("2-1/2", ""),
  ("3/8", " ± 1/64"),
  ("2", " ± 5%"),
  ("2", "+.1-0"),
  ("2", " -.1 -.2"),
  ("2", "-.1 -.2"),
  (".495", "/.505"),
  (".495", "-.505"),
  ("1.495", "/.505"),
  ("1,500", "/2,000"),
  ("10", "-32"),
  ("1", " to 2"),
  ("12/10", ""),
  (".06", " max"),
  ("2 mm ", " min"),
  (`5'-3 1/2"`, " ± 1/16"),
  ("No. 30 drill ", ""),
  ("#30 drill ", ""),
  ("R drill ", "± 2 thou"),
]

test "a mark before the size, after it or after its tolerance changes no figure" {
  bench = Bench(full_block)
  (mark, is_radius) = each(
    ("Ø", false),
    ("ø", false),
    ("⌀", false),
    ("DIA", false),
    ("dia.", false),
    ("R", true),
    ("r", true),
    ("RAD", true),
    ("Rad.", true),
  )
  for (size, rest) in lengths {
    plain = bench.reply(size + rest)
    expected = if is_radius { without_stock(plain) } else { plain }
    var marked: List<Text> = ["{mark} {size}{rest}", "{size} {mark}{rest}", "{size}{rest} {mark}"]
    if not size[0].is_letter() and not mark.ends_with(".") { marked.push("{mark}{size}{rest}") }
    for quantity in marked {
      expect bench.reply(quantity) == expected
      expect bench.reply("{quantity} TYP") == expected
      expect bench.reply("({quantity})") == bench.reply("{quantity} REF")
    }
  }
}

test "R is still a drill, and rad still an angle" {
  bench = Bench(full_block)
  expect bench.readings(each("R drill", "letter R drill")) == "_ < 8.61 < _"
  expect bench.reply("R drill").text.contains("stock-size: ")
  expect bench.readings("F drill to R drill") == "6.53 < 7.57 < 8.61"
  expect bench.readings(each("1 mm rad/deg", "1 mm rad per deg", "1 mm deg^-1 rad"))
    == "_ < 57.30 < _"
  expect bench.readings("1 rad2", "1 deg2") == "_ < 3283 < _"
}

test "R before a drill's letter is a radius" {
  reply = Bench("origin: US 1942").reply("R letter F drill")
  expect reply.get("value") == "6.53" and reply.get("stock") is none
}

test "a diameter or a radius is marked only on a tool for lengths" {
  bench = Bench(full_block)
  expect bench.readings(each("Ø90 psi", "90 psi Ø", "R 90 psi", "R.5 psi"), "1 psi") == unreadable
  expect bench.readings(each("90 psi DIA", "90 psi R"), "1 psi") == unknown_unit
}

test "a size has one mark at most, and none inside it or its tolerance" {
  bench = Bench(full_block)
  for quantity in [
    "Ø",
    "R",
    "Ø.250 DIA",
    "R.250 DIA",
    ".250 R R",
    "1 DIA 1/4",
    `5' R 3"`,
    ".250 DIA mm",
    ".250 ± R .002",
    ".250 +.002 DIA -.001",
  ] {
    expect bench.readings(quantity) == unreadable
  }
}

test "a dash after a mark doesn't make the size negative" {
  bench = Bench(full_block)
  expect bench.readings(each("R-16 in", "R - .5", "Ø-.250", "(DIA.-1/4)")) == unreadable
  expect bench.readings("R -.250") == "-6.47 < -6.35 < -6.23 by .XXX ±.005"
}

test "a mark isn't read in any other place" {
  bench = Bench(full_block)
  for quantity in ["REF", "()", "(1.250", "1.250)", "(1.250) ± .01", "(1) in^2/(in)", "TYP 1.250"] {
    expect bench.readings(quantity) == unreadable
  }

  expect bench.readings("1.250 REF ± .01") == unknown_unit
}
