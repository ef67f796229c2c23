// Checks whole replies to requests that have a title block.
import ./bench { Bench, inch_block }

const unreadable = "refused unreadable"
const bad_request = "refused bad_request"

test "a number that lacks a unit takes the block's" {
  bench = Bench(inch_block)
  expect bench.readings(each("1.250", "1 1/4", "1-1/4")) == "_ < 31.75 < _"
  expect bench.readings("1.250 ± 2 thou") == "31.70 < 31.75 < 31.80"
  expect bench.readings("1.250 ± .020") == "31.25 < 31.75 < 32.25"
  expect bench.readings("1.250 max") == "_ < 31.75 < 31.75"
  expect bench.readings(`5'-3 1/2" ± 1/16`, "0.1 mm") == "1611.4 < 1612.9 < 1614.4"
  expect bench.reply("1.250").ends_with("\nread: in = inch of 25.4 mm\n")
}

test "a bare quantity gets the reply that it has with the block's unit written out" {
  (unit, origin) = each(("in", "US 1942"), (`"`, ""), ("mm", "FR"), ("Zoll", "DE 1940"))
  bench = Bench("block-unit: {unit}", origin)
  plain = Bench("", origin)
  for form in [
    "1.250 @",
    "-2 @",
    "1,250 @",
    "12/10 @",
    "1.495/.505 @",
    "1,500/2,000 @",
    ".495-.505 @",
    "0,5 - 1,5 @",
    "-1.5-2.5 @",
    ".495/.505 @",
    "10 to 32 @",
    "8/10 @ ± 2 thou",
    "2 @ ± 5%",
    "2 +.1 -0 @",
    "2 @ +0 -0",
    "2 @ min",
    "-2 @ MINIMUM",
    "2 @ ± 1 cm 2 mm",
    "6 @ to 1'-2\"",
    "1 ft 3 cm +1 @ -2 @",
    "2 @ ± 30 arcmin",
  ] {
    expect bench.reply(form.replace("@", "")) == plain.reply(form.replace("@", unit))
  }
}

test "a number that can share a unit still does" {
  bench = Bench(inch_block)
  expect bench.readings("25 ± .1 mm") == "24.90 < 25.00 < 25.10"
  expect bench.readings(each("1.250 +2 -1 thou", "1.250 +2 thou -1")) == "31.73 < 31.75 < 31.80"
  expect bench.readings("16 SWG ± .004") == unreadable
}

test "a bare deviation doesn't take the block's unit beside a deviation in another" {
  bench = Bench(inch_block)
  expect bench.readings(each("1.250 in +2 -1 thou", "1.250 in +2 thou -1", "1 in +.1 -.2 mm"))
    == unreadable
  expect bench.readings(`5'-3" +1/16 -1/32"`, "0.1 mm") == "1599.5 < 1600.2 < 1601.7"
}

test "a thread and a bare part of a sum take no unit" {
  bench = Bench(inch_block)
  for quantity in ["1/4-28", "10-32", "10 - 32", ".250-28", "1-2.5", "6/32-40", "5' 6", "5'-6"] {
    expect bench.readings(quantity) == unreadable
  }
}

test "min is a time after a bare number, unless there's a block and the tool is for lengths" {
  expect Bench(inch_block).readings("1.250 MIN") == "31.75 < 31.75 < _"
  expect Bench(inch_block).readings("2 min", "1 s") == "_ < 120 < _"
  expect Bench(inch_block).readings("5 ft 3 min") == "refused wrong_dimension"
  expect Bench("").readings("1.250 MIN") == "refused wrong_dimension"
}

test "the block's unit is read by the origin" {
  expect Bench("block-unit: Zoll", "").choices("1 in ± .01")
    == ["in = inch of 25.4 mm", "Prussian Zoll = Prussian inch"]
  expect Bench("block-unit: Zoll", "DE 1940").readings("1") == "_ < 25.40 < _"
}

test "a block's unit has to be a length, whatever the quantity" {
  bench = Bench("block-unit: {each("psi", "", "sq in", "SWG", "cubit", "1 in", "in^17", "é")}")
  for quantity in ["1 in ± .01", "12/10", "?"] { expect bench.readings(quantity) == bad_request }
}

const pieces: List<Text> = [
  "1", "16", ".5", "2,5", "3/8", "0", " in", " in", " mm", " thou", "'", "\"", "°", " min", " s",
  " rad", " SWG", " drill", "-", " -", " +", " ± ", "/", " to ", "%", " max", " ",
]

test "a block's unit changes no reply that's ok without it" (jumbles: [[u8]]) {
  plain = Bench("")
  bench = Bench("block-unit: {each("in", "mm")}")
  for jumble in jumbles {
    rest = jumble.first_items(5).map(piece => pieces[piece % pieces.size]).join("")
    for start in ["2", "2 in", "2 min", "2 in ± 1", "2 +1 -", "1.5-2.5", "2°"] {
      for tool in ["0.01 mm", "1 s", "0.1 deg"] {
        expected = plain.reply(start + rest, tool)
        if expected.starts_with("ok\n") { expect bench.reply(start + rest, tool) == expected }
      }
    }
  }
}
