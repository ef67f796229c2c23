// Checks whole replies to tolerances that have no unit of their own.
import ./bench { Bench, Reply, inch_block, too_coarse, unreadable }
import ./supplied

fn asks_for_a_unit(reply: Reply) -> Bool {
  reply.outcome() == unreadable and reply.says("needs a unit")
}

test "a bare tolerance isn't taken in feet or metres" {
  bench = Bench(each("", inch_block, "block-unit: mm", "block-unit: ft"))
  quantity = each("5' ± 1/16", "5' +1/8 -0", "2 m ± 5", "5000 ft ± 50")
  expect asks_for_a_unit(bench.reply(quantity, "0.5 mm"))
}

test "a tolerance is still read with its own unit, the block's, or a size's that's small" {
  for (quantity, tool, block, expected) in [
    (`5' ± 1/16"`, "0.5 mm", "", "1522.5 < 1524.0 < 1525.5"),
    (`5'-0" ± 1/16`, "0.5 mm", inch_block, "1522.5 < 1524.0 < 1525.5"),
    (`5' +1/8" -0`, "0.5 mm", "", "1524.0 < 1524.0 < 1527.0"),
    ("5000 ± 50 ft", "1 m", "", "1509 < 1524 < 1539"),
    ("25 ft-lb ± 2", "1 Nm", "", "32 < 34 < 36"),
    ("1.250 in ± .005", "0.01 mm", "", "31.63 < 31.75 < 31.87"),
  ] {
    expect Bench(block).readings(quantity, tool) == expected
  }
}

// Every length in the tables and some other units, with a tool's unit for each row, and whether
// they're lengths of a foot or more.
const units: List<(Text, Text, Bool)> = [
  (
    "ft|'|FEET|yd|m|METRES|km|mi|statute mile|mile|nmi|Admiralty mile|old US nmi|arshin",
    "mm",
    true,
  ),
  ("ft^1|sq ft/in|in ft/in|ft pi|m/pi|mph s", "mm", true),
  (`in|"|thou|mil|dm|cm|mm|um|shaku|sun|vershok|liniya|Prussian Zoll`, "mm", false),
  ("sq in/ft|in pi|ft/pi", "mm", false),
  ("sq ft|m²", "mm²", false),
  ("ft/min|km/h", "mm/s", false),
  ("ft-lb|m kgf", "Nm", false),
  ("long ton|kg", "g", false),
]

test "a bare tolerance takes its size's unit unless that's a length of a foot or more" {
  bench = Bench("origin: US 1942\n{each("", inch_block, "block-unit: m")}")
  (size, number) =
    each(("0", "1"), ("255", "256"), ("2.5", ".005"), ("5 1/2", "1/16"), ("5", "2 1/16"))
  for (spellings, tool_unit, is_large) in units {
    tool = "0.001 {tool_unit}"
    for unit in spellings.split('|') {
      // In each of these, ~ is a unit that's left out and @ is one that's written.
      for (quantity, borrows_from_size) in [
        ("S @ ± N~", true),
        ("S @ +N~ -0", true),
        ("S @ +0/-N~", true),
        ("S @ -1~ -N~", true),
        ("S @ +N~ -1 @", true),
        ("(S @ +1 @ -N~) TYP", true),
        ("S @ ± 0~", false),
        ("S @ +0.00 -0", false),
        ("S @ +N @ -0", false),
        ("S @ ± N%", false),
        ("S @ to 300~", false),
        ("S~ - 300 @", false),
      ] {
        written = quantity.replace("S", size).replace("N", number).replace("@", unit)
        bare = bench.reply(written.replace("~", ""), tool)
        if is_large and borrows_from_size {
          expect (written, asks_for_a_unit(bare)) == (written, true)
        } else {
          expect (written, bare) == (written, bench.reply(written.replace("~", " {unit}"), tool))
          expect bare.is_ok() or bare.outcome() == too_coarse
        }
      }
    }
  }
}

test "a size with no unit of its own lends none" {
  expect Bench().readings(each("5000 +50 -20 ft", "5000 +50 ft -20"), "1 ft")
    == "4980 < 5000 < 5050"
  expect Bench("block-unit: m").readings("2 ± .5", "1 mm") == "1500 < 2000 < 2500"
}

test "nothing is asked about a size whose tolerance needs a unit" {
  quantity = each("8/10 ft ± 1", "5 ft ± 2/3", "1,500 m ± 5", "5 m ± 1,500")
  expect asks_for_a_unit(Bench().reply(quantity))
}

test "tables with no foot go by the metre, and with neither they lend no length" {
  (rows, lends) = each(
    ("m,[length],,,\nx,0.3047 m,,,", true),
    ("m,[length],,,\nx,0.3048 m,,,", false),
    ("x,[length],,,", false),
  )
  reply = Bench(tables: supplied.load(supplied.only_units(rows))).reply("5 x ± 1", "1 x")
  expect if lends { reply.is_ok() } else { asks_for_a_unit(reply) }
}
