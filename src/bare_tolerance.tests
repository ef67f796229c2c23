// Checks whole replies to tolerances that have no unit of their own.
import ./bench { Bench, inch_block }

fn asks_for_a_unit(reply: Str) -> Bool {
  reply.starts_with("refused\nreason: unreadable\n") and reply.contains("needs a unit")
}

test "a bare tolerance isn't taken in feet or metres" {
  bench = Bench(each("", inch_block, "block-unit: mm", "block-unit: ft"))
  quantity = each("5' ± 1/16", "5' +1/8 -0", "2 m ± 5", "5000 ft ± 50")
  expect asks_for_a_unit(bench.reply(quantity, "0.5 mm"))
}

test "a tolerance is still read with its own unit, the block's, or a size's that's small" {
  for (quantity, tool, block, expected) in [
    (`5' ± 1/16"`, "0.5 mm", "", "1522.5 < 1524.0 < 1525.5"),
    (`5'-0" ± 1/16`, "0.5 mm", inch_block, "1522.5 < 1524.0 < 1525.5"),
    (`5' +1/8" -0`, "0.5 mm", "", "1524.0 < 1524.0 < 1527.0"),
    ("5000 ± 50 ft", "1 m", "", "1509 < 1524 < 1539"),
    ("25 ft-lb ± 2", "1 Nm", "", "32 < 34 < 36"),
    ("1.250 in ± .005", "0.01 mm", "", "31.63 < 31.75 < 31.87"),
  ] {
    expect Bench(block).readings(quantity, tool) == expected
  }
}
