// Checks whole replies to numbers that follow # or No.
import ./bench { Bench }

test "a screw's number isn't read as a length" {
  quantity = each(`#10-3/4"`, "No. 6 3/8 in", "#10 in", "1 in ± #10 thou")
  expect Bench("").readings(quantity) == "refused unreadable"
}

test "a gauge or drill number is still read, or asked about" {
  bench = Bench("")
  expect bench.readings("#10") == "refused ambiguous"
  expect bench.readings("#30 drill") == "_ < 3.26 < _"
  expect bench.readings("No. 16 SWG ± .004 in") == "1.53 < 1.63 < 1.72"
}
