// Checks the stock size that a reply offers.
import ./bench { Bench, bad_request, too_coarse }

fn offer(quantity: Str, list: Str, tool: Str = "0.01 mm") -> Text {
  reply = Bench("stock: {list}").reply(quantity, tool)
  if not reply.is_ok() { return reply.outcome() }
  ["stock-size", "stock-value", "stock-fits"].map(name => reply.get(name) else "_").join(", ")
}

test "the nearest stock size is offered, and judged if there's a tolerance" {
  expect offer("17 SWG", "sheet") == "1.5 mm, 1.50, _"
  expect offer("17 SWG ± .004 in", "sheet") == "1.5 mm, 1.50, yes"
  expect offer("17 SWG ± .002 in", "sheet") == "1.5 mm, 1.50, no"
  expect offer("18 mm", "wire") == "0.041 in, 1.04, _"
  expect offer("4.5 mm", "sheet", "0.001 in") == "0.125 in, 0.125, _"
  expect offer("45 mm", "bar") == "40 mm, 40.00, _"
  expect offer("2000 cmil", "cable", "0.01 sq mm") == "1.0 mm^2, 1.00, _"
}

test "a size that fits is offered before a nearer one that doesn't" {
  expect offer("1.52 mm", "sheet") == "1.5 mm, 1.50, _"
  expect offer("1.52 mm min", "sheet") == "0.063 in, 1.60, yes"
}

test "a size fits by the drawing's limits, and not by what the tool shows" {
  expect offer(".0631 to .0632 in", "sheet", "0.0001 in") == "0.063 in, 0.0630, no"
  expect offer("1.59 to 1.60 mm", "sheet") == "0.063 in, 1.60, no"
}

test "a size that's exactly on a limit fits, even if there's pi in both" {
  expect offer("1.0 mm^2 max", "cable", "1 cmil") == "1.0 mm^2, 1974, yes"
  expect offer("1.5 to 2 mm^2", "cable", "1 cmil") == "1.5 mm^2, 2960, yes"
}

test "a list offers only what the tool measures, and has to exist" {
  expect offer("1 lb", "sheet", "1 g") == "_, _, _"
  expect offer("1 mm", "cheese") == bad_request
}

test "a list that doesn't exist is refused only once the tool has a reading" {
  bench = Bench("stock: cheese")
  expect bench.readings("1.250 ± .005 in", "1 mm") == too_coarse
  expect bench.readings("1.250 ± .005 in", "0.01 mm") == bad_request
}
