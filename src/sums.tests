// Checks whole replies to amounts that stand side by side.
import ./bench { Bench, Reply, ambiguous, bad_request, inch_block, unreadable }

fn says_to_give_it_once(reply: Reply, outcome: Str = unreadable) -> Bool {
  reply.outcome() == outcome and reply.says("give the size once")
}

test "a size that's given twice is refused" {
  (quantity, tool) = each(
    (`1/4" 6.35 mm`, "0.01 mm"),
    ("1 in 25 mm", "0.01 mm"),
    ("4.5 kg 10 lb", "1 g"),
    ("2 bar 29 psi max", "1 psi"),
    ("18 ft-lb 24.4 Nm ± 5%", "1 Nm"),
    ("2 bar 200 kPa max", "0.1 bar"),
    ("1/4 in 250 thou", "0.01 mm"),
    ("3 ft 36 in", "0.01 mm"),
    (`1'-12"`, "0.01 mm"),
    ("1.5 ft 3 in", "0.01 mm"),
    ("12°-75'", "0.1 deg"),
    ("1 in ± 1/64 in 0.4 mm", "0.01 mm"),
  )
  expect says_to_give_it_once(Bench().reply(quantity, tool))
}

test "a general tolerance that's given twice is a bad request" {
  bench = Bench("{inch_block}\nblock-tolerance: .XXX ±1/4 in 6.35 mm")
  expect says_to_give_it_once(bench.reply("1.250"), bad_request)
}

test "the parts of one size are added up" {
  bench = Bench("origin: UK 1938")
  for (quantity, tool, value) in [
    ("1 m 25 cm", "1 mm", "1250"),
    (`0'-6"`, "1 mm", "152"),
    (`5'-11 7/8"`, "1 mm", "1826"),
    ("1 yd 2 ft 3 in", "1 mm", "1600"),
    (`12°30'15"`, "0.001 deg", "12.504"),
    ("2 ton 3 cwt", "1 kg", "2185"),
  ] {
    expect bench.readings(quantity, tool) == "_ < {value} < _"
  }
}

test "a part is whole by its value, and a mass can be a part of a weight" {
  expect Bench().readings(each("5.0 ft 3 in", "5 0/2 ft 3 in"), "1 in") == "_ < 63 < _"
  expect Bench().readings(each("2 lbf 4 oz", "2 lb 4 ozf"), "1 oz") == "_ < 36 < _"
}

test "a doubtful name in a sum is asked about" {
  expect Bench().readings("1 gal 2 pt", "0.1 l") == ambiguous
}

test "a dash doesn't make a sum of what isn't one" {
  for (quantity, tool) in [
    (`1/4"@6.35 mm`, "0.01 mm"),
    (`6.35 mm@1/4"`, "0.01 mm"),
    ("3 ft@36 in", "0.01 mm"),
    ("16 SWG@.064 in", "0.01 mm"),
    ("1 in ± 1/64 in@0.4 mm", "0.01 mm"),
    (`9' +1'@12" -0`, "0.01 mm"),
    ("2 bar@200 kPa max", "0.1 bar"),
    ("1.5 lb@24 oz", "1 g"),
    (`1°@0'@60"`, "1 arcsec"),
    ("100 °C@212 °F", "1 °C"),
  ] {
    for gap in [" ", "-", " - "] {
      written = quantity.replace("@", gap)
      expect (written, says_to_give_it_once(Bench().reply(written, tool))) == (written, true)
    }
  }
}
