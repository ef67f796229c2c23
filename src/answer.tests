// Checks the figures in a reply, and how they're rounded.
import ./bench { Bench, Reply, bad_request, too_coarse, unreadable, wrong_dimension }

test "a reply has the readings, the exact value, a stock size and what each name was taken for" {
  bench = Bench()
  expect bench.reply("1 3/8 ± 1/64 in", "0.01 mm").text == """
    ok
    value: 34.92
    low: 34.53
    high: 35.32
    unit: mm
    exact: 34.925
    stock: bar
    stock-size: 1 3/8 in
    stock-value: 34.92
    stock-fits: yes
    read: in = inch of 25.4 mm

    """
  expect bench.reply("1 kp/cm2", "1 lbf per sq in").get("unit") == "lbf/in^2"
}

test "limits are rounded inward" {
  bench = Bench()
  expect bench.readings("25 ± 1 mm", "1/64 in") == "61/64 < 63/64 < 1 1/64"
  expect bench.readings(".505/.495 in", "0.02 mm") == "12.58 < 12.70 < 12.82"
  expect bench.readings("-1 in ± 10%", "1 mm") == "-27 < -25 < -23"
  expect bench.readings(`5'-3 1/2" ± 1/8"`, "1 mm") == "1610 < 1613 < 1616"
  expect bench.readings("20-25 lbf ft", "0.5 Nm") == "27.5 < 30.5 < 33.5"
}

test "a limit that's exactly on a reading is kept" {
  bench = Bench()
  expect bench.readings("0.3 ± 0.1 in", "0.01 mm") == "5.08 < 7.62 < 10.16"
  expect bench.readings("1 ± 0.1 rad", "1 mrad") == "900 < 1000 < 1100"
  expect bench.readings("12°30' ± 15'", "0.25 deg") == "12.25 < 12.50 < 12.75"
}

test "a limit that involves pi is rounded inward, and has no exact value" {
  bench = Bench()
  expect bench.readings("30 ± 1 deg", "0.0001 rad") == "0.5062 < 0.5236 < 0.5410"
  expect bench.readings("1 rad ± 1°", "0.01 deg") == "56.30 < 57.30 < 58.29"
  reply = bench.reply("30 deg", "0.0001 rad")
  expect reply.is_ok() and reply.get("exact") is none
}

test "a size or a limit in which pi cancels is exact" {
  bench = Bench()
  expect bench.readings("5° ± 5°", "1 mrad") == "0 < 87 < 174"
  expect bench.readings("30' ± 0.5°", "1 mrad") == "0 < 9 < 17"
  expect bench.readings("1 rad ± 100%", "1 deg") == "0 < 57 < 114"
  expect bench.readings("1 mrad +1 deg -1 mrad", "1 deg") == "0 < 0 < 1"
  expect bench.readings("1 mrad -1 mrad -1 deg", "1 deg") == "0 < 0 < 0"
  expect bench.reply("-30 to 30 deg", "1 mrad").get("exact") == "0"
}

test "the value stays within the limits, even if the nominal size doesn't" {
  bench = Bench()
  expect bench.readings(".03 in max", "0.1 mm") == "_ < 0.7 < 0.7"
  expect bench.readings(".01 in min", "0.2 mm") == "0.4 < 0.4 < _"
  expect bench.readings("1 in -.001 -.003", "0.01 mm") == "25.33 < 25.37 < 25.37"
  expect bench.readings("1/4 in", "0.1 mm") == "_ < 6.4 < _"
}

fn has_too_much_pi(reply: Reply) -> Bool {
  reply.outcome() == "refused too_large" and reply.says("pi to a power")
}

test "a unit with many powers of pi is refused, since it would be slow" {
  bench = Bench()
  powers = List.filled_by(16, i => "1m pi^{15 - i}").join(" ")
  expect has_too_much_pi(bench.reply("{powers} ± 1%", "1 mm/pi^15"))
  expect has_too_much_pi(bench.reply("1 mm", "1 mm rad^3/deg^3"))
  expect bench.readings("1 rad^2", "1 deg^2") == "_ < 3283 < _"
}

test "a tool that's too coarse gets no limits" {
  expect Bench().readings(".2500 ± .0005 in", "0.1 mm") == too_coarse
}

test "dimensions have to agree, in every part" {
  quantity = each("1 sq in", "1 in ± 1 s", "1 ft 3 oz", "1 in to 2 deg", "0 s")
  expect Bench().readings(quantity, "1 mm") == wrong_dimension
}

test "a request needs a quantity, and a tool with a step" {
  bench = Bench()
  expect bench.send("convert").outcome() == bad_request
  expect bench.readings("1 in", each("mm", "0 mm", "-1 mm", "1")) == unreadable
}
