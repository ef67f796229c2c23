import ./bench { Bench, Reply, bad_request, too_coarse, unreadable, wrong_dimension }

test "a reply has the readings, the exact value, a stock size and what each name was taken for" {
  bench = Bench()
  expect bench.reply("1 3/8 ± 1/64 in", "0.01 mm").text == """
    ok
    value: 34.92
    low: 34.53
    high: 35.32
    unit: mm
    exact: 34.925
    stock: bar
    stock-size: 1 3/8 in
    stock-value: 34.92
    stock-fits: yes
    read: in = inch of 25.4 mm

    """
  expect bench.reply("1 kp/cm2", "1 lbf per sq in").get("unit") == "lbf/in^2"
}

test "limits are rounded inward" {
  bench = Bench()
  expect bench.readings("25 ± 1 mm", "1/64 in") == "61/64 < 63/64 < 1 1/64"
  expect bench.readings(".505/.495 in", "0.02 mm") == "12.58 < 12.70 < 12.82"
  expect bench.readings("-1 in ± 10%", "1 mm") == "-27 < -25 < -23"
  expect bench.readings(`5'-3 1/2" ± 1/8"`, "1 mm") == "1610 < 1613 < 1616"
  expect bench.readings("20-25 lbf ft", "0.5 Nm") == "27.5 < 30.5 < 33.5"
}

test "a limit that's exactly on a reading is kept" {
  bench = Bench()
  expect bench.readings("0.3 ± 0.1 in", "0.01 mm") == "5.08 < 7.62 < 10.16"
  expect bench.readings("1 ± 0.1 rad", "1 mrad") == "900 < 1000 < 1100"
  expect bench.readings("12°30' ± 15'", "0.25 deg") == "12.25 < 12.50 < 12.75"
}

test "a limit that involves pi is rounded inward, and has no exact value" {
  bench = Bench()
  expect bench.readings("30 ± 1 deg", "0.0001 rad") == "0.5062 < 0.5236 < 0.5410"
  expect bench.readings("1 rad ± 1°", "0.01 deg") == "56.30 < 57.30 < 58.29"
  reply = bench.reply("30 deg", "0.0001 rad")
  expect reply.is_ok() and reply.get("exact") is none
}

test "a size or a limit in which pi cancels is exact" {
  bench = Bench()
  expect bench.readings("5° ± 5°", "1 mrad") == "0 < 87 < 174"
  expect bench.readings("30' ± 0.5°", "1 mrad") == "0 < 9 < 17"
  expect bench.readings("1 rad ± 100%", "1 deg") == "0 < 57 < 114"
  expect bench.readings("1 mrad +1 deg -1 mrad", "1 deg") == "0 < 0 < 1"
  expect bench.readings("1 mrad -1 mrad -1 deg", "1 deg") == "0 < 0 < 0"
  expect bench.reply("-30 to 30 deg", "1 mrad").get("exact") == "0"
}

test "the value stays within the limits, even if the nominal size doesn't" {
  bench = Bench()
  expect bench.readings(".03 in max", "0.1 mm") == "_ < 0.7 < 0.7"
  expect bench.readings(".01 in min", "0.2 mm") == "0.4 < 0.4 < _"
  expect bench.readings("1 in -.001 -.003", "0.01 mm") == "25.33 < 25.37 < 25.37"
  expect bench.readings("1/4 in", "0.1 mm") == "_ < 6.4 < _"
}

fn has_too_much_pi(reply: Reply) -> Bool {
  reply.outcome() == "refused too_large" and reply.says("pi to a power")
}

test "a unit with many powers of pi is refused, since it would be slow" {
  bench = Bench()
  sum = List.filled_by(16, i => "1m pi^{15 - i}").join(" ")
  expect has_too_much_pi(bench.reply("{sum} ± 1%", "1 mm/pi^15"))
  expect has_too_much_pi(bench.reply("1 mm", "1 mm rad^3/deg^3"))
  expect bench.readings("1 rad^2", "1 deg^2") == "_ < 3283 < _"
}

test "a tool that's too coarse gets no limits" {
  expect Bench().readings(".2500 ± .0005 in", "0.1 mm") == too_coarse
}

test "dimensions have to agree, in every part" {
  quantity = each("1 sq in", "1 in ± 1 s", "1 ft 3 oz", "1 in to 2 deg", "0 s")
  expect Bench().readings(quantity, "1 mm") == wrong_dimension
}

test "a power after N m is the metre's" {
  bench = Bench()
  expect bench.reply("5 N m⁻²", "1 Pa").get("exact") == "5"
  expect bench.reply("5 N/mm", "1 N·m^-1").get("exact") == "5000"
  expect bench.readings("5 N m^2", "1 J^2") == wrong_dimension
  expect bench.reply("5 m.m.²", "1 sq mm").get("exact") == "5"
}

test "a sum's units have to get smaller" {
  expect Bench().readings(each("1/2 in 1/4 in", "3 in 1 ft"), "1 mm") == unreadable
}

test "a request needs a quantity, and a tool with a step" {
  bench = Bench()
  expect bench.send("convert").outcome() == bad_request
  expect bench.readings("1 in", each("mm", "0 mm", "-1 mm", "1")) == unreadable
}

test "half of a tolerance is refused" {
  quantity = each("1 in +1 mm / 2 mm", "1 in +1 mm", "1 in -1 mm", "1 in - F drill")
  expect Bench().readings(quantity, "1 mm") == unreadable
}

test "a dash joins the parts of one size" {
  (quantity, tool, expected) = each(
    ("12°-30'", "0.1 deg", "_ < 12.5 < _"),
    ("45°-30'", "0.1 deg", "_ < 45.5 < _"),
    ("12 deg - 30 min", "0.1 deg", "_ < 12.5 < _"),
    (`45°-30'-36"`, "0.01 deg", "_ < 45.51 < _"),
    ("12°-30' ± 0°-15'", "0.1 deg", "12.3 < 12.5 < 12.7"),
    ("5 ft-6 inches", "1 mm", "_ < 1676 < _"),
    ("5 FEET-6 IN", "1 mm", "_ < 1676 < _"),
    ("2 lb-4 oz", "1 g", "_ < 1021 < _"),
  )
  expect Bench().readings(quantity, tool) == expected
}

test "a size with a dash in it is exact" {
  bench = Bench()
  expect bench.reply(each("5 ft-6 inches", "5 FEET-6 IN"), "1 mm").get("exact") == "1676.4"
  expect bench.reply("2 lb-4 oz", "1 g").get("exact") == "1020.5828325"
}

test "after a deviation's sign, a dash joins only feet and inches" {
  (quantity, tool, expected) = each(
    ("45° +0°-30'", "0.1 deg", "44.5 < 45.0 < 45.0"),
    ("45° -1° -30'", "0.1 deg", "44.0 < 44.5 < 44.5"),
    ("45°-1°/-30'", "0.1 deg", "44.0 < 44.5 < 44.5"),
    ("45°-30' +1°-30'", "0.1 deg", "45.0 < 45.5 < 46.5"),
    ("45°-30'-0°/-30'", "0.1 deg", "45.0 < 45.5 < 45.5"),
    (`45° +3'-36"`, "0.01 deg", "44.99 < 45.00 < 45.05"),
    ("2 lb-4 oz +1 lb-4 oz", "1 oz", "32 < 36 < 52"),
    ("10 ft +1 foot-6 inches -1'-1\"", "1 in", "107 < 120 < 138"),
  )
  expect Bench().readings(quantity, tool) == expected
}

test "minutes and seconds are joined if there are degrees anywhere" {
  expect Bench().readings(each("30 min-36 sec to 1°", "1° to 30'-36 sec"), "0.001 deg")
    == "0.510 < 0.755 < 1.000"
}

test "one minute and one second are parts of an angle too" {
  quantity =
    each("12 degrees 1 minute 1 second", "12 degrees-1 minute-1 second", "12° 1 Min. 1 Sec.")
  expect Bench().reply(quantity, "1 arcsec").get("exact") == "43261"
}

test "a doubtful name in a sum with a dash is asked about" {
  expect Bench().choices("5 ft-6 Zoll", "1 mm", "origin: DE") == ["in", "Prussian Zoll"]
}

test "the parts of a sum aren't taken for deviations" {
  (quantity, tool) = each(
    ("12°-30' - 13°-30'", "0.1 deg"),
    ("13°-30'-12°-30'", "0.1 deg"),
    ("0°-30' - 0°-45'", "0.1 deg"),
    ("12° - 13°-30'", "0.1 deg"),
    ("12°-30' +15'", "0.1 deg"),
    ("8 oz - 1 lb-4 oz", "1 g"),
  )
  expect Bench().readings(quantity, tool) == unreadable
}

test "a dash between different units is refused" {
  (quantity, tool) = each(
    (".500 in - 2 thou", "0.01 mm"),
    ("5'-6", "0.01 mm"),
    ("1 yd-2 ft", "1 mm"),
    ("1 in-2 ft", "1 mm"),
    ("1 in-2 kg", "1 mm"),
    ("5 ft-6 in^2", "1 mm"),
    ("16 SWG-18 AWG", "0.01 mm"),
    ("12°-30", "0.1 deg"),
    ("12 min-30 sec", "1 s"),
    ("1 gal-2 pt", "0.1 l"),
    ("10 °C-20 K rise", "1 °C"),
  )
  expect Bench().readings(quantity, tool) == unreadable
}

test "a slash between different units is refused" {
  quantity = each(".75 in/1.0 ft", "25.0 mm/1.0 in", ".500 in/2.0 thou")
  expect Bench().readings(quantity, "0.01 mm") == unreadable
}

test "a dash within one unit is a range, however it's spelled" {
  bench = Bench()
  expect bench.readings("10°-20°", "0.1 deg") == "10.0 < 15.0 < 20.0"
  expect bench.readings(`1"-2 in`, "0.1 mm") == "25.4 < 38.1 < 50.8"
  expect bench.readings("8 lb/sq in-10 psi", "0.01 bar") == "0.56 < 0.62 < 0.68"
}

test "the origin decides whether a range's two names are one unit" {
  bench = Bench()
  expect bench.readings("1 gal-2 imp gal", "0.1 l", "origin: UK") == "4.6 < 6.8 < 9.0"
  expect bench.readings("1 gal-2 imp gal", "0.1 l", "origin: US") == unreadable
  expect bench.choices("1 gal-2 imp gal", "0.1 l") == ["US gal", "imp gal"]
}

test "a digit after a unit can begin the next part of a sum" {
  (quantity, inches) = each(
    (`5ft0"`, "60"),
    ("5ft0 8/10in", "60.8"),
    ("5ft1 1/2in", "61.5"),
    ("5ft1-1/2in", "61.5"),
    ("5ft2 1/2in", "62.5"),
  )
  expect Bench().reply(quantity, "0.1 in").get("exact") == inches
}

expect Bench().readings("1/4 in2-1/2 in2", "0.01 in2") == "0.25 < 0.38 < 0.50"
expect Bench().readings("1.5 mm2/2.5 mm2", "0.1 mm2") == "1.5 < 2.0 < 2.5"

test "three amounts with two dashes are refused" {
  (quantity, tool) = each(
    ("13° - 12°-30'", "0.1 deg"),
    ("20-25-30 psi", "1 psi"),
    ("1 m-20 cm-5 mm", "1 mm"),
    ("1 h-30 min-15 sec", "1 s"),
    (".250-.001-.003 in", "0.001 mm"),
    (".250 -.001-.003 in", "0.001 mm"),
    (".250 - .001 - .003 in", "0.001 mm"),
    (".250-0-.003 in", "0.001 mm"),
    ("8/10-1-2 psi", "1 psi"),
    ("45° -1°-30'", "0.1 deg"),
    ("45°-1°-30'", "0.1 deg"),
    ("45°-30'-0°-30'", "0.1 deg"),
  )
  expect Bench().readings(quantity, tool) == unreadable
}

test "deviations that are spaced as signs, or have a slash or a plus, are read" {
  bench = Bench()
  expect bench.readings(each(".250 -.001 -.003 in", ".250-.001/-.003 in"), "0.001 mm")
    == "6.274 < 6.324 < 6.324"
  expect bench.readings(".250-.001+.003 in", "0.001 mm") == "6.325 < 6.350 < 6.426"
}

test "a dash in a sum or a mixed number isn't a deviation's minus" {
  bench = Bench()
  expect bench.readings(`12°-30'-36"`, "0.01 deg") == "_ < 12.51 < _"
  expect bench.readings("12°-30' -5' -15'", "0.01 deg") == "12.25 < 12.41 < 12.41"
  expect bench.readings("1-3/8-1-1/2 in", "0.01 mm") == "34.93 < 36.51 < 38.10"
  expect bench.readings(`10 ft -1'-1" -1-1/2"`, "0.5 in") == "107.0 < 118.5 < 118.5"
}

test "a Δ beside a minus isn't taken for a space" {
  bench = Bench()
  expect bench.readings("20Δ-25 -30 °F", "1 °F") == unreadable
  expect bench.readings("20Δ-25Δ-30Δ °F", "1 °F") == unreadable
  expect bench.readings("Δ20 -Δ1 -Δ3 °F", "1 °F") == "17 < 19 < 19"
}

test "a mark for a difference doesn't change how a minus beside it is read" {
  bench = Bench()
  form = each("Δ@ °F", "@ °FΔ", "delta @ °F", "@ °F rise")
  minuses = ["-", " -", "- ", " - "]
  for first in minuses {
    for quantity in ["A{first}B"] + minuses.map(second => "A{first}B{second}C") {
      var marked = quantity, plain = quantity
      for (name, number) in [("A", "9"), ("B", "18"), ("C", "27")] {
        marked = marked.replace(name, form.replace("@", number))
        plain = plain.replace(name, "{number} °F")
      }

      expect bench.reply(marked, "1 °C").unquoted()
        == bench.reply(plain, "1 °C", "kind: difference").unquoted()
    }
  }
}
