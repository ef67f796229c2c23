// Checks the questions about numbers that could be read in two ways, and the choices that they
// offer.
import ./bench {
  Bench, Reply, ambiguous, inch_block, unknown_gauge, unknown_unit, unreadable, wrong_dimension,
}
import ./numeral
import ./ratio { Ratio }
import ./writing { GaugeNumber, Thousandths, british, decimal, has_limits, inches, pick }

test "two whole numbers with a slash are asked about" {
  bench = Bench()
  expect bench.choices("8/10 psi", "0.01 bar") == ["8 to 10", "0 8/10"]
  expect bench.choices("30/32 psi", "0.01 bar") == ["30 to 32", "0 30/32"]
  expect bench.choices(each("9 psi ± 2/3", "9 psi +2/3 -0", "9 psi ± 2/3%"), "0.01 bar")
    == ["2 to 3", "0 2/3"]
  expect bench.readings("8 to 10 psi", "0.01 bar") == "0.56 < 0.62 < 0.68"
}

test "a usual fraction, a gauge number and a tool's step aren't asked about" {
  (quantity, tool, value) = each(
    ("15/16 in", "0.01 mm", "23.81"),
    ("1/10 in", "0.01 mm", "2.54"),
    ("0 8/10 mm", "0.01 mm", "0.80"),
    ("3/0 AWG", "0.01 mm", "10.40"),
    ("4/0 AWG", "0.01 mm", "11.68"),
    ("3/18446744073709551616 mm", "0.01 mm", "0.00"),
    ("1 in", "2/100 mm", "25 2/5"),
  )
  expect Bench().reply(quantity, tool).get("value") == value
}

test "a fraction that could be a range is refused" {
  bench = Bench()
  expect bench.readings(each("20/25 lb", "90/100 psi", "2/3 in")) == ambiguous
  expect bench.readings("0 20/25 lb", "0.1 lb") == "_ < 0.8 < _"
  expect bench.readings("13/16 in", "1/48 in") == "_ < 13/16 < _"
  expect bench.readings("1/3 in", "1/48 in") == "_ < 1/3 < _"
}

test "a zero below the line is unreadable, except in a gauge" {
  expect Bench().readings(each("0/0 in", "3/0 in", "20/0 in", "8/00 in", "1 in ± 2/0%"), "1 mm")
    == unreadable
}

test "both choices for a falling pair of numbers can be used" {
  bench = Bench()
  expect bench.choices("12/10 mm", "0.01 mm")
      .map(choice => bench.readings("{choice} mm", "0.01 mm"))
    == ["10.00 < 11.00 < 12.00", "_ < 1.20 < _"]
}

test "a slash makes only the fractions that a drawing would have, wherever it is" {
  bench = Bench(british)
  (place, follows_feet) = each(
    ("@ in", false),
    ("@ in max", false),
    (`5'-@"`, true),
    ("0 to @ in", false),
    ("99 ± @ in", false),
    ("99 in +0 -@", false),
    ("99 in ± @%", false),
  )
  for top in 0..=33 {
    for bottom in 0..=33 {
      answer = bench.reply(place.replace("@", "{top}/{bottom}"), "0.01 mm")
      is_a_foot_or_more = top >= 12 * bottom
      if bottom == 0 or (follows_feet and is_a_foot_or_more) {
        expect answer.outcome() == unreadable
      } else if top == 1 or (top % 2 == 1 and bottom is 1 | 2 | 4 | 8 | 16 | 32) {
        mixed = "{top / bottom} {top % bottom}/{bottom}"
        expect answer.is_ok()
        expect answer == bench.reply(place.replace("@", mixed), "0.01 mm")
      } else {
        expect answer.outcome() == ambiguous
      }
    }
  }
}

// The replies that the choices get, when each is sent in place of `written`.
fn replies_to_choices(bench: Bench, place: Str, written: Str) -> List<Reply> {
  bench.choices(place.replace("@", written), "0.001 mm")
    .map(choice => bench.reply(place.replace("@", choice), "0.001 mm"))
}

type Bottom = Int where 1 <= it <= 100

test "each choice for a size is accepted, and means what was offered" (half: u8, bottom: Bottom) {
  bench = Bench(british)
  top = 2 * Int(half)

  // In a sum, a part before the last has to be whole, and inches have to be less than a foot.
  is_whole = top % bottom == 0
  is_under_a_foot = top < 12 * bottom

  // Each place has its nominal size as a fraction, in tenths of a millimetre over `bottom`, and
  // whether the fraction can stand there. One that can't isn't offered.
  for (place, size, can_stand) in [
    ("@ mm", 10 * top, true),
    ("@ ± 1 mm", 10 * top, true),
    ("@ mm +1 -0", 10 * top, true),
    ("@ mm max", 10 * top, true),
    ("@ to 600 mm", 5 * top + 3000 * bottom, true),
    ("@-600 mm", 5 * top + 3000 * bottom, true),
    ("600 to @ mm", 5 * top + 3000 * bottom, true),
    ("@ cm 3 mm", 100 * top + 30 * bottom, is_whole),
    (`1'-@"`, 254 * top + 3048 * bottom, is_under_a_foot),
    ("1ft@in", 254 * top + 3048 * bottom, is_under_a_foot),
  ] {
    if not can_stand {
      expect bench.readings(place.replace("@", "{top}/{bottom}"), "0.001 mm") == unreadable
      continue
    }

    var replies = replies_to_choices(bench, place, "{top}/{bottom}")
    fraction = replies.pop() else panic("there's no choice")
    expect fraction.get("exact") == numeral.write_exactly(Ratio.of(size, 10 * bottom))
    if place == "@ mm" {
      expect fraction.get("low") is none
      expect replies[..] is [range]
        and range.text.contains("low: {min(top, bottom)}.000\nhigh: {max(top, bottom)}.000\n")
    } else {
      expect replies.is_empty()
    }
  }
}

test "a gauge is offered only as a range" (half: GaugeNumber, bottom: GaugeNumber) {
  bench = Bench(british)
  top = 2 * half
  for (prefix, gauge) in [("", "S.W.G."), ("", "gauge"), ("No. ", "B & S"), ("#", "drill")] {
    expect replies_to_choices(bench, "{prefix}@ {gauge}", "{top}/{bottom}")
      == [bench.reply("{top} to {bottom} {gauge}", "0.001 mm")]
    expect replies_to_choices(bench, "@ to 20 {gauge}", "{top}/{bottom}").is_empty()
  }
}

test "a second limit that may have lost its whole part is asked about" {
  bench = Bench()
  offered = bench.choices("1.495/.505 in", "0.01 mm")
  expect offered == ["1.495 to 1.505", "1.495 to 0.505"]
  expect offered.map(choice => bench.readings("{choice} in", "0.01 mm"))
    == ["37.98 < 38.10 < 38.22", "12.83 < 25.40 < 37.97"]
  expect bench.choices(`1.505"/.495"`, "0.01 mm") == ["1.505 to 1.495", "1.505 to 0.495"]
  expect bench.choices("2.002/.998 in", "0.01 mm") == ["2.002 to 2.998", "2.002 to 0.998"]
  expect bench.choices("1.25/.75 in", "0.01 mm") == ["1.25 to 1.75", "1.25 to 0.75"]
}

test "other limits are read as they're written" {
  bench = Bench()
  expect bench.readings(each("1.002/.998 in", ".998/1.002 in"), "0.01 mm")
    == "25.35 < 25.40 < 25.45"
  expect bench.readings("1.24/.75 in", "0.01 mm") == "19.05 < 25.27 < 31.49"
  expect bench.readings(each("1.495/0.505 in", "1.495 to .505 in"), "0.01 mm")
    == "12.83 < 25.40 < 37.97"
}

test "a shortened limit isn't asked about if neither choice could be used" {
  bench = Bench()
  quantity = each("1.495/.505", "1.495/.505 in max", "1.495/.505 in ± .001", "1.495 in/.505 mm")
  expect bench.readings(quantity, "0.01 mm") == unreadable
  expect bench.readings("1.5/.5 SWG", "0.01 mm") == unknown_gauge
}

test "a second limit with no whole part is read as written only if it's near the first" (
  whole: u8,
  first_part: Thousandths,
  second: Thousandths,
  draws: [u8; 4],
) {
  bench = Bench(british)
  unit = pick(inches, draws[0])
  slash = pick("/| / |\u{2044}", draws[1])
  form = pick("A/B @|A @/B|A @/B @", draws[2]).replace("/", slash)
  point = pick(".|·", draws[3])
  for first in [
    first_part,
    1000 + first_part,
    1000 * Int(whole) + first_part,
    999,
    1000,
    second + 499,
    second + 500,
  ] {
    restored = first - first % 1000 + second
    for start in [decimal(first), decimal(first).replace(".", ",")] {
      place = form.replace("A", start).replace("B", "{point}{second.zero_pad(3)}")
      answer = bench.reply(place.replace("@", unit), "0.001 in")
      if first >= 1000 and first - second >= 500 {
        offered = answer.choices().map(choice => bench.reply("{choice} {unit}", "0.001 in"))
        expect offered[..] is [shortened, as_written]
          and has_limits(shortened, first, restored)
          and has_limits(as_written, first, second)
      } else if first >= 1000 and start.has(',') {
        end = ".{second.zero_pad(3)}"
        expect answer.choices() == ["{first} to {end}", "{decimal(first)} to {end}"]
      } else {
        expect has_limits(answer, first, second)
      }
    }

    for end in ["{slash}{decimal(second)}", " to {point}{second.zero_pad(3)}"] {
      expect has_limits(bench.reply("{decimal(first)}{end} {unit}", "0.001 in"), first, second)
    }
  }
}

test "a doubtful comma in limits with a slash offers two whole ranges" {
  bench = Bench()
  speeds = bench.choices("1,500/2,000 rpm", "1 rpm")
  expect speeds == ["1500 to 2000", "1.500 to 2.000"]
  expect speeds.map(choice => bench.readings("{choice} rpm", "1 rpm"))
    == ["1500 < 1750 < 2000", "2 < 2 < 2"]
  sizes = bench.choices("1,002/.998 in", "0.01 mm")
  expect sizes == ["1002 to .998", "1.002 to .998"]
  expect sizes.map(choice => bench.readings("{choice} in", "0.01 mm"))
    == ["25.35 < 12738.07 < 25450.80", "25.35 < 25.40 < 25.45"]
  expect bench.choices("0,998/1,002 in", "0.01 mm") == ["0,998 to 1002", "0,998 to 1.002"]
}

test "other questions about numbers with commas keep their choices" {
  bench = Bench()
  expect bench.choices("1,495/.505 in", "0.01 mm") == ["1.495 to 1.505", "1.495 to 0.505"]
  expect bench.choices("1,500 to 2,000 rpm", "1 rpm") == ["1500", "1.500"]
  expect bench.choices("1,500/2,000 gal", "1 l") == ["US gal", "imp gal"]
}

// A limit as it's written, and its size in thousandths with each reading of a doubtful comma.
fn ways_to_write(thousandths: Int) -> List<(Text, Int, Int)> {
  as_thousands = if 1000 <= thousandths { 1000 * thousandths } else { thousandths }
  [
    (decimal(thousandths), thousandths, thousandths),
    (decimal(thousandths).replace(".", ",") + "0", thousandths, thousandths),
    (decimal(thousandths).replace(".", ","), as_thousands, thousandths),
  ]
}

test "both ranges for a doubtful comma beside a slash are accepted, and mean what they say" (
  first: u16,
  second: u16,
  draw: u8,
) {
  bench = Bench(british)
  form = pick("A/B in|A in/B|A in / B in", draw)
  for (a, b) in [(Int(first), Int(second) + 1000), (Int(first) + 1000, Int(second))] {
    for (start, large_start, small_start) in ways_to_write(a) {
      for (end, large_end, small_end) in ways_to_write(b) {
        answer = bench.reply(form.replace("A", start).replace("B", end), "0.001 in")
        if (large_start, large_end) == (a, b) {
          expect has_limits(answer, a, b)
        } else {
          offered = answer.choices().map(choice => bench.reply("{choice} in", "0.001 in"))
          expect offered[..] is [thousands, points]
            and has_limits(thousands, large_start, large_end)
            and has_limits(points, small_start, small_end)
        }
      }
    }
  }
}

test "a doubtful number in a sum is offered just the readings that can stand there" (
  whole: u8,
  thousandths: u8,
) {
  bench = Bench(each("", "{inch_block}\nblock-tolerance: up to 6 ±.1"))
  decimals = (Int(thousandths) % 4 * 250).zero_pad(3)
  (start, top) = (1 + Int(whole) % 20, 2 * Int(whole))
  for (written, readings) in [
    ("{start},{decimals}", ["{start}{decimals}", "{start}.{decimals}"]),
    ("{top}/6", ["{top / 6} {top % 6}/6"]),
  ] {
    for place in ["@ ft 3 in", `1'-@"`, "1 yd @ ft 3 in", "1 km @ mm", `0 in to 1'-@"`] {
      quantity = place.replace("@", written)
      usable = readings.filter(reading => bench.reply(place.replace("@", reading)).is_ok())
      if usable.is_empty() {
        reply = bench.reply(quantity)
        expect reply.outcome() == unreadable and reply.says("give the size once")
      } else {
        expect bench.choices(quantity) == usable
      }
    }
  }
}

test "a slash or a shortened limit is asked about before the unit is, and a comma after it" {
  bench = Bench()
  expect bench.choices("8/10 gal", "0.1 l") == ["8 to 10", "0 8/10"]
  expect bench.choices("1,500 gal", "0.1 l") == ["US gal", "imp gal"]
  expect bench.readings("8/10 furlongz", "1 mm") == ambiguous
  expect bench.readings("1,500 furlongz", "1 mm") == unknown_unit
  expect bench.readings("1,500 psi", "1 mm") == wrong_dimension
  expect bench.choices("1,495/.505 Zoll") == ["1.495 to 1.505", "1.495 to 0.505"]
}

test "a comma in a sum is offered both readings only if both make a sum" {
  bench = Bench()
  expect bench.choices("1 km 1,500 mm", "1 mm") == ["1500", "1.500"]
  expect bench.choices("1,500 ft 1,500 in", "1 mm") == ["1500"]
}

test "a comma with one reading in its sum is asked about before what follows is read" {
  bench = Bench()
  expect bench.choices("1,500 ft 6 in ± 2/3") == ["1500"]
  expect bench.choices("1 km 1,500 mm ± 2/3 mm") == ["2 to 3", "0 2/3"]
}

test "a comma in limits with a slash waits for their unit, and for the limit before it" {
  bench = Bench()
  expect bench.readings("1,500/2,000 psi") == wrong_dimension
  expect bench.readings("1.2.3/2,000 in") == unreadable
  expect bench.reply("1.5/2,000 in").says("the comma in 2,000")
  expect bench.reply("1,500/2,000 in").says("the comma in 1,500")
}
