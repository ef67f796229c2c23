// Checks whole replies against a plain model, which shares no code or tables with the server.
import random { Rng }
import ./bench {
  Bench, Reply, ambiguous, bad_request, too_coarse, unreadable, wrong_dimension, wrong_kind,
}
import ./longhand { Number }
import ./supplied
import ./tables { Sources }

type Measure = length | area | weight | pressure | torque | flow | angle | temperature

// Each size is in SI units, with a mass counted as its weight.
table Unit     | measure: Measure | symbol: Str       | formula: Str {
  ft           | :length          | "ft"              | "0.3048"
  inch         | :length          | "inch"            | "0.0254"
  cm           | :length          | "cm"              | "0.01"
  mm           | :length          | "mm"              | "0.001"
  thou         | :length          | "thou"            | "0.0000254"
  um           | :length          | "um"              | "0.000001"
  square_inch  | :area            | "sq in"           | "0.0254 * 0.0254"
  square_mm    | :area            | "mm²"             | "0.000001"
  circular_mil | :area            | "cmil"            | "pi / 4 * 0.0000254 * 0.0000254"
  kg           | :weight          | "kg"              | "9.80665"
  lb           | :weight          | "lb"              | "0.45359237 * 9.80665"
  lbf          | :weight          | "lbf"             | "0.45359237 * 9.80665"
  newton       | :weight          | "N"               | "1"
  oz           | :weight          | "oz"              | "0.45359237 * 9.80665 / 16"
  ton_per_inch | :pressure        | "long tons/sq in" | "2240 * 0.45359237 * 9.80665 / 0.0254 / 0.0254"
  kg_per_cm    | :pressure        | "kg/cm^2"         | "98066.5"
  lb_per_inch  | :pressure        | "LB./SQ.IN."      | "0.45359237 * 9.80665 / 0.0254 / 0.0254"
  psi          | :pressure        | "psi"             | "0.45359237 * 9.80665 / 0.0254 / 0.0254"
  kilopascal   | :pressure        | "kPa"             | "1000"
  kg_metre     | :torque          | "kg m"            | "9.80665"
  foot_pound   | :torque          | "ft-lb"           | "0.3048 * 0.45359237 * 9.80665"
  newton_metre | :torque          | "N*m"             | "1"
  ounce_inch   | :torque          | "ozf in"          | "0.45359237 * 9.80665 / 16 * 0.0254"
  cubic_feet   | :flow            | "cu ft/min"       | "0.3048 * 0.3048 * 0.3048 / 60"
  us_gallons   | :flow            | "US gal per min"  | "0.003785411784 / 60"
  gallons      | :flow            | "imp. gal/h"      | "0.00454609 / 3600"
  litres       | :flow            | "l h^-1"          | "0.001 / 3600"
  radian       | :angle           | "rad"             | "1"
  degree       | :angle           | "deg"             | "pi / 180"
  gon          | :angle           | "gon"             | "pi / 200"
  milliradian  | :angle           | "mrad"            | "0.001"
  minute       | :angle           | "arcmin"          | "pi / 10800"
  kelvin       | :temperature     | "K"               | "1"
  celsius      | :temperature     | "°C"              | "1"
  fahrenheit   | :temperature     | "°F"              | "5 / 9"
  rankine      | :temperature     | "Rankine"         | "5 / 9"
}

// How many kelvins a scale's zero is above absolute zero.
table zero_of(unit: Unit) -> Str {
  :celsius    => "273.15"
  :fahrenheit => "459.67 * 5 / 9"
  else        => "0"
}

const origin = "UK 1970"

// Some gauge numbers, as a drawing from there writes them, and their sizes in inches.
const gauges: List<(Text, Text)> = [
  ("16 SWG", "0.064"),
  ("18 gauge", "0.048"),
  ("00 S.W.G.", "0.348"),
  ("3/0 AWG", "0.4096"),
  ("20 BWG", "0.035"),
  ("16 MSG", "0.0598"),
  ("No. 30 drill", "0.1285"),
  ("F drill", "0.257"),
]

// One value of pi is used throughout, so it cancels wherever the real one does.
const pi = "3.1415926535897932384626433832795028841971693993751058209749445923078164062862089986280"

// Works out "2 * pi / 4".
fn evaluate(formula: Str) -> Number {
  var product = Number(1)
  for pair in "* {formula}".words().list().chunks(2) {
    factor = Number.parse(pair[1].replace("pi", pi))
    product = if pair[0] == "*" { product.times(factor) } else { product.over(factor) }
  }

  product
}

fn Unit.size(self) -> Number { evaluate(@formula) }

fn Unit.has_a_mass(self) -> Bool {
  self is :kg | :lb | :oz | :ton_per_inch | :kg_per_cm | :lb_per_inch | :kg_metre | :foot_pound
}

// Some writing, and the number that it stands for. A size is in SI units.
data Written { text: Text, value: Number }

fn Written.whole(number: Int) -> Written { Written { text: "{number}", value: Number(number) } }

fn Written.hundredths(count: Int) -> Written {
  Written { text: "{count / 100}.{(count % 100).zero_pad(2)}", value: Number(count, 100) }
}

fn Written.gauge(text: Str, inches: Str) -> Written {
  Written { text, value: Number.parse(inches).times(Unit.inch.size()) }
}

fn Written.of(self, unit: Unit) -> Written {
  Written { text: "{@text} {unit.symbol}", value: @value.times(unit.size()) }
}

fn Written.signed(self, sign: Str) -> Written {
  Written { text: "{sign}{@text}", value: @value.times(Number(if sign == "-" { -1 } else { 1 })) }
}

// A temperature is counted from absolute zero.
fn Written.above_zero_of(self, unit: Unit) -> Written {
  Written { text: @text, value: @value.plus(evaluate(zero_of(unit))) }
}

// One of several amounts that stand side by side.
data Addend { number: Written, unit: Unit }

// Whether `next` can come after this in a sum.
fn Addend.leads_to(self, next: Addend) -> Bool {
  next.unit.size().is_below(@unit.size())
    and @number.value.is_whole()
    and @unit.size().over(next.unit.size()).is_whole()
    and next.number.of(next.unit).value.is_below(@unit.size())
}

fn added_up(parts: [Addend]) -> Written {
  terms = parts.map(part => part.number.of(part.unit))
  var value = Number(0)
  for term in terms { value = value.plus(term.value) }

  Written { text: terms.map(term => term.text).join(" "), value }
}

data Drawing {
  text: Text,
  nominal: Number,
  low: Number? = none,
  high: Number? = none,
  block: Text = "",       // the request's lines for the title block
  general: Text? = none,  // the entry that the limits came from
  is_radius: Bool = false,
  is_marked_difference: Bool = false,
}

fn between(text: Str, nominal: Number, a: Number, b: Number) -> Drawing {
  (low, high) = if a.is_below(b) { (a, b) } else { (b, a) }
  Drawing { text, nominal, low, high }
}

fn range(text: Str, a: Number, b: Number) -> Drawing {
  between(text, a.plus(b).over(Number(2)), a, b)
}

fn deviations(size: Written, first: Written, second: Written) -> Drawing {
  text = "{size.text} {first.text} {second.text}"
  between(text, size.value, size.value.plus(first.value), size.value.plus(second.value))
}

fn plus_or_minus(size: Written, deviation: Written) -> Drawing {
  Drawing {
    ..deviations(size, deviation, deviation.signed("-")),
    text: "{size.text} ± {deviation.text}",
  }
}

type Kind = temperature | difference

// `places` is none if the step is a fraction. `error` is how much too high the tool reads.
data Tool { step: Written, places: Size?, unit: Unit, kind: Kind?, error: Written? = none }

fn Tool.in_parts(divisor: Int, unit: Unit, is_temperature: Bool = false) -> Tool {
  step = Written { text: "1/{divisor}", value: Number(1, divisor) }
  Tool { step, places: none, unit, kind: if is_temperature { :temperature } else { :difference } }
}

fn Tool.measure(self, size: Number) -> Number {
  size.minus(evaluate(if @kind == :temperature { zero_of(@unit) } else { "0" })).over(@unit.size())
}

fn Tool.reading(self, size: Number, rounding: Round) -> Number {
  @measure(size.plus(@error?.value else Number(0))).rounded(@step.value, rounding)
}

fn Tool.is_out(self) -> Bool { @error is some(error) and not error.value.top.is_zero() }

fn Tool.error_line(self) -> Text? { "tool-error: {(try @error).text}" }

fn Tool.show(self, reading: Number) -> Text {
  places = @places else return reading.as_fraction()
  reading.as_decimal(places) else panic("a reading has no more places than its step")
}

data Stocked { list: Text, size: Written, unit: Unit }

// The supplied tables, with other stock.
fn bench_with(stock: [Stocked]) -> Bench {
  rows = stock.map(item => "{item.list},\"{item.size.text}\"\n").join("")
  Bench(tables: supplied.load(Sources { ..supplied.sources(), stock: "list,size\n{rows}" }))
}

fn Drawing.allows(self, size: Number) -> Bool {
  not size.is_below(@low else size) and not (@high else size).is_below(size)
}

fn Drawing.distance_to(self, size: Number) -> Number {
  if size.is_below(@nominal) { @nominal.minus(size) } else { size.minus(@nominal) }
}

fn stock_lines(drawing: Drawing, tool: Tool, stock: [Stocked]) -> List<Text> {
  // A stocked mass isn't offered for a force.
  measured = stock.filter(item => {
    item.unit.measure == tool.unit.measure and item.unit.has_a_mass() == tool.unit.has_a_mass()
  })

  fitting = measured.filter(item => drawing.allows(item.size.value))
  choices = if fitting.is_empty() { measured } else { fitting }
  offer = choices.first_where(item => {
    distance = drawing.distance_to(item.size.value)
    not choices.any(other => drawing.distance_to(other.size.value).is_below(distance))
  }) else return []

  var lines: List<Text> = [
    "stock: {offer.list}",
    "stock-size: {offer.size.text}",
    "stock-value: {tool.show(tool.reading(offer.size.value, :half_even))}",
  ]
  if drawing.low is not none or drawing.high is not none {
    lines.push("stock-fits: {if drawing.allows(offer.size.value) { "yes" } else { "no" }}")
  }

  lines
}

fn expected_lines(drawing: Drawing, tool: Tool, stock: [Stocked]) -> List<Text> {
  if (drawing.is_marked_difference or tool.kind == :difference) and tool.is_out() {
    return ["refused", "reason: wrong_kind"]
  }

  low = drawing.low.map(limit => tool.reading(limit, :ceiling))
  high = drawing.high.map(limit => tool.reading(limit, :floor))
  if low is some(first) and high is some(last) and last.is_below(first) {
    return ["refused", "reason: too_coarse"]
  }

  var value = tool.reading(drawing.nominal, :half_even)
  if low is some(first) and value.is_below(first) { value = first }
  if high is some(last) and last.is_below(value) { value = last }

  var lines: List<Text> = ["ok", "value: {tool.show(value)}"]
  if low is some(first) { lines.push("low: {tool.show(first)}") }
  if high is some(last) { lines.push("high: {tool.show(last)}") }

  // A number takes this many digits only if there's pi in it.
  exact = tool.measure(drawing.nominal).as_shortest()
  if exact.size < pi.size { lines.push("exact: {exact}") }
  if not drawing.is_radius { lines += stock_lines(drawing, tool, stock) }
  if drawing.general is some(entry) { lines.push("general: {entry}") }
  if tool.error_line() is some(line) { lines.push(line) }
  lines
}

fn request_for(drawing: Drawing, tool: Tool, list: Str? = none) -> Text {
  """
    convert
    quantity: {drawing.text}
    origin: {origin}
    {tool.kind.map(kind => "kind: {kind.name}") else ""}
    tool: {tool.step.of(tool.unit).text}
    {tool.error_line() else ""}
    {list.map(name => "stock: {name}") else ""}
    {drawing.block}
    """
}

fn expect_agreement(
  bench: Bench,
  drawing: Drawing,
  tool: Tool,
  stock: [Stocked] = [],
  list: Str? = none,
) {
  request = request_for(drawing, tool, list)
  reply = bench.send(request).without(["message", "unit", "read"])
  searched = stock.filter(item => item.list == (list else item.list))
  expected = expected_lines(drawing, tool, searched)

  // The request is on both sides so that a failure shows it.
  expect "{request}\n{reply.text}" == "{request}\n{expected.join("\n")}\n"
}

type Count = Int where -3000 <= it <= 3000
type Deviation = Int where 0 <= it <= 300
type Divisor = Int where 1 <= it <= 64
type Length = Unit where it.measure == :length
type Degrees = Unit where it.measure == :temperature

test "lengths agree with the model" (
  count: Count,
  above: Deviation,
  below: Deviation,
  divisor: Divisor,
  unit: Length,
  deviation_unit: Length,
  tool: Length,
) {
  drawing = deviations(
    Written.whole(count).of(unit),
    Written.whole(above).of(deviation_unit).signed("+"),
    Written.whole(below).of(deviation_unit).signed("-"),
  )
  expect_agreement(bench_with([]), drawing, Tool.in_parts(divisor, tool))
}

test "temperatures and differences agree with the model" (
  count: Count,
  deviation: Deviation,
  divisor: Divisor,
  is_temperature: Bool,
  unit: Degrees,
  deviation_unit: Degrees,
  tool: Degrees,
) {
  size = Written.whole(count).of(unit)
  drawing = plus_or_minus(
    if is_temperature { size.above_zero_of(unit) } else { size },
    Written.whole(deviation).of(deviation_unit),
  )
  expect_agreement(bench_with([]), drawing, Tool.in_parts(divisor, tool, is_temperature))
}

const as_difference = "origin: {origin}\nkind: difference"

test "a unit converts only to its own kind, and says so if that takes gravity" {
  bench = bench_with([])
  unit = each(Unit.all)
  for tool in Unit.all {
    reply = bench.reply("1 {unit.symbol}", "1 {tool.symbol}", as_difference)
    if unit.measure == tool.measure {
      expect reply.is_ok()
      expect reply.text.contains("read: a mass as its weight")
        == (unit.has_a_mass() != tool.has_a_mass())
    } else if unit == :radian and tool.measure == :length {
      // There it's a radius of 1, with no unit.
      expect reply.outcome() == unreadable
    } else {
      expect reply.outcome() == wrong_dimension
    }
  }
}

test "the unit line can be read back as the tool's unit" {
  bench = bench_with([])
  for unit in Unit.all {
    tool = "1 {unit.symbol}"
    shown = bench.reply("7 {unit.symbol}", tool, as_difference).values("unit")
    expect shown.size == 1
    again = bench.reply("7 {shown[0]}", tool, as_difference)
    expect again.get("exact") == "7" and not again.text.contains("weight")
  }
}

// Makes up drawings and tools that measure one kind of thing.
type Draftsman { rng: Rng, measure: Measure, is_temperature: Bool }

fn Draftsman.pick(edit self, options: [Str]) -> Text { options[@rng.below(options.size)] }

fn Draftsman.unit(edit self) -> Unit {
  units = Unit.all.filter(unit => unit.measure == @measure)
  units[@rng.below(units.size)]
}

// Half of them are 0, 1 or 2, so that sizes often tie, cancel or fall exactly on a reading.
fn Draftsman.number(edit self) -> Written {
  count = 1 + @rng.below(2000)
  decimal = Number(count, 100).as_shortest()
  match @rng.below(8) {
    0 => Written.whole(count)
    1 => Written { text: decimal.trim_prefix("0"), value: Number(count, 100) }
    2 => Written { text: decimal.replace(".", ","), value: Number(count, 100) }
    3 => Written { text: Number(count, 64).as_fraction(), value: Number(count, 64) }
    else => Written.whole(@rng.below(3))
  }
}

fn Draftsman.addend(edit self) -> Addend { Addend { number: @number(), unit: @unit() } }

// One term, or a sum of up to three. Few terms can follow another, so it has several tries.
fn Draftsman.amount(edit self) -> Written {
  var parts: List<Addend> = [@addend()]
  for _ in 0..@rng.below(8) {
    next = @addend()
    if parts.size < 3 and parts[parts.size - 1].leads_to(next) { parts.push(next) }
  }

  added_up(parts)
}

fn Draftsman.size(edit self) -> Written {
  if @measure == :length and @rng.below(4) == 0 {
    (text, inches) = gauges[@rng.below(gauges.size)]
    return Written.gauge(text, inches)
  }

  sign = @pick(["", "", "", "-"])
  if not @is_temperature { return @amount().signed(sign) }
  unit = @unit()
  @number().of(unit).signed(sign).above_zero_of(unit)
}

fn Draftsman.deviation(edit self) -> Written { @amount().signed(@pick(["+", "-"])) }

// Two rising limits that share a unit, as in "20-25 ft-lb" or "0.49/0.51 inch".
fn Draftsman.short_range(edit self) -> Drawing {
  unit = @unit()
  start = @rng.below(300)
  low = Written.hundredths(start)
  high = Written.hundredths(start + 1 + @rng.below(300))
  text = "{low.text}{@pick(["-", " - ", "/"])}{high.of(unit).text}"
  zero = evaluate(if @is_temperature { zero_of(unit) } else { "0" })
  range(text, low.of(unit).value.plus(zero), high.of(unit).value.plus(zero))
}

fn Draftsman.drawing(edit self) -> Drawing {
  size = @size()
  nominal = size.value
  match @rng.below(8) {
    0 => Drawing { text: size.text, nominal }
    1 => Drawing { text: "{size.text} max", nominal, high: nominal }
    2 => Drawing { text: "{size.text} min", nominal, low: nominal }
    3 => {
      other = @size()
      range("{size.text} to {other.text}", nominal, other.value)
    }
    4 if not @is_temperature => {
      percent = if @rng.below(8) == 0 { Written.whole(100) } else { @number() }
      share = nominal.times(percent.value).over(Number(100))
      plus_or_minus(size, Written { text: "{percent.text}%", value: share })
    }
    5 => plus_or_minus(size, @amount())
    6 => @short_range()
    else => deviations(size, @deviation(), @deviation())
  }
}

fn Draftsman.tool(edit self) -> Tool {
  text = @pick(["1", "5", "0.5", ".02", "0,25", "0.010", "0.0001", "1/64", "1/3", "2/100", "3/2"])
  pointed = text.replace(",", ".")
  Tool {
    step: Written { text, value: evaluate(pointed.replace("/", " / ")) },
    places: if text.has('/') { none } else { pointed.cut('.').1?.size else 0 },
    unit: @unit(),
    kind: @kind(),
  }
}

// Degrees need a kind, and anything else can be called a difference.
fn Draftsman.kind(edit self) -> Kind? {
  if @is_temperature { return :temperature }
  if @measure == :temperature or @rng.below(4) == 0 { :difference } else { none }
}

// Two lists. Each has a gauge number, which a tool has to pass over unless it measures lengths.
fn Draftsman.stock(edit self) -> List<Stocked> {
  var stock: List<Stocked> = [
    Stocked { list: "rack", size: Written.gauge("16 SWG", "0.064"), unit: :inch },
    Stocked { list: "bin", size: Written.gauge("F drill", "0.257"), unit: :inch },
  ]
  if @measure == :temperature { return stock }
  for _ in 0..@rng.below(16) {
    unit = @unit()
    size = @number().of(unit)

    // The tables refuse a size of 0, and a litre, since stock has no origin to say which it is.
    if Number(0).is_below(size.value) and unit != :litres {
      stock.push(Stocked { list: @pick(["rack", "bin"]), size, unit })
    }
  }

  stock
}

test "every kind of quantity agrees with the model" (seed: u64) {
  measure = each(Measure.all)
  is_temperature = measure == :temperature and each(true, false)
  var draftsman = Draftsman { rng: random.new(seed), measure, is_temperature }
  stock = draftsman.stock()
  bench = bench_with(stock)
  for list in [none, none, some("rack"), some("bin")] {
    for _ in 0..4 {
      expect_agreement(bench, draftsman.drawing(), draftsman.tool(), stock, list)
    }
  }
}

// The quantities in which an amount can stand, beside another size.
fn places_for(amount: Written, other: Written) -> List<Drawing> {
  [
    Drawing { text: amount.text, nominal: amount.value },
    Drawing { text: "{amount.text} max", nominal: amount.value, high: amount.value },
    range("{other.text} to {amount.text}", other.value, amount.value),
    plus_or_minus(other, amount),
    deviations(other, other.signed("+"), amount.signed("-")),
  ]
}

fn expect_size_once(bench: Bench, drawing: Drawing, tool: Tool, outcome: Str = unreadable) {
  request = request_for(drawing, tool)
  reply = bench.send(request)
  expect (request, reply.outcome(), reply.says("give the size once")) == (request, outcome, true)
}

test "amounts side by side are added up if they make a sum, and are otherwise refused" (seed: u64) {
  var draftsman = Draftsman {
    rng: random.new(seed),
    measure: each(Measure.all),
    is_temperature: false,
  }

  bench = bench_with([])
  for size in [2, 2, 2, 2, 3, 3] {
    parts = List.filled_by(size, _ => draftsman.addend())
    is_sum = (every i in 1..size { parts[i - 1].leads_to(parts[i]) })
    tool = draftsman.tool()
    for drawing in places_for(added_up(parts), draftsman.amount()) {
      if is_sum {
        expect_agreement(bench, drawing, tool)
      } else {
        expect_size_once(bench, drawing, tool)
      }
    }
  }
}

type Places = Int where 0 <= it <= 8

test "a size that's written twice is never added to itself" (count: u8, places: Places) {
  bench = bench_with([])
  step = Number(1, 10.pow(places))
  for unit in Unit.all {
    for other in Unit.all.filter(other => other.measure == unit.measure) {
      for number in [Written.whole(1 + count), Written.hundredths(1 + count)] {
        value = number.of(unit).value.over(other.size()).rounded(step, :half_even)
        again = Addend { number: Written { text: value.as_shortest(), value }, unit: other }
        twice = added_up([Addend { number, unit }, again])
        tool = Tool.in_parts(64, other)
        expect_size_once(bench, Drawing { text: twice.text, nominal: twice.value }, tool)
        if unit.measure == :length {
          block = "block-unit: inch\nblock-tolerance: fractions ±{twice.text}"
          drawing = Drawing { text: "1", nominal: Unit.inch.size(), block }
          expect_size_once(bench, drawing, tool, bad_request)
        }
      }
    }
  }
}

// An entry of a title block. `largest` is the N of "up to N", in SI units.
data General { class: Text, largest: Number? = none, amount: Written }

fn General.text(self) -> Text { "{@class} ±{@amount.text}" }

data TitleBlock { unit: Unit, entries: List<General> }

fn TitleBlock.lines(self) -> Text {
  tolerances = @entries.map(entry => entry.text()).join("; ")
  "block-unit: {@unit.symbol}\n{if @entries.is_empty() { "" } else { "block-tolerance: {tolerances}" }}"
}

fn TitleBlock.entry(self, class: Str) -> General? {
  @entries.first_where(entry => entry.class == class)
}

// The entry for a size in the block's unit, whose last part is written with so many places.
fn TitleBlock.covering(self, size: Number, places: Size) -> General? {
  by_size =
    @entries.first_where(entry => entry.largest is some(largest) and not largest.is_below(size))
  if places == 0 { return by_size else @entry("fractions") }
  by_size else @entry(".{"X".repeat(places)}") else @entry("decimals")
}

// A number of `unit`, which may be left unsaid.
fn Draftsman.in_implied_unit(edit self, number: Written, unit: Unit) -> Written {
  if @rng.below(2) == 0 {
    number.of(unit)
  } else {
    Written { ..number.of(unit), text: number.text }
  }
}

fn Draftsman.title_block(edit self) -> TitleBlock {
  lengths = Unit.all.filter(unit => unit.measure == :length)
  unit = lengths[@rng.below(lengths.size)]
  var entries = List<General>(), largest = 0
  is_by_size = @rng.below(2) == 0
  for class in [".XXX", "decimals", "fractions", ".X", ".XX"] {
    if @rng.below(3) == 0 { continue }
    amount = if @rng.below(4) == 0 {
      @number().of(lengths[@rng.below(lengths.size)])
    } else {
      @in_implied_unit(@number(), unit)
    }

    largest += 1 + @rng.below(2)
    entries.push(
      if is_by_size {
        General { class: "up to {largest}", largest: Number(largest).times(unit.size()), amount }
      } else {
        General { class, amount }
      }
    )
  }

  if @rng.below(3) > 0 {
    minutes = Written.whole(@rng.below(90))
    amount = Written { ..minutes.of(:minute), text: "{minutes.text}'" }
    entries.insert(@rng.below(entries.size + 1), General { class: "angles", amount })
  }

  TitleBlock { unit, entries }
}

fn Drawing.under(take self, general: General?) -> Drawing {
  entry = general else return self
  size = Written { text: @text, value: @nominal }
  Drawing { ..plus_or_minus(size, entry.amount), text: @text, general: entry.text() }
}

// A length that has no tolerance of its own, and the entry that covers it. Half of the numbers are
// whole, so that they often fall on the N of "up to N".
fn Draftsman.plain_length(edit self, block: TitleBlock) -> (Drawing, General?) {
  places: Size = @rng.below(5)
  value = Number(@rng.below(8) * 2 + @rng.below(2), 2)
  text = if places == 0 {
    value.as_fraction()
  } else {
    value.as_decimal(places) else panic("it's in halves")
  }

  number = Written { text, value }
  unit = if @rng.below(4) == 0 { @unit() } else { block.unit }
  (first, last) = (@addend(), Addend { number, unit })
  size = if first.leads_to(last) {
    added_up([first, last])
  } else if unit == block.unit {
    @in_implied_unit(number, unit)
  } else {
    number.of(unit)
  }

  signed = size.signed(@pick(["", "", "-"]))
  general = if unit == block.unit { block.covering(size.value, places) } else { none }
  (Drawing { text: signed.text, nominal: signed.value }, general)
}

// Any size under a title block, and the entry that covers it.
fn Draftsman.covered(edit self, block: TitleBlock) -> (Drawing, General?) {
  if @measure == :length and @rng.below(4) > 0 { return @plain_length(block) }
  if @measure == :length and @rng.below(4) == 0 {
    (text, inches) = gauges[@rng.below(gauges.size)]
    return (Drawing { text, nominal: Written.gauge(text, inches).value }, none)
  }

  loop {
    drawing = @drawing()
    if drawing.low is not none or drawing.high is not none { return (drawing, none) }
    if @measure == :angle { return (drawing, block.entry("angles")) }
    if @measure != :length { return (drawing, none) }
  }
}

test "sizes with marks and a title block agree with the model" (seed: u64) {
  measure = each(Measure.length, Measure.angle, Measure.pressure)
  var draftsman = Draftsman { rng: random.new(seed), measure, is_temperature: false }
  stock = draftsman.stock()
  bench = bench_with(stock)
  for _ in 0..24 {
    block = draftsman.title_block()
    (plain, general) = draftsman.covered(block)
    shape = if measure == :length {
      draftsman.pick(["@", "Ø @", "@ DIA", "R @", "@ RAD"])
    } else {
      "@"
    }

    note = draftsman.pick(["@", "@", "@", "@ TYP", "@ REF", "(@)"])
    drawing = Drawing {
      ..plain.under(if note is "@ REF" | "(@)" { none } else { general }),
      text: note.replace("@", shape.replace("@", plain.text)),
      block: block.lines(),
      is_radius: shape.has('R'),
    }

    expect_agreement(bench, drawing, draftsman.tool(), stock)
  }
}

// A tool that's out by some amount in its own unit, or in another.
fn Draftsman.worn_tool(edit self) -> Tool {
  tool = @tool()
  number = @number()
  amount = if @rng.below(2) == 0 { @in_implied_unit(number, tool.unit) } else { number.of(@unit()) }
  Tool { ..tool, error: amount.signed(@pick(["", "+", "-", "-"])) }
}

test "tools that read high or low agree with the model" (seed: u64) {
  set_time_limit(120s)
  measure = each(Measure.all)
  is_temperature = measure == :temperature and each(true, false)
  var draftsman = Draftsman { rng: random.new(seed), measure, is_temperature }
  stock = draftsman.stock()
  bench = bench_with(stock)
  for _ in 0..8 {
    expect_agreement(bench, draftsman.drawing(), draftsman.worn_tool(), stock)
    block = draftsman.title_block()
    (plain, general) = draftsman.covered(block)
    drawing = Drawing { ..plain.under(general), block: block.lines() }
    expect_agreement(bench, drawing, draftsman.worn_tool(), stock)
  }
}

test "a quantity that's marked as a difference gets figures only on a true tool" (seed: u64) {
  var draftsman = Draftsman {
    rng: random.new(seed),
    measure: each(Measure.all),
    is_temperature: false,
  }

  bench = bench_with([])
  for form in ["@ rise", "@ DROP", "Δ@", "delta @", "@ diff.", "difference @"] {
    plain = draftsman.drawing()
    drawing = Drawing { ..plain, text: form.replace("@", plain.text), is_marked_difference: true }
    expect_agreement(bench, drawing, Tool { ..draftsman.worn_tool(), kind: none })
  }
}

// The whole reply, apart from any line that repeats the error.
fn reply_with(bench: Bench, drawing: Drawing, tool: Tool, error: Str?) -> Reply {
  line = error.map(text => "tool-error: {text}") else ""
  reply = bench.send("{request_for(drawing, tool)}\n{line}")
  if reply.get("tool-error") == error { reply.without(["tool-error"]) } else { reply }
}

fn about_the_part(reply: Reply) -> Reply { reply.without(["value", "low", "high", "stock-value"]) }

test "an error changes only the readings, and an error of zero changes nothing" (seed: u64) {
  measure = each(Measure.all)
  is_temperature = measure == :temperature and each(true, false)
  var draftsman = Draftsman { rng: random.new(seed), measure, is_temperature }
  bench = bench_with(draftsman.stock())
  for _ in 0..6 {
    (drawing, tool) = (draftsman.drawing(), draftsman.tool())
    plain = reply_with(bench, drawing, tool, none)
    zero =
      draftsman.pick(["0", "+0.00", "-0/8"]) + draftsman.pick(["", " {draftsman.unit().symbol}"])
    expect reply_with(bench, drawing, tool, zero) == plain

    worn_tool = draftsman.worn_tool()
    worn = reply_with(bench, drawing, tool, worn_tool.error?.text)
    if tool.kind == :difference and worn_tool.is_out() {
      expect worn.outcome() == wrong_kind
    } else if plain.outcome() != too_coarse and worn.outcome() != too_coarse {
      expect about_the_part(worn) == about_the_part(plain)
    }
  }
}

const pieces: List<Text> = [
  "0", "1", "16", ".5", "2,5", "3/8", "3/0", "½", " ", " ", " ", "-", "+", "±", "/", "%", "(", ")",
  "^0", "^-2", "²", ".", "'", "\"", "°", "#", "in", "mm", "lb", "rad", "gal", "F", "SWG", "drill",
  "sq", "per", "to", "max", "min", "rise", "é", "Ø", "R", "DIA", "TYP", "REF",
]

const tools: List<Text> = ["0.01 mm", "1/64 in", "1 °C", "1 mrad", "1 N", "1 in^0"]

test "any jumble of notation is answered or refused" (jumbles: [[u8]], tool: u8, is_hot: Bool) {
  bench = Bench("origin: UK 1940\n{if is_hot { "kind: temperature" } else { "" }}")
  start = each("", "1 ", "1 in ")
  for jumble in jumbles {
    quantity = jumble.first_items(9).map(piece => pieces[piece % pieces.size]).join("")
    reply = bench.reply(start + quantity, tools[tool % tools.size])
    expect reply.text.starts_with("ok\nvalue: ") or reply.text.starts_with("refused\nreason: ")
  }
}

test "any jumble of a title block is accepted, asked about or a bad request" (jumbles: [[u8]]) {
  bench = Bench()
  start = each("", "in\nblock-tolerance: .XX ±", "in\nblock-tolerance: angles ±1°; up to ")
  for jumble in jumbles {
    block = start + jumble.first_items(4).map(piece => pieces[piece % pieces.size]).join("")
    for end in ["", " ±1"] {
      readings = bench.readings("1 in ± .1", "0.1 mm", "block-unit: {block}{end}")
      expect readings == "22.9 < 25.4 < 27.9" or readings == ambiguous or readings == bad_request
    }
  }
}

test "any jumble of a tool's error is accepted, asked about or a bad request" (jumbles: [[u8]]) {
  bench = Bench()
  start = each("", "1", "-1 ")
  for jumble in jumbles {
    error = start + jumble.first_items(4).map(piece => pieces[piece % pieces.size]).join("")
    reply = bench.reply("1 in ± .1", "0.1 mm", "tool-error: {error}")
    expect (reply.get("exact") == "25.4" and reply.get("tool-error") == error.trim())
      or reply.outcome() == ambiguous
      or reply.outcome() == bad_request
  }
}
