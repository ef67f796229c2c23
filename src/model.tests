// Checks whole replies against a plain model, which shares no code or tables with the server.
import ./protocol
import ./supplied

// Each length's size in tenths of a micrometre.
table Length | size: Int {
  um         | 10
  thou       | 254
  mm         | 10_000
  cm         | 100_000
  inch       | 254_000
  ft         | 3_048_000
}

// A degree's size and the scale's zero, in 900ths of a kelvin.
table Degrees | size: Int | zero: Int | symbol: Str {
  kelvin      | 900       | 0         | "K"
  celsius     | 900       | 245_835   | "°C"
  fahrenheit  | 500       | 229_835   | "°F"
  rankine     | 500       | 0         | "Rankine"
}

type Count = Int where -3000 <= it <= 3000
type Deviation = Int where 0 <= it <= 300
type Divisor = Int where 1 <= it <= 64

fn field(reply: Str, name: Str) -> Text {
  "{reply.lines().filter_map(line => line.strip_prefix("{name}: ")).first() else "missing"}"
}

// Writes `steps` times 1/`divisor` as a mixed number.
fn mixed(steps: Int, divisor: Int) -> Text {
  sign = if steps < 0 { "-" } else { "" }
  (whole, rest) = (steps.abs() / divisor, steps.abs() % divisor)
  if rest == 0 { return "{sign}{whole}" }
  fraction = "{rest / rest.gcd(divisor)}/{divisor / rest.gcd(divisor)}"
  if whole == 0 { "{sign}{fraction}" } else { "{sign}{whole} {fraction}" }
}

// The tool's step is 1/`divisor` of `tool_size`. All of the sizes are counted from the tool's zero.
fn expect_limits(request: Str, nominal: Int, low: Int, high: Int, tool_size: Int, divisor: Int) {
  reply = protocol.reply_to(supplied.load(), "convert\n{request}") else panic("there's no reply")
  first = (low * divisor).ceil_div(tool_size)
  last = (high * divisor).floor_div(tool_size)
  if first > last {
    expect field(reply, "reason") == "too_coarse"
    return
  }

  nearest = nominal.mul_div(divisor, tool_size, :half_even) else panic("that's a small number")
  expect field(reply, "low") == mixed(first, divisor)
  expect field(reply, "high") == mixed(last, divisor)
  expect field(reply, "value") == mixed(nearest.clamp(first, last), divisor)
}

test "lengths agree with the model" (
  count: Count,
  above: Deviation,
  below: Deviation,
  divisor: Divisor,
  unit: Length,
  deviation_unit: Length,
  tool: Length,
) {
  quantity = "{count} {unit.name} +{above} {deviation_unit.name} -{below} {deviation_unit.name}"
  nominal = count * unit.size
  expect_limits(
    "quantity: {quantity}\ntool: 1/{divisor} {tool.name}",
    nominal,
    nominal - below * deviation_unit.size,
    nominal + above * deviation_unit.size,
    tool.size,
    divisor,
  )
}

test "temperatures and differences agree with the model" (
  count: Count,
  deviation: Deviation,
  divisor: Divisor,
  is_difference: Bool,
  unit: Degrees,
  deviation_unit: Degrees,
  tool: Degrees,
) {
  quantity = "{count} {unit.symbol} ± {deviation} {deviation_unit.symbol}"
  kind = if is_difference { "difference" } else { "temperature" }
  nominal = count * unit.size + if is_difference { 0 } else { unit.zero - tool.zero }
  expect_limits(
    "quantity: {quantity}\nkind: {kind}\ntool: 1/{divisor} {tool.symbol}",
    nominal,
    nominal - deviation * deviation_unit.size,
    nominal + deviation * deviation_unit.size,
    tool.size,
    divisor,
  )
}

const pieces: List<Text> = [
  "0", "1", "16", ".5", "2,5", "3/8", "3/0", "½", " ", " ", " ", "-", "+", "±", "/", "%", "(", ")",
  "^0", "^-2", "²", ".", "'", "\"", "°", "#", "in", "mm", "lb", "rad", "gal", "F", "SWG", "drill",
  "sq", "per", "to", "max", "min", "rise", "é",
]

const tools: List<Text> = ["0.01 mm", "1/64 in", "1 °C", "1 mrad", "1 N", "1 in^0"]

test "any jumble of notation is answered or refused" (jumbles: [[u8]], tool: u8, is_hot: Bool) {
  tables = supplied.load()
  start = each("", "1 ", "1 in ")
  for jumble in jumbles {
    quantity = jumble.first_items(9).map(piece => pieces[piece % pieces.size]).join("")
    request = "convert\nquantity: {start}{quantity}\norigin: UK 1940\n"
      + "tool: {tools[tool % tools.size]}\n{if is_hot { "kind: temperature" } else { "" }}"
    reply = protocol.reply_to(tables, request) else panic("there's no reply")
    expect reply.starts_with("ok\nvalue: ") or reply.starts_with("refused\nreason: ")
  }
}
