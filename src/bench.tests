// A display that asks about the sizes on one drawing, for other tests.
import ./protocol
import ./supplied
import ./tables { Tables }

pub const inch_block = "block-unit: in"

pub const full_block = """
  block-unit: in
  block-tolerance: fractions ±1/64; .XX ±.01; .XXX ±.005; decimals ±.002; angles ±30'
  """

pub type Bench { tables: Tables, lines: Text }

// `lines` are sent with every request.
pub fn Bench.new(lines: Str, origin: Str = "US 1942") -> Bench {
  Bench { tables: supplied.load(), lines: "origin: {origin}\n{lines}" }
}

pub fn Bench.reply(self, quantity: Str, tool: Str = "0.01 mm") -> Text {
  request = "convert\nquantity: {quantity}\ntool: {tool}\n{@lines}"
  protocol.reply_to(@tables, request) else panic("there's no reply")
}

fn values(reply: Str, name: Str) -> List<Text> {
  reply.lines().filter_map(line => line.strip_prefix("{name}: ")).map(value => "{value}")
}

// Writes the reply as "low < value < high" and "by" any general tolerance, or as "refused" and the
// reason.
pub fn Bench.readings(self, quantity: Str, tool: Str = "0.01 mm") -> Text {
  reply = @reply(quantity, tool)
  if values(reply, "reason")[..] is [reason] { return "refused {reason}" }
  numbers = ["low", "value", "high"].map(name => values(reply, name).first() else "_").join(" < ")
  ([numbers] + values(reply, "general")).join(" by ")
}

pub fn Bench.choices(self, quantity: Str) -> List<Text> {
  reply = @reply(quantity)
  expect values(reply, "reason") == ["ambiguous"]
  values(reply, "choice")
}
