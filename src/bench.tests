// A display that asks the server about sizes. Every test of a whole reply asks through it.
import ./protocol
import ./supplied
import ./tables { Tables }

pub const inch_block = "block-unit: in"

pub const full_block = """
  block-unit: in
  block-tolerance: fractions ±1/64; .XX ±.01; .XXX ±.005; decimals ±.002; angles ±30'
  """

// What `Reply.outcome` and `Reply.readings` give for each reason.
pub const ambiguous = "refused ambiguous"
pub const bad_request = "refused bad_request"
pub const too_coarse = "refused too_coarse"
pub const unknown_gauge = "refused unknown_gauge"
pub const unknown_unit = "refused unknown_unit"
pub const unreadable = "refused unreadable"
pub const wrong_dimension = "refused wrong_dimension"
pub const wrong_kind = "refused wrong_kind"

pub data Bench { lines: Text, tables: Tables }

// `lines` are sent with every quantity, and can give the origin or the title block.
pub fn Bench.new(lines: Str = "", take tables: Tables = supplied.load()) -> Bench {
  Bench { lines, tables }
}

// Sends a whole request, just as it's written.
pub fn Bench.send(self, request: Str) -> Reply {
  Reply { text: protocol.reply_to(@tables, request) else panic("there's no reply") }
}

// `more` has any lines that are only for this request.
pub fn Bench.reply(self, quantity: Str, tool: Str = "0.01 mm", more: Str = "") -> Reply {
  @send("convert\nquantity: {quantity}\ntool: {tool}\n{@lines}\n{more}")
}

pub fn Bench.readings(self, quantity: Str, tool: Str = "0.01 mm", more: Str = "") -> Text {
  @reply(quantity, tool, more).readings()
}

pub fn Bench.choices(self, quantity: Str, tool: Str = "0.01 mm", more: Str = "") -> List<Text> {
  @reply(quantity, tool, more).choices()
}

pub data Reply { text: Text }

pub fn Reply.values(self, name: Str) -> List<Text> {
  @text.lines().filter_map(line => line.strip_prefix("{name}: ")).map(value => "{value}")
}

pub fn Reply.get(self, name: Str) -> Text? { @values(name).first() }

pub fn Reply.is_ok(self) -> Bool { @outcome() == "ok" }

// Either "ok", or "refused" and the reason.
pub fn Reply.outcome(self) -> Text {
  head = @text.cut('\n').0
  if @get("reason") is some(reason) { "{head} {reason}" } else { head }
}

// Writes an `ok` as "low < value < high" and "by" any general tolerance, and a refusal as its
// outcome.
pub fn Reply.readings(self) -> Text {
  if not @is_ok() { return @outcome() }
  numbers = ["low", "value", "high"].map(name => @get(name) else "_").join(" < ")
  ([numbers] + @values("general")).join(" by ")
}

// The reply has to be a question. A name's description is left off, so each choice can be sent
// back.
pub fn Reply.choices(self) -> List<Text> {
  expect @outcome() == ambiguous
  @values("choice").map(choice => "{choice.cut_text(" = ").0}")
}

pub fn Reply.says(self, words: Str) -> Bool { @get("message")?.contains(words) == true }

pub fn Reply.without(self, names: [Str]) -> Reply {
  kept = @text.lines().filter(line => not names.has(line.cut(':').0))
  Reply { text: kept.map(line => "{line}\n").join("") }
}

// Leaves out the lines that quote the drawing's names.
pub fn Reply.unquoted(self) -> Reply { @without(["read", "message"]) }
