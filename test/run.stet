// Checks the built server over real sockets. It starts in an empty folder, with the program's path
// in PROGRAM and a free port in PORT.
import exec
import io
import net
import settings
import tasks

const tables = embed "../tables/"

fn connect(port: net.Port) -> net.Socket {
  :ok(socket) = Udp.connect("127.0.0.1", port) else panic("there's no socket")
  socket
}

fn reply_to(socket: net.Socket, request: Str) -> Text {
  if Udp.write(socket, request) is not :sent { panic("the request wasn't sent") }
  var reply = List<u8>()
  :ok(_, _) = tasks.limit_waits(10s, () => Udp.receive(socket, edit reply, 65_536))
    else panic("there was no reply")
  reply.utf8_lossy()
}

fn expect_reply(socket: net.Socket, request: Str, start: Str) {
  reply = reply_to(socket, request)
  if not reply.starts_with(start) {
    Log.line("{request} got {reply}")
    panic("a wrong reply")
  }
}

fn check_many_displays(port: net.Port) {
  _ = tasks.map_index(50, display => {
    socket = connect(port)
    for round in 0..40 {
      id = "id: {display}-{round}"
      expect_reply(
        socket,
        "convert\n{id}\nquantity: 1 3/8 ± 1/64 in\ntool: 0.01 mm",
        "ok\n{id}\nvalue: 34.92\nlow: 34.53\nhigh: 35.32\n",
      )
    }
  })
}

// Each of these fills its fields and its datagram, and the tool has the most powers of pi it can.
fn check_largest_requests(port: net.Port) {
  socket = connect(port)
  tool = " mm gon^2 J^5/rad^2 Btu^5".pad_start(199, '7')
  for (quantity, start) in [
    // This is worked out in full, but its four numbers have over 370 digits each.
    (" km ± 1%".pad_start(199, '7'), "refused\nreason: too_large\nmessage: the reply is over"),
    // The first of these three is a sum. The others aren't, which shows only once they're parsed.
    ("1 nmi 1 m 1 dm 1 cm 1 mm 1 um ± 1 mi 1 yd 1 ft 1 in 1 liniya 1 thou", "ok\n"),
    (
      "1 nmi 1 km 1 m 1 yd 1 shaku 1 dm 1 sun 1 in 1 cm 1 mm 1 thou 1 um ± 1 km",
      "refused\nreason: unreadable\n",
    ),
    ("{"1'-1\"".repeat(39)}1°", "refused\nreason: unreadable\n"),
    ("{"8".repeat(98)}/{"7".repeat(98)} mm", "refused\nreason: ambiguous\n"),
    ("{"8".repeat(96)}.5/.{"7".repeat(97)} mm", "refused\nreason: ambiguous\n"),
    ("1 {"a ".repeat(99)}", "refused\nreason: too_large\nmessage: a unit's powers"),
  ] {
    request = "convert\nquantity: {quantity}\ntool: .{tool}\n"
    expect_reply(socket, request + "\n".repeat(1232 - request.size), start)
  }
}

// Each block fills its field with entries, and the size is the longest that the last one covers.
fn check_largest_blocks(port: net.Port) {
  socket = connect(port)
  by_size = List.filled_by(15, i => "up to {i + 1}±1").join(";")
  for (quantity, tolerances, general) in [
    ("(Ø14.{"7".repeat(180)}) TYP", by_size, ""),
    ("Ø14.{"7".repeat(180)} TYP", by_size, "general: up to 15±1"),
    ("{"(".repeat(99)}1{")".repeat(99)}", by_size, ""),
    ("R.{"7".repeat(190)}", ".{"X".repeat(190)} ±1", "general: .{"X".repeat(190)} ±1"),
  ] {
    request =
      "convert\nquantity: {quantity}\ntool: 1 mm\nblock-unit: in\nblock-tolerance: {tolerances}\n"
    reply = reply_to(socket, request + "\n".repeat(1232 - request.size))
    if not reply.starts_with("ok\n")
        or reply.contains("low: ") == general.is_empty()
        or not reply.contains(general) {
      Log.line("{request} got {reply}")
      panic("a wrong reply")
    }
  }
}

// Each error fills its field.
fn check_largest_errors(port: net.Port) {
  socket = connect(port)
  for (error, start) in [
    ("-.{"3".repeat(198)}", "ok\nvalue: 25.07\nlow: 22.53\nhigh: 27.60\n"),
    ("{"3".repeat(98)}/{"9".repeat(98)} in", "ok\nvalue: 33.87\nlow: 31.33\nhigh: 36.40\n"),
    ("1{"0".repeat(199)}", "ok\nvalue: 1{"0".repeat(197)}25.40\n"),
    (" km^8 pi^2/um^6".pad_start(200, '7'), "refused\nreason: bad_request\n"),
    // At this size, 40 places of pi can't show that any reading is within the limits.
    (" km^7 pi^2/um^6".pad_start(200, '7'), "refused\nreason: too_coarse\n"),
  ] {
    request = "convert\nquantity: 1 ± .1 in\ntool: 0.01 mm\ntool-error: {error}\n"
    expect_reply(socket, request + "\n".repeat(1232 - request.size), start)
  }
}

// Requests are answered in turn, so one that's slow holds up every display. Pi is what can make one
// slow, since each of its powers in a limit is worked out again for every stock size. So
// check_slowest_requests checks that a request with many powers is refused quickly, and that the
// slowest ones that are left still convert quickly.
const max_pi_power = 2

// `start` is how the reply has to begin.
data Case { quantity: Text, tool: Text, start: Text }

// Joins as many of the terms as fit in `size` bytes.
fn side_by_side(terms: [Text], size: Size) -> Text {
  var amount = ""
  for term in terms {
    if amount.size + term.size < size { amount.add("{term} ") }
  }

  amount
}

// Quantities with every power of pi that fits, from `highest` down to its opposite.
fn with_many_powers(highest: Int) -> List<Text> {
  terms = List.filled_by(2 * highest + 1, i => "1m pi^{highest - i}")
  short = side_by_side(terms, 64)
  ["{side_by_side(terms, 190)}± 1%", "{short}+{short}-{short}"]
}

// All the parts of a sum have the same power of pi, or one unit wouldn't go into the other.
fn longest_sum(power: Int, size: Size) -> Text {
  units = [
    "km^3/mm^2", "km^2/mm", "km^2/cm", "km^2/dm", "km^2/m", "km", "m", "dm", "cm", "mm", "um",
    "um^2/mm",
  ]
  side_by_side(units.map(unit => "1pi^{power} {unit}"), size)
}

// The second of these has another power in each deviation.
fn with_longest_sums(power: Int) -> List<Text> {
  [
    "{longest_sum(power, 190)}± 1%",
    "{longest_sum(power, 64)}+{longest_sum(-power, 64)}-{longest_sum(0, 64)}",
  ]
}

// Each quantity on two tools with long steps, which have pi above the line and below it.
fn on_tools(quantities: [Text], power: Int, start: Str) -> List<Case> {
  tools = ["", "-"].map(sign => ".{"7".repeat(170)} mm pi^{sign}{power}")
  quantities.flat_map(quantity => tools.map(tool => Case { quantity, tool, start }))
}

fn refused_for_their_powers() -> List<Case> {
  no_sum = "refused\nreason: unreadable\nmessage: these amounts aren't the parts of one sum"
  too_large = "refused\nreason: too_large\nmessage: "
  var cases = List<Case>()
  for power in 1..=max_pi_power { cases += on_tools(with_many_powers(power), power, no_sum) }

  for power in max_pi_power + 1..=15 {
    sums = with_longest_sums(power)
    cases += on_tools(with_many_powers(power) + sums, power, "{too_large}on the tool")
    cases += on_tools(sums, max_pi_power, "{too_large}a unit")
  }

  cases
}

fn slowest_to_convert() -> List<Case> {
  var cases = on_tools(with_many_powers(0), 0, "ok\n")
  for power in -max_pi_power..=max_pi_power {
    for tool_power in 0..=max_pi_power {
      cases += on_tools(with_longest_sums(power), tool_power, "ok\n")
    }
  }

  cases
}

fn check_slowest_requests(port: net.Port, more_lines: Str = "") {
  socket = connect(port)
  cases = refused_for_their_powers() + slowest_to_convert()
  started = Clock.monotonic()
  for _ in 0..4 {
    for case in cases {
      request = "convert\nquantity: {case.quantity}\ntool: {case.tool}\n{more_lines}"
      expect_reply(socket, request, case.start)
    }
  }

  if Clock.monotonic() - started > 3s { panic("the slowest requests took over 3 s") }
}

fn main() {
  program = Env.get("PROGRAM") else panic("PROGRAM isn't set")
  port = settings.port("PORT") else panic("PORT isn't set")
  for (name, bytes) in tables { io.save("./{name}", bytes) }

  command = exec.any_program(program, ["--listen", "127.0.0.1:{port}", "--tables", "."])
  :started(server) = exec.start(command, exec.Start { output: :pipe, error: :inherit })
    else panic("the server didn't start")
  if Exec.stream(server, :output)?.next() is none { panic("the server didn't start") }

  expect_reply(connect(port), "ping\nid: 1", "ok\nid: 1\n")
  check_many_displays(port)
  check_largest_requests(port)
  check_largest_blocks(port)
  check_largest_errors(port)
  check_slowest_requests(port)
  check_slowest_requests(port, "tool-error: -.{"7".repeat(190)} in pi^2")
  if exec.stop(server, :term, 10s) is not :exited(0) { panic("the server didn't stop cleanly") }
}
