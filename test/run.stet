// Checks the built server over real sockets. It starts in an empty folder, with the program's path
// in PROGRAM and a free port in PORT.
import exec
import io
import net
import settings
import tasks

const tables = embed "../tables/"

fn connect(port: net.Port) -> net.Socket {
  :ok(socket) = Udp.connect("127.0.0.1", port) else panic("there's no socket")
  socket
}

fn reply_to(socket: net.Socket, request: Str) -> Text {
  if Udp.write(socket, request) is not :sent { panic("the request wasn't sent") }
  var reply = List<u8>()
  :ok(_, _) = tasks.limit_waits(10s, () => Udp.receive(socket, edit reply, 65_536))
    else panic("there was no reply")
  reply.utf8_lossy()
}

fn expect_reply(socket: net.Socket, request: Str, start: Str) {
  reply = reply_to(socket, request)
  if not reply.starts_with(start) {
    Log.line("{request} got {reply}")
    panic("a wrong reply")
  }
}

fn check_many_displays(port: net.Port) {
  _ = tasks.map_index(50, display => {
    socket = connect(port)
    for round in 0..40 {
      id = "id: {display}-{round}"
      expect_reply(
        socket,
        "convert\n{id}\nquantity: 1 3/8 ± 1/64 in\ntool: 0.01 mm",
        "ok\n{id}\nvalue: 34.92\nlow: 34.53\nhigh: 35.32\n",
      )
    }
  })
}

// Each of these fills its fields and its datagram, and the tool has the most powers of pi it can.
fn check_largest_requests(port: net.Port) {
  socket = connect(port)
  tool = " mm gon^2 J^5/rad^2 Btu^5".pad_start(199, '7')
  for (quantity, start) in [
    // This is worked out in full, but its four numbers have over 370 digits each.
    (" km ± 1%".pad_start(199, '7'), "refused\nreason: too_large\nmessage: the reply is over"),
    ("1 nmi 1 m 1 dm 1 cm 1 mm 1 um ± 1 mi 1 yd 1 ft 1 in 1 liniya 1 thou", "ok\n"),
    (
      "1 nmi 1 km 1 m 1 yd 1 shaku 1 dm 1 sun 1 in 1 cm 1 mm 1 thou 1 um ± 1 km",
      "refused\nreason: unreadable\n",
    ),
    ("{"1'-1\"".repeat(39)}1°", "refused\nreason: unreadable\n"),
    ("{"8".repeat(98)}/{"7".repeat(98)} mm", "refused\nreason: ambiguous\n"),
    ("{"8".repeat(96)}.5/.{"7".repeat(97)} mm", "refused\nreason: ambiguous\n"),
    ("1 {"a ".repeat(99)}", "refused\nreason: too_large\nmessage: a unit's powers"),
  ] {
    request = "convert\nquantity: {quantity}\ntool: .{tool}\n"
    expect_reply(socket, request + "\n".repeat(1232 - request.size), start)
  }
}

// Each block fills its field with entries, and the size is the longest that the last one covers.
fn check_largest_blocks(port: net.Port) {
  socket = connect(port)
  by_size = List.filled_by(15, i => "up to {i + 1}±1").join(";")
  for (quantity, tolerances, general) in [
    ("(Ø14.{"7".repeat(180)}) TYP", by_size, ""),
    ("Ø14.{"7".repeat(180)} TYP", by_size, "general: up to 15±1"),
    ("{"(".repeat(99)}1{")".repeat(99)}", by_size, ""),
    ("R.{"7".repeat(190)}", ".{"X".repeat(190)} ±1", "general: .{"X".repeat(190)} ±1"),
  ] {
    request =
      "convert\nquantity: {quantity}\ntool: 1 mm\nblock-unit: in\nblock-tolerance: {tolerances}\n"
    reply = reply_to(socket, request + "\n".repeat(1232 - request.size))
    if not reply.starts_with("ok\n")
        or reply.contains("low: ") == general.is_empty()
        or not reply.contains(general) {
      Log.line("{request} got {reply}")
      panic("a wrong reply")
    }
  }
}

// Each error fills its field.
fn check_largest_errors(port: net.Port) {
  socket = connect(port)
  for (error, start) in [
    ("-.{"3".repeat(198)}", "ok\nvalue: 25.07\nlow: 22.53\nhigh: 27.60\n"),
    ("{"3".repeat(98)}/{"9".repeat(98)} in", "ok\nvalue: 33.87\nlow: 31.33\nhigh: 36.40\n"),
    ("1{"0".repeat(199)}", "ok\nvalue: 1{"0".repeat(197)}25.40\n"),
    (" km^8 pi^2/um^6".pad_start(200, '7'), "refused\nreason: bad_request\n"),
    // At this size, 40 places of pi can't show that any reading is within the limits.
    (" km^7 pi^2/um^6".pad_start(200, '7'), "refused\nreason: too_coarse\n"),
  ] {
    request = "convert\nquantity: 1 ± .1 in\ntool: 0.01 mm\ntool-error: {error}\n"
    expect_reply(socket, request + "\n".repeat(1232 - request.size), start)
  }
}

// A sum with as many powers of pi as fit in `size` bytes, from `highest` down to its opposite.
fn sum_of_powers(highest: Int, size: Size) -> Text {
  var sum = ""
  for power in reverse -highest..=highest {
    term = "1m pi^{power} "
    if sum.size + term.size <= size { sum.add(term) }
  }

  sum
}

// The longest sum that fits in `size` bytes, with a power of pi in each part.
fn longest_sum(pi_power: Int, size: Size) -> Text {
  var sum = ""
  for unit in [
    "km^3/mm^2", "km^2/mm", "km^2/cm", "km^2/dm", "km^2/m", "km", "m", "dm", "cm", "mm", "um",
    "um^2/mm",
  ] {
    term = "1pi^{pi_power} {unit} "
    if sum.size + term.size <= size { sum.add(term) }
  }

  sum
}

// Requests are answered in turn, so one that's slow holds up every display. These are the slowest
// kind that's known, at each size that a unit's powers allow, and it doesn't matter here which of
// them are refused.
fn check_slowest_requests(port: net.Port, more_lines: Str = "") {
  socket = connect(port)
  started = Clock.monotonic()
  for _ in 0..4 {
    for highest in 0..=15 {
      short = sum_of_powers(highest, 64)
      for quantity in [
        "{sum_of_powers(highest, 190)}± 1%",
        "{short}+{short}-{short}",
        "{longest_sum(highest, 190)}± 1%",
        "{longest_sum(highest, 64)}+{longest_sum(-highest, 64)}-{longest_sum(0, 64)}",
      ] {
        for sign in ["", "-"] {
          tool = ".{"7".repeat(170)} mm pi^{sign}{highest}"
          expect_reply(socket, "convert\nquantity: {quantity}\ntool: {tool}\n{more_lines}", "")
        }
      }
    }
  }

  if Clock.monotonic() - started > 3s { panic("the slowest requests took over 3 s") }
}

fn main() {
  program = Env.get("PROGRAM") else panic("PROGRAM isn't set")
  port = settings.port("PORT") else panic("PORT isn't set")
  for (name, bytes) in tables { io.save("./{name}", bytes) }

  command = exec.any_program(program, ["--listen", "127.0.0.1:{port}", "--tables", "."])
  :started(server) = exec.start(command, exec.Start { output: :pipe, error: :inherit })
    else panic("the server didn't start")
  if Exec.stream(server, :output)?.next() is none { panic("the server didn't start") }

  expect_reply(connect(port), "ping\nid: 1", "ok\nid: 1\n")
  check_many_displays(port)
  check_largest_requests(port)
  check_largest_blocks(port)
  check_largest_errors(port)
  check_slowest_requests(port)
  check_slowest_requests(port, "tool-error: -.{"7".repeat(190)} in pi^2")
  if exec.stop(server, :term, 10s) is not :exited(0) { panic("the server didn't stop cleanly") }
}
