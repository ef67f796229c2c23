// A UDP server that converts quantities from old drawings. README.md has its protocol.
import cli
import io
import net
import serving
import tasks
import ./message { max_datagram_size }
import ./protocol
import ./tables { Sources, Tables }

// Converts quantities from old drawings, for displays that ask over UDP.
data Options is cli.Cli {
  listen: net.Address,  // where displays send their requests
  tables: cli.File,     // the folder of tables
}

data Datagram { sender: net.Peer, bytes: List<u8> }

fn next_datagram(socket: net.Socket) -> tasks.Next<Datagram> {
  var bytes = List<u8>()
  match Udp.receive(socket, edit bytes, max_datagram_size) {
    :ok(_, sender) => :ok(Datagram { sender, bytes })
    :refused | :timed_out => :not_yet
    :closed | :canceled | :malformed => :done
  }
}

fn answer(socket: net.Socket, tables: Tables, request: Datagram) {
  // Whoever's address was forged gets no more than three times what the forger sent.
  claim before Udp.reply(_, to, sent) {
    to == request.sender
      and sent.size <= max_datagram_size
      and (protocol.is_local(to.endpoint()?.address) or sent.size <= 3 * request.bytes.size)
  }

  max_size = protocol.max_reply_size(request.sender.endpoint()?.address, request.bytes.size)
  reply = protocol.reply_to(tables, request.bytes, max_size) else return
  _ = Udp.reply(socket, request.sender, reply)  // If it's lost, the display asks again.
}

// Each request has a task of its own, so a panic ends only that one. Returns true if it was
// canceled, and false if the socket failed.
fn serve(socket: net.Socket, tables: Tables) -> Bool {
  tasks.workers<Datagram>(
    limits: tasks.request_limits,
    () => next_datagram(socket),
    request => answer(socket, tables, request),
  )
  tasks.is_canceled()
}

fn read_sources(folder: Path) -> Sources {
  Sources {
    units: io.read_text("{folder}/units.csv"),
    names: io.read_text("{folder}/names.csv"),
    gauges: io.read_text("{folder}/gauges.csv"),
    stock: io.read_text("{folder}/stock.csv"),
  }
}

fn main() -> u8 {
  options = cli.read<Options>("units") catch e { return cli.report(e) }
  supplied = tables.load(read_sources(options.tables.path())) catch e {
    return io.report(2, "units: {e}")
  }

  _serving = serving.begin()
  socket = net.listen_udp(options.listen.host, options.listen.port) catch e {
    return io.report(1, "units: {e}")
  }

  Console.line("listening on {options.listen}")
  was_told_to_stop =
    tasks.cancel_when(() => serve(socket, supplied), () => { _ = Signal.wait_for_term() })
  if was_told_to_stop { 0 } else { io.report(1, "units: the socket failed") }
}
