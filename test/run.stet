// Checks the built server over a real socket. It starts in an empty folder, with the program's path
// in PROGRAM and a free port in PORT.
import exec
import io
import net
import settings
import tasks

const tables = embed "../tables/"

fn ask(socket: net.Socket, request: Str) -> Text {
  if Udp.write(socket, request) is not :sent { panic("the request wasn't sent") }
  var reply = List<u8>()
  :ok(_, _) = tasks.limit_waits(10s, () => Udp.receive(socket, edit reply, 65_536))
    else panic("there was no reply")
  reply.utf8_lossy()
}

fn main() {
  program = Env.get("PROGRAM") else panic("PROGRAM isn't set")
  port = settings.port("PORT") else panic("PORT isn't set")
  for (name, bytes) in tables { io.save("./{name}", bytes) }

  command = exec.any_program(program, ["--listen", "127.0.0.1:{port}", "--tables", "."])
  :started(server) = exec.start(command, exec.Start { output: :pipe, error: :inherit })
    else panic("the server didn't start")
  if Exec.stream(server, :output)?.next() is none { panic("the server didn't start") }

  :ok(socket) = Udp.connect("127.0.0.1", port) else panic("there's no socket")
  if ask(socket, "ping\nid: 1") != "ok\nid: 1\n" { panic("the ping wasn't answered") }
  reply = ask(socket, "convert\nquantity: 1 3/8 ± 1/64 in\ntool: 0.01 mm")
  if not reply.starts_with("ok\nvalue: 34.92\nlow: 34.53\nhigh: 35.32\n") {
    panic("a wrong answer")
  }

  if exec.stop(server, :term, 10s) is not :exited(0) { panic("the server didn't stop cleanly") }
}
