// These tests run the real main on a simulated network and clock.
import tasks
import server/scenarios { checkpoint, send_sigterm, udp_connect_to, write_bytes }
import ./supplied

with scenarios

fn with_server(sources: Sources, scenario: fn()) {
  scenarios.run(
    main,
    settings: ["--listen", "127.0.0.1:8090", "--tables", "tables"],
    files: [
      ("tables/units.csv", sources.units),
      ("tables/names.csv", sources.names),
      ("tables/gauges.csv", sources.gauges),
      ("tables/stock.csv", sources.stock),
    ],
    scenario,
  )
}

// Sends a datagram from the named display, and returns the reply, which is empty if none came.
fn send(display: Str, request: Str) -> Text {
  udp_connect_to(display, 8090)
  write_bytes(display, request, 1s).bytes().utf8_lossy()
}

test "a request is answered, after datagrams that aren't" {
  with_server(supplied.sources(), () => {
    expect send("bench", "hello") == ""
    expect send("bench", "ping".pad_end(max_datagram_size + 1)) == ""
    expect send("bench", "ping".pad_end(max_datagram_size)) == "ok\n"
  })
}

test "displays that ask at once each get their own answer" {
  // Small tables load quickly, which leaves time for many orders of the tasks.
  sources = supplied.only_units("in,[length],,,inch\nft,12 in,,,foot")
  with_server(sources, () => {
    replies = simulate(only: [], () => tasks.map_index(3, i => {
      send("bench-{i}", "convert\nid: {i}\nquantity: {i} ft\ntool: 1 in")
    }))

    for i, reply in replies { expect reply.starts_with("ok\nid: {i}\nvalue: {12 * i}\n") }
  })
}

test "the server stops at once when it's told to" {
  with_server(supplied.sources(), () => {
    since = checkpoint()
    send_sigterm()
    expect since.exit_codes() == [0] and checkpoint().at - since.at < 1000
  })
}
