import ./bench { Bench }
import ./supplied

test "a reply carries its request's id" {
  expect Bench().send("ping").text == "ok\n"
  expect Bench().send("ping\r\n\r\n id : bench 2 \r\n").text == "ok\nid: bench 2\n"
}

test "a bad line is refused, with the id wherever that stands" {
  (line, why) = each(
    ("colour: red", "the fields are id"),
    ("hello", "a line isn't NAME: VALUE"),
    ("id: a\u{1b}[2J", "a line has a control character"),
    ("id: {"x".repeat(201)}", "id is longer than 200 bytes"),
  )
  expect Bench().send("ping\n{line}\nid: 7").text
    == "refused\nid: 7\nreason: bad_request\nmessage: {why}\n"
}

test "a field can't be repeated, and has to be UTF-8" {
  expect Bench().send("ping\nid: 1\nid: 2").text.ends_with("id is given twice\n")
  expect reply_to(supplied.load(), concat(["ping\nid: ", [0xff]]))
    == "refused\nreason: bad_request\nmessage: a line isn't UTF-8\n"
}

test "only a request gets a reply" {
  expect reply_to(
    supplied.load(),
    each("", "\nping", "ok\nid: 1\n", "refused\n", "GET / HTTP/1.1\r\n"),
  ) is none
}

test "a refusal lists the choices" {
  expect Bench().send("convert\nquantity: 1 gal\ntool: 1 l").text == """
    refused
    reason: ambiguous
    message: it isn't certain what gal means
    choice: US gal = US liquid gallon
    choice: imp gal = imperial gallon

    """
}

test "a reply that's too large for a datagram is refused whole" {
  quantity = "{"9".repeat(180)} km^16 ± 1%"
  tool = ".{"0".repeat(180)}1 um^16"
  expect Bench()
    .send("convert\nid: 7\nquantity: {quantity}\ntool: {tool}").text
    .starts_with("refused\nid: 7\nreason: too_large\nmessage: the reply")
}

fn reply_from(sender: Str, request: Str) -> Text? {
  reply_to(supplied.load(), request, max_reply_size(addr.parse(sender), request.size))
}

test "only a local sender gets a reply that's much larger than its request" {
  request = "convert\nquantity: 1 in\ntool: 1 mm"
  expect reply_from(each("127.0.0.1", "192.168.1.9", "::ffff:10.0.0.1", "fe80::1"), request)
    == Bench().send(request).text

  far = each("8.8.8.8", "2606:4700::1111")
  expect reply_from(far, request)
    == "refused\nreason: too_large\nmessage: the reply is over 99 bytes\n"
  expect reply_from(far, request + "\n".repeat(400)) == Bench().send(request).text
  expect reply_from(far, "convert") is none
}
