fn reply(request: Str) -> Text { reply_to(request) else panic("there's no reply") }

test "a reply carries its request's id" {
  expect reply("ping") == "ok\n"
  expect reply("ping\r\n\r\n id : bench 2 \r\n") == "ok\nid: bench 2\n"
}

test "a bad line is refused, with the id wherever that stands" {
  (line, why) = each(
    ("colour: red", "the fields are id"),
    ("hello", "a line isn't NAME: VALUE"),
    ("id: a\u{1b}[2J", "a line has a control character"),
    ("id: {"x".repeat(201)}", "id is longer than 200 bytes"),
  )
  expect reply("ping\n{line}\nid: 7") == "refused\nid: 7\nreason: bad_request\nmessage: {why}\n"
}

test "a field can't be repeated, and has to be UTF-8" {
  expect reply("ping\nid: 1\nid: 2").ends_with("id is given twice\n")
  expect reply_to(concat(["ping\nid: ", [0xff]]))
    == "refused\nreason: bad_request\nmessage: a line isn't UTF-8\n"
}

test "only a request gets a reply" {
  expect reply_to(each("", "\nping", "ok\nid: 1\n", "refused\n", "GET / HTTP/1.1\r\n")) is none
}
