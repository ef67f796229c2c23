// Turns the datagram of a request into the text of its reply. Nothing is kept between requests, so
// a display that hears nothing can simply ask again.
import ./answer
import ./message { Field, Message, max_datagram_size }
import ./refusal { Refusal }
import ./tables { Tables }

type Command = ping | convert

fn Command.field_names(self) -> List<Str> {
  match self {
    :ping => ["id"]
    :convert => answer.field_names()
  }
}

// Returns none if the datagram isn't a request. No reply is a request, so two servers can't be set
// to answer each other forever.
pub fn reply_to(tables: Tables, datagram: [u8]) -> Text? {
  (first_line, rest) = datagram.cut('\n')
  command = try Command.from_name(try first_line.trim().utf8())
  var request = Message { head: command.name }
  reply = run(tables, command, rest else [], edit request) catch refusal { refused(refusal) }
  text = with_id(reply, request.get("id")).text()
  if text.size <= max_datagram_size { return text }
  too_large = Refusal(:too_large, "the reply doesn't fit in a datagram")
  with_id(refused(too_large), request.get("id")).text()
}

// Leaves the fields that it could read in `request`, so that a refusal can carry the id.
fn run(tables: Tables, command: Command, lines: [u8], edit request: Message) -> Message {
  var first_refusal: Refusal? = none
  for line in lines.split('\n') {
    request.read_line(line, command.field_names()) catch refusal {
      if first_refusal is none { first_refusal = refusal }
    }
  }

  if first_refusal is some(refusal) { fail refusal }

  match command {
    :ping => Message { head: "ok" }
    :convert => answer.answer(tables, request)
  }
}

fn refused(refusal: Refusal) -> Message {
  var reply = Message { head: "refused" }
  reply.add("reason", refusal.reason.name)
  reply.add("message", refusal.message)
  for choice in refusal.choices { reply.add("choice", choice) }

  reply
}

fn with_id(take reply: Message, id: Str?) -> Message {
  if id is some(value) { reply.fields.insert(0, Field { name: "id", value }) }
  reply
}
