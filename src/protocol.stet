// Turns the datagram of a request into the text of its reply. Nothing is kept between requests, so
// a display that hears nothing can simply ask again.
import addr
import ./answer
import ./message { Field, Message, max_datagram_size }
import ./refusal { Refusal }
import ./tables { Tables }

type Command = ping | convert

fn Command.field_names(self) -> List<Str> {
  match self {
    :ping => ["id"]
    :convert => answer.field_names()
  }
}

// A sender's address can be forged, so as to flood someone else with replies. One outside the local
// network gets no more than three times what it sent, and can pad its request with blank lines.
pub fn max_reply_size(sender: addr.Addr?, request_size: Size) -> Size {
  if is_local(sender) { max_datagram_size } else { min(3 * request_size, max_datagram_size) }
}

pub fn is_local(sender: addr.Addr?) -> Bool {
  sender?.unmapped().scope() is some(:loopback | :private | :link_local)
}

// Returns none if the datagram isn't a request. No reply is a request, so two servers can't be set
// to answer each other forever.
pub fn reply_to(tables: Tables, datagram: [u8], max_size: Size = max_datagram_size) -> Text? {
  claim if result is some(sent) { sent.size <= max_size }

  (first_line, rest) = datagram.cut('\n')
  command = try Command.from_name(try first_line.trim().utf8())
  var request = Message { head: command.name }
  reply = run(tables, command, rest else [], edit request) catch refusal { refused(refusal) }
  text = with_id(reply, request.get("id")).text()
  if text.size <= max_size { return text }
  too_large = Refusal(:too_large, "the reply is over {max_size} bytes")
  excuse = with_id(refused(too_large), request.get("id")).text()
  if excuse.size <= max_size { excuse } else { none }
}

// Leaves the fields that it could read in `request`, so that a refusal can carry the id.
fn run(tables: Tables, command: Command, lines: [u8], edit request: Message) -> Message {
  var first_refusal: Refusal? = none
  for line in lines.split('\n') {
    request.read_line(line, command.field_names()) catch refusal {
      if first_refusal is none { first_refusal = refusal }
    }
  }

  if first_refusal is some(refusal) { fail refusal }

  match command {
    :ping => Message { head: "ok" }
    :convert => answer.answer(tables, request)
  }
}

fn refused(refusal: Refusal) -> Message {
  var reply = Message { head: "refused" }
  reply.add("reason", refusal.reason.name)
  reply.add("message", refusal.message)
  for choice in refusal.choices { reply.add("choice", choice) }

  reply
}

fn with_id(take reply: Message, id: Str?) -> Message {
  if id is some(value) { reply.fields.insert(0, Field { name: "id", value }) }
  reply
}
