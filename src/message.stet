// The shape of a datagram, in either direction: a word on the first line, and then a field on each
// line, as `name: value`.
import ./refusal { Refusal }

// The largest datagram that crosses any IPv6 network in one piece.
pub const max_datagram_size = 1232
pub const max_value_size = 200

// Text that a reply can quote. A display shouldn't be sent control characters, and a line break
// would begin another field.
pub type Line = Text where is_printable(it), "has a control character"

fn is_printable(text: Str) -> Bool { not text.char_list().any(char => char.is_unsafe_to_print()) }

pub data Field { name: Text, value: Text }
pub data Message { head: Text, fields: List<Field> = [] }

pub fn Message.add(edit self, name: Str, value: Str) {
  claim @get(name) == ((old self).get(name) else value)
  claim every other: Text { other == name or @get(other) == (old self).get(other) }

  @fields.push(Field { name, value })
}

pub fn Message.get(self, name: Str) -> Str? {
  (try @fields.first_where(field => field.name == name)).value[..]
}

pub fn Message.text(self) -> Text {
  var text = "{@head}\n"
  for field in @fields { text.add("{field.name}: {field.value}\n") }

  text
}

// Adds the field on this line of a request, unless the line is blank.
pub fn Message.read_line(edit self, line: [u8], allowed_names: [Str]) {
  text = line.trim().utf8() else fail Refusal(:bad_request, "a line isn't UTF-8")
  if text.is_empty() { return }

  if not is_printable(text) { fail Refusal(:bad_request, "a line has a control character") }

  (before, after) = text.cut(':')
  name = before.trim()
  value = (after else fail Refusal(:bad_request, "a line isn't NAME: VALUE")).trim()
  if not allowed_names.has(name) {
    fail Refusal(:bad_request, "the fields are {allowed_names.join(", ")}")
  }

  if @get(name) is not none { fail Refusal(:bad_request, "{name} is given twice") }
  if value.size > max_value_size {
    fail Refusal(:bad_request, "{name} is longer than {max_value_size} bytes")
  }

  @add(name, value)
}
