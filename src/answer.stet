// Answers the request `convert`.
import ./convert
import ./message { Message }
import ./names { Origin }
import ./notation
import ./numeral
import ./refusal { Refusal }
import ./tables { Tables }
import ./temperature { Kind }
import ./tool { Tool }

pub fn field_names() -> List<Str> { ["id", "quantity", "origin", "tool", "kind"] }

pub fn answer(tables: Tables, request: Message) -> Message {
  written = required(request, "quantity")
  tool = Tool.parse(tables, required(request, "tool")) catch refusal {
    fail Refusal { ..refusal, message: "on the tool, {refusal.message}" }
  }

  origin = Origin.parse(request.get("origin") else "")
  kind = request.get("kind").map(name => {
    Kind.from_name(name) else fail Refusal(:bad_request, "kind is temperature or difference")
  })

  quantity = notation.parse_quantity(tables.tokens(written))
  converted = convert.convert(tables, quantity, kind, origin, tool)
  readings = converted.tolerance.on_tool(converted.nominal.middle(), tool.step)
    else fail Refusal(:too_coarse, "no reading of the tool is within the tolerance")

  var reply = Message { head: "ok" }
  reply.add("value", tool.show(readings.value))
  if readings.limits.low is some(low) { reply.add("low", tool.show(low)) }
  if readings.limits.high is some(high) { reply.add("high", tool.show(high)) }
  reply.add("unit", tool.unit_text())
  if converted.nominal.exact() is some(exact) { reply.add("exact", numeral.write_exactly(exact)) }
  for note in converted.notes { reply.add("read", note) }

  reply
}

fn required(request: Message, name: Str) -> Str {
  request.get(name) else fail Refusal(:bad_request, "{name} is missing")
}
