// Answers the request `convert`.
import ./convert
import ./glossary { Glossary }
import ./limits { Limits }
import ./message { Message }
import ./names { Origin }
import ./notation
import ./numeral
import ./refusal { Refusal }
import ./stock { Candidate, Search }
import ./tables { StockItem, Tables }
import ./temperature { Kind }
import ./tolerance { nearest_reading }
import ./tool { Tool }

pub fn field_names() -> List<Str> { ["id", "quantity", "origin", "tool", "kind", "stock"] }

pub fn answer(tables: Tables, request: Message) -> Message {
  written = required(request, "quantity")
  tool = Tool.parse(tables, required(request, "tool")) catch refusal {
    fail Refusal { ..refusal, message: "on the tool, {refusal.message}" }
  }

  origin = Origin.parse(request.get("origin") else "")
  kind = request.get("kind").map(name => {
    Kind.from_name(name) else fail Refusal(:bad_request, "kind is temperature or difference")
  })

  quantity = notation.parse_quantity(tables.tokens(written), Glossary { tables, origin })
  converted = convert.convert(tables, quantity, kind, origin, tool)
  nominal = converted.nominal.approximate()
  readings = converted.limits.tolerance().on_tool(nominal, tool.step)
    else fail Refusal(:too_coarse, "no reading of the tool is within the tolerance")

  var reply = Message { head: "ok" }
  reply.add("value", tool.show(readings.value))
  if readings.limits.low is some(low) { reply.add("low", tool.show(low)) }
  if readings.limits.high is some(high) { reply.add("high", tool.show(high)) }
  reply.add("unit", tool.unit_text())
  if converted.nominal.fraction() is some(exact) {
    reply.add("exact", numeral.write_exactly(exact))
  }

  search = Search { list: request.get("stock"), tool, nominal, limits: converted.limits }
  if search.offer(tables) is some(offer) {
    add_stock(edit reply, tables.stock[offer.position], offer, converted.limits, tool)
  }

  for note in converted.notes { reply.add("read", note) }

  reply
}

fn add_stock(edit reply: Message, item: StockItem, offer: Candidate, limits: Limits, tool: Tool) {
  reply.add("stock", item.list)
  reply.add("stock-size", item.label)
  reply.add("stock-value", tool.show(nearest_reading(offer.size, tool.step)))

  // With no tolerance, there's nothing to judge by.
  if limits is not :unstated {
    reply.add("stock-fits", if offer.fits { "yes" } else { "no" })
  }
}

fn required(request: Message, name: Str) -> Str {
  request.get(name) else fail Refusal(:bad_request, "{name} is missing")
}
