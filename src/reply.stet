// Writes the fields of an `ok`, and says what a volunteer reads in them.
import ./convert { Converted }
import ./limits { Limits }
import ./message { Message }
import ./numeral { signed_value_of }
import ./ratio { Ratio }
import ./rational { Rational }
import ./real { rough_pi }
import ./stock { Candidate }
import ./tables { StockItem }
import ./tolerance { Readings, is_reading, nearest_reading }
import ./tool { Tool }
import ./tool_error { ToolError }

// The number that a volunteer reads in one of a reply's fields.
pub spec fn number_in(reply: Message, name: Str) -> Rational? {
  signed_value_of(try reply.get(name))
}

// Whether a size is within the limits that a reply shows.
pub spec fn reply_allows(reply: Message, size: Rational) -> Bool {
  (if number_in(reply, "low") is some(low) { low.is_at_most(size) })
    and (if number_in(reply, "high") is some(high) { size.is_at_most(high) })
}

pub spec fn shows(reply: Message, name: Str, number: Ratio?) -> Bool {
  (reply.get(name) is none) == (number is none) and number_in(reply, name) == number?.value()
}

pub fn write(
  converted: Converted,
  readings: Readings,
  stock: [StockItem],
  offer: Candidate?,
  tool: Tool,
  error: ToolError,
  general: Text?,
) -> Message {
  require if offer is some(chosen) { chosen.position < stock.size }
  claim shows(result, "value", readings.value)
    and shows(result, "exact", converted.nominal.fraction())
  claim shows(result, "low", readings.limits.low) and shows(result, "high", readings.limits.high)
  claim if offer is some(chosen) {
    shows_stock(result, stock[chosen.position], chosen, converted.limits, tool.step, error)
  } else {
    has_no_stock(result)
  }

  claim result.get("general") == general and result.get("tool-error") == error.written()

  var reply = with_readings(readings, converted.nominal.fraction(), tool)
  if offer is some(chosen) {
    add_stock(edit reply, stock[chosen.position], chosen, converted.limits, tool, error)
  }

  if general is some(entry) { reply.add("general", entry) }
  if error.written() is some(written) { reply.add("tool-error", written) }
  add_notes(edit reply, converted.notes)
  reply
}

fn with_readings(readings: Readings, exact: Ratio?, tool: Tool) -> Message {
  claim shows(result, "value", readings.value) and shows(result, "exact", exact)
  claim shows(result, "low", readings.limits.low) and shows(result, "high", readings.limits.high)
  claim has_no_stock(result) and result.get("general") is none and result.get("tool-error") is none

  var reply = Message { head: "ok" }
  reply.add("value", tool.show(readings.value))
  if readings.limits.low is some(low) { reply.add("low", tool.show(low)) }
  if readings.limits.high is some(high) { reply.add("high", tool.show(high)) }
  reply.add("unit", tool.unit_text())
  if exact is some(size) { reply.add("exact", numeral.write_exactly(size)) }
  reply
}

const stock_fields: List<Text> = ["stock", "stock-size", "stock-value", "stock-fits"]

pub spec fn has_no_stock(reply: Message) -> Bool {
  every name in stock_fields { reply.get(name) is none }
}

pub spec fn names_item(reply: Message, item: StockItem) -> Bool {
  reply.get("stock") == item.list and reply.get("stock-size") == item.label
}

pub spec fn shows_stock(
  reply: Message,
  item: StockItem,
  offer: Candidate,
  limits: Limits,
  step: Ratio,
  error: ToolError,
) -> Bool {
  verdict = reply.get("stock-fits")
  names_item(reply, item)
    and (if limits is :unstated {
      verdict is none
    } else {
      verdict == if offer.fits { "yes" } else { "no" }
    })
    and number_in(reply, "stock-value") is some(value)
    and is_reading(value, step)
    and every other: Rational {
      if is_reading(other, step) {
        value.is_as_near(error.indicated(offer.size.value(), rough_pi()), other)
      }
    }
}

fn add_stock(
  edit reply: Message,
  item: StockItem,
  offer: Candidate,
  limits: Limits,
  tool: Tool,
  error: ToolError,
) {
  proved require has_no_stock(reply)
  claim shows_stock(reply, item, offer, limits, tool.step, error)
  claim every name: Text {
    stock_fields.has(name) or reply.get(name) == (old reply).get(name)
  }

  reply.add("stock", item.list)
  reply.add("stock-size", item.label)
  reply.add("stock-value", tool.show(nearest_reading(error.shift_size(offer.size), tool.step)))

  // With no tolerance, there's nothing to judge by.
  if limits is not :unstated {
    reply.add("stock-fits", if offer.fits { "yes" } else { "no" })
  }
}

fn add_notes(edit reply: Message, notes: [Text]) {
  claim every name: Text { name == "read" or reply.get(name) == (old reply).get(name) }

  for note in notes { reply.add("read", note) }
}
