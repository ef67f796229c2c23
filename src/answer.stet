// Answers the request `convert`.
import ./block { Block }
import ./bounds { pi_bounds }
import ./convert { Converted }
import ./drawing { Drawing }
import ./glossary { Glossary }
import ./message { Message }
import ./names { Origin }
import ./notation
import ./quantity { Amount, Quantity, Spread }
import ./rational { Rational }
import ./real { rough_pi }
import ./refusal { Refusal }
import ./reply as ok { has_no_stock, names_item, number_in, reply_allows, shows_stock }
import ./stock { Search }
import ./tables { StockItem, Tables }
import ./temperature { Kind }
import ./tolerance { is_reading }
import ./tool { Tool }
import ./tool_error { ToolError }

pub fn field_names() -> List<Str> {
  [
    "id", "quantity", "origin", "tool", "kind", "stock", "block-unit", "block-tolerance",
    "tool-error",
  ]
}

pub fn answer(tables: Tables, request: Message) -> Message {
  claim if succeeds { result == Question.parse(tables, request).answer(tables) }

  Question.parse(tables, request).answer(tables)
}

data Question {
  quantity: Quantity,
  kind: Kind?,
  origin: Origin,
  tool: Tool,
  error: ToolError,
  list: Text?,
  general: Text? = none,  // the title block's entry, if the quantity's tolerance came from there
}

fn Question.parse(tables: Tables, request: Message) -> Question {
  written = required(request, "quantity")
  tool = Tool.parse(tables, required(request, "tool")) catch refusal {
    fail Refusal { ..refusal, message: "on the tool, {refusal.message}" }
  }

  error = ToolError.parse(tables, request.get("tool-error"), tool)
  origin = Origin.parse(request.get("origin") else "")
  kind = request.get("kind").map(name => {
    Kind.from_name(name) else fail Refusal(:bad_request, "kind is temperature or difference")
  })

  glossary = Glossary { tables, origin }
  block = Block.parse(glossary, request.get("block-unit"), request.get("block-tolerance"))
  is_for_lengths = tool.measures(:length)
  tokens = tables.tokens(written, is_for_lengths)
  quantity = notation.parse_quantity(tokens, glossary, block.unit, is_for_lengths)
  Question { quantity, kind, origin, tool, error, list: request.get("stock") }.under(tables, block)
}

// The same question, with the block's tolerance after the size if an entry serves it.
fn Question.under(self, tables: Tables, block: Block) -> Question {
  // A size keeps a tolerance of its own, and one that's for reference is given none.
  claim if @quantity.spread is not :unstated or @quantity.is_reference {
    succeeds and result == self
  }

  // The only change is to put one of the block's entries on both sides of the size, and name it.
  claim if succeeds {
    result == self or any entry in block.entries {
      below = Amount { ..entry.deviation, is_negative: true }
      quantity = Quantity { ..@quantity, spread: :deviations(below, entry.deviation) }
      result == Question { ..self, quantity, general: entry.written }
    }
  }

  entry = block.entry_for(Glossary { tables, origin: @origin }, @quantity, @tool) else return self
  quantity = Quantity { ..@quantity, spread: Spread.plus_or_minus(entry.deviation) }
  Question { ..self, quantity, general: entry.written }
}

fn required(request: Message, name: Str) -> Str {
  request.get(name) else fail Refusal(:bad_request, "{name} is missing")
}

spec fn Question.drawing(self, tables: Tables) -> Drawing {
  Drawing { tables, origin: @origin, tool: @tool, is_temperature: @kind == :temperature }
}

// Whether the drawing itself allows a size.
spec fn Question.allows(self, tables: Tables, size: Rational, pi: Rational) -> Bool {
  @drawing(tables).limits(@quantity, pi) is some(limits) and limits.allows(size)
}

spec fn Question.allows_item(self, tables: Tables, item: StockItem) -> Bool {
  opaque
  every pi: Rational {
    if pi_bounds.holds(pi) {
      item.size.measure().in_units_of(@tool.scale.measure(), pi) is some(size)
        and @allows(tables, size, pi)
    }
  }
}

fn Question.answer(self, tables: Tables) -> Message {
  spec unrounded = convert.convert(tables, @quantity, @kind, @origin, @tool)
  spec limits = @error.shift_limits(unrounded.limits)
  spec step = @tool.step

  // A part that the tool shows to be within the reply's limits is within the drawing's.
  claim if succeeds {
    every size: Rational, pi: Rational {
      if reply_allows(result, @error.indicated(size, pi)) and pi_bounds.holds(pi) {
        @allows(tables, size, pi)
      }
    }
  }

  // A difference gets figures only on a tool that's true. So they hold whether it's read directly,
  // or taken between two readings, where an error would cancel.
  claim if succeeds and (@quantity.is_marked_difference or @kind == :difference) {
    every size: Rational, pi: Rational { @error.indicated(size, pi) == size }
  }

  // No reading that's within the drawing's limits is left out, unless pi leaves that in doubt.
  claim if succeeds {
    every size: Rational, pi: Rational {
      shown = @error.indicated(size, pi)
      if is_reading(shown, step)
          and if limits.have_pi() {
            limits.surely_allow(shown)
          } else {
            @allows(tables, size, pi)
          } {
        reply_allows(result, shown)
      }
    }
  }

  // Nor is one lost to a refusal, unless it's a difference on a tool that's out.
  claim if unrounded succeeds
      and (@list is none or tables.stock.any(item => @list == item.list))
      and (@error.is_zero() or not (@quantity.is_marked_difference or @kind == :difference)) {
    every size: Rational {
      if is_reading(size, step) and limits.surely_allow(size) { succeeds }
    }
  }

  // The tool can show each limit that's given.
  claim if succeeds {
    every name in ["low", "high"] {
      result.get(name) is none
        or (number_in(result, name) is some(limit) and is_reading(limit, step))
    }
  }

  // The value is the reading within those limits that's nearest to what the tool indicates for the
  // drawing's nominal size.
  claim if succeeds {
    number_in(result, "value") is some(value)
      and @drawing(tables).nominal(@quantity, rough_pi()) is some(nominal)
      and is_reading(value, step)
      and reply_allows(result, value)
      and every size: Rational {
        if is_reading(size, step) and reply_allows(result, size) {
          value.is_as_near(@error.indicated(nominal, rough_pi()), size)
        }
      }
  }

  // The exact size is given unless there's pi in it, and it's the drawing's.
  claim if succeeds {
    if unrounded.nominal.has_pi() {
      result.get("exact") is none
    } else {
      every pi: Rational {
        number_in(result, "exact") == @drawing(tables).nominal(@quantity, pi)
      }
    }
  }

  // If a stock size is said to fit, the one that's named is within the drawing's limits.
  claim if succeeds and result.get("stock-fits") == "yes" {
    any item in tables.stock { names_item(result, item) and @allows_item(tables, item) }
  }

  // It's the one that a search for the drawing's size and limits offers.
  claim if succeeds {
    if @search(unrounded).offer(tables) is some(offer) {
      shows_stock(result, tables.stock[offer.position], offer, unrounded.limits, step, @error)
    } else {
      has_no_stock(result)
    }
  }

  claim if succeeds and @quantity.is_radius { has_no_stock(result) }
  claim if succeeds { result.get("general") == @general }
  claim if succeeds { result.get("tool-error") == @error.written() }

  converted = convert.convert(tables, @quantity, @kind, @origin, @tool)
  @refuse_difference_on_untrue_tool()
  search = @search(converted)
  tolerance = @error.shift_limits(converted.limits).tolerance()
  readings = tolerance.on_tool(@error.shift_size(search.nominal), @tool.step)
    else fail Refusal(:too_coarse, "no reading of the tool is within the tolerance")

  offer = search.offer(tables)
  proof if offer is some(chosen) and chosen.fits {
    allowed_by_the_drawing(self, tables, search, tables.stock[chosen.position])
  }

  reply = ok.write(converted, readings, tables.stock, offer, @tool, @error, @general)
  prove every size: Rational { reply_allows(reply, size) == readings.limits.allows(size) }
  reply
}

// A fixed error cancels between two readings, but not on a tool that shows a difference directly.
// A request can't say which it has.
fn Question.refuse_difference_on_untrue_tool(self) {
  if (@quantity.is_marked_difference or @kind == :difference) and not @error.is_zero() {
    fail Refusal(
      :wrong_kind,
      "a tool's error cancels in a difference, so leave the error out if you're taking two readings",
    )
  }
}

// What an `ok` says of the part is the same whatever the tool's error is.
pub proof fn the_part_ignores_the_error(tables: Tables, question: Question, error: ToolError) {
  spec one = question.answer(tables)
  spec other = Question { ..question, error }.answer(tables)
  claim if one succeeds and other succeeds {
    number_in(one, "exact") == number_in(other, "exact")
      and every name in ["stock", "stock-size", "stock-fits"] { one.get(name) == other.get(name) }
  }

  // Both replies show what one search offers, since the search is never told the error.
  if one succeeds and other succeeds {
    converted =
      convert.convert(tables, question.quantity, question.kind, question.origin, question.tool)
    if question.search(converted).offer(tables) is some(offer) {
      prove shows_stock(
        one,
        tables.stock[offer.position],
        offer,
        converted.limits,
        question.tool.step,
        question.error,
      )
      prove shows_stock(
        other,
        tables.stock[offer.position],
        offer,
        converted.limits,
        question.tool.step,
        error,
      )
    } else {
      prove has_no_stock(one) and has_no_stock(other)
    }
  }
}

proof fn allowed_by_the_drawing(
  question: Question,
  tables: Tables,
  search: Search,
  item: StockItem,
) {
  require search.tool == question.tool, search.covers(item), search.allows(item)
  require every pi: Rational {
    question.drawing(tables).limits(question.quantity, pi) == search.limits.at(pi)
  }

  claim question.allows_item(tables, item)
}

fn Question.search(self, converted: Converted) -> Search {
  claim result.nominal.value() == converted.nominal.at(rough_pi())
  claim result.list == @list and result.tool == @tool and result.limits == converted.limits
  claim result.is_radius == @quantity.is_radius

  Search {
    list: @list,
    tool: @tool,
    nominal: converted.nominal.approximate(),
    limits: converted.limits,
    is_radius: @quantity.is_radius,
  }
}
