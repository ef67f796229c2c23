// A drawing's title block, which gives its unit once for all of its sizes.
import ./glossary { Glossary }
import ./notation { Factor }
import ./refusal { Refusal }
import ./scale { Dimension }

// A request with no block has an empty unit.
pub data Block { unit: List<Factor> = [] }

pub fn Block.parse(glossary: Glossary, unit: Str?) -> Block {
  name = unit else return Block {}
  Block { unit: read_unit(glossary, name) } catch refusal {
    fail Refusal {
      reason: if refusal.reason == :ambiguous { :ambiguous } else { :bad_request },
      message: "in the title block, {refusal.message}",
      choices: refusal.choices,
    }
  }
}

fn mistake(message: Str) -> Refusal { Refusal(:bad_request, message) }

fn read_unit(glossary: Glossary, written: Str) -> List<Factor> {
  unit = notation.parse_unit(glossary.tables.tokens(written), glossary)
  if glossary.tables.scale(unit, glossary.origin).dimension != Dimension.of(:length) {
    fail mistake("block-unit has to be a unit of length")
  }

  unit
}
