// The tables that come with the server, and others in their place, for other tests.
import ./tables { Sources, Tables }

const units: [u8] = embed "../tables/units.csv"
const names: [u8] = embed "../tables/names.csv"
const gauges: [u8] = embed "../tables/gauges.csv"
const stock: [u8] = embed "../tables/stock.csv"

pub fn sources() -> Sources {
  Sources {
    units: units.utf8_lossy(),
    names: names.utf8_lossy(),
    gauges: gauges.utf8_lossy(),
    stock: stock.utf8_lossy(),
  }
}

// Tables that have these rows of units.csv, and nothing else.
pub fn only_units(rows: Str) -> Sources {
  Sources {
    units: "unit,definition,zero,also,description\n{rows}",
    names: "names,unit,places,from,until",
    gauges: "gauge,number,size",
    stock: "list,size",
  }
}

pub fn load(from: Sources = sources()) -> Tables {
  tables.load(from) catch e { panic("{e.file}: {e.problem}") }
}
