// The tables that come with the server, for other tests.
import ./tables { Sources, Tables }

const units: [u8] = embed "../tables/units.csv"
const names: [u8] = embed "../tables/names.csv"
const gauges: [u8] = embed "../tables/gauges.csv"
const stock: [u8] = embed "../tables/stock.csv"

pub fn sources() -> Sources {
  Sources {
    units: units.utf8_lossy(),
    names: names.utf8_lossy(),
    gauges: gauges.utf8_lossy(),
    stock: stock.utf8_lossy(),
  }
}

pub fn load() -> Tables {
  tables.load(sources()) catch e { panic("{e.file}: {e.problem}") }
}
