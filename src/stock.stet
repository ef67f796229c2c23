// Picks the stock size to offer.
import ./limits { Limits }
import ./ratio { Ratio }
import ./refusal { Refusal }
import ./tables { Tables }
import ./tool { Tool }

// A stock size in the tool's units, and how far it is from the nominal size.
// `fits` goes by the drawing's own limits, and not by the tool's rounding of them.
pub data Candidate { list: Str, label: Str, size: Ratio, distance: Ratio, fits: Bool }

// Finds the sizes that the tool can measure, in one list or in all.
pub fn candidates(
  tables: Tables,
  list: Str?,
  tool: Tool,
  nominal: Ratio,
  limits: Limits,
) -> List<Candidate> {
  if list is some(name) and not tables.stock.any(item => item.list == name) {
    fail Refusal {
      reason: :bad_request,
      message: "there's no stock list called {name}",
      choices: Set.of(tables.stock.map(item => item.list)).keys(),
    }
  }

  var found = List<Candidate>()
  for item in tables.stock {
    if list is some(name) and item.list != name { continue }
    exact = item.size.in_units_of(tool.scale) else continue
    size = exact.approximate()
    distance = size.minus(nominal).abs()
    found.push(Candidate {
      list: item.list,
      label: item.label,
      size,
      distance,
      fits: limits.surely_contain(exact),
    })
  }

  found
}

// Returns the position of the nearest size that fits, or else of the nearest. Of two that are as
// near, it's the one that's listed first.
pub fn best(sizes: [Candidate]) -> Size? {
  claim (result is none) == sizes.is_empty()
  claim if result is some(chosen) {
    chosen < sizes.size and every i in 0..sizes.size { is_as_good(sizes[chosen], sizes[i]) }
  }

  if sizes.is_empty() { return none }
  var chosen: Size = 0
  for index in 1..sizes.size {
    invariant chosen < index and every i in 0..index { is_as_good(sizes[chosen], sizes[i]) }

    fits = sizes[index].fits
    is_better = if fits != sizes[chosen].fits {
      fits
    } else {
      not sizes[chosen].distance.is_at_most(sizes[index].distance)
    }

    if is_better { chosen = index }
  }

  chosen
}

spec fn is_as_good(a: Candidate, b: Candidate) -> Bool {
  (a.fits or not b.fits) and (a.fits != b.fits or a.distance.value().is_at_most(b.distance.value()))
}
