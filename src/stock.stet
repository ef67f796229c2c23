// Picks the stock size to offer.
import ./bounds { Bounds }
import ./ratio { Ratio, at_most }
import ./refusal { Refusal }
import ./tables { Tables }
import ./tolerance { Tolerance }
import ./tool { Tool }

// A stock size in the tool's units, and how far it is from the nominal size.
pub data Candidate { list: Str, label: Str, size: Bounds, distance: Ratio }

// Finds the sizes that the tool can measure, in one list or in all.
pub fn candidates(tables: Tables, list: Str?, tool: Tool, nominal: Ratio) -> List<Candidate> {
  if list is some(name) and not tables.stock.any(item => item.list == name) {
    fail Refusal {
      reason: :bad_request,
      message: "there's no stock list called {name}",
      choices: Set.of(tables.stock.map(item => item.list)).keys(),
    }
  }

  var found = List<Candidate>()
  for item in tables.stock {
    if list is some(name) and item.list != name { continue }
    size = (item.size.in_units_of(tool.scale) else continue).bounds()
    distance = size.middle().minus(nominal).abs()
    found.push(Candidate { list: item.list, label: item.label, size, distance })
  }

  found
}

// This goes by the drawing's own tolerance, and not by the tool's rounding of it.
pub fn Candidate.fits(self, tolerance: Tolerance) -> Bool {
  claim if result {
    every exact: Ratio {
      if @size.holds(exact) { tolerance.allows(exact) }
    }
  }

  tolerance.contains(@size.low) and tolerance.contains(@size.high)
}

// Returns the position of the nearest size that fits, or else of the nearest. Of two that are as
// near, it's the one that's listed first.
pub fn best(sizes: [Candidate], tolerance: Tolerance) -> Size? {
  claim (result is none) == sizes.is_empty()
  claim if result is some(chosen) {
    chosen < sizes.size
      and every i in 0..sizes.size { is_as_good(sizes[chosen], sizes[i], tolerance) }
  }

  if sizes.is_empty() { return none }
  var chosen: Size = 0
  for index in 1..sizes.size {
    invariant chosen < index
      and every i in 0..index { is_as_good(sizes[chosen], sizes[i], tolerance) }

    fits = sizes[index].fits(tolerance)
    is_better = if fits != sizes[chosen].fits(tolerance) {
      fits
    } else {
      not sizes[chosen].distance.is_at_most(sizes[index].distance)
    }

    if is_better { chosen = index }
  }

  chosen
}

spec fn is_as_good(a: Candidate, b: Candidate, tolerance: Tolerance) -> Bool {
  a_fits = tolerance.allows(a.size.low) and tolerance.allows(a.size.high)
  b_fits = tolerance.allows(b.size.low) and tolerance.allows(b.size.high)
  (a_fits or not b_fits) and (a_fits != b_fits or at_most(a.distance, b.distance))
}
