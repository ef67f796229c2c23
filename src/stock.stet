// Picks the stock size to offer.
import ./bounds { pi_bounds }
import ./limits { Limits }
import ./ratio { Ratio }
import ./rational { Rational, zero }
import ./real { rough_pi }
import ./refusal { Refusal }
import ./tables { StockItem, Tables }
import ./tool { Tool }

// What's wanted, in the tool's units. With no `list`, all of them are searched. No stock is
// sized by its radius.
pub data Search {
  list: Str?,
  tool: read Tool,
  nominal: Ratio,
  limits: read Limits,
  is_radius: Bool,
}

// An item of the tables' stock, its size in the tool's units, and how far that is from the nominal
// size. `fits` goes by the drawing's own limits, and not by the tool's rounding of them.
pub data Candidate { position: Size, size: Ratio, distance: Ratio, fits: Bool }

pub spec fn Search.covers(self, item: StockItem) -> Bool {
  not @is_radius
    and (@list is none or @list == item.list)
    and item.size.dimension == @tool.scale.dimension
}

pub spec fn Search.size_of(self, item: StockItem, pi: Rational) -> Rational {
  item.size.measure().in_units_of(@tool.scale.measure(), pi) else zero()
}

pub spec fn Search.distance_to(self, item: StockItem) -> Rational {
  @size_of(item, rough_pi()).distance_to(@nominal.value())
}

pub spec fn Search.allows(self, item: StockItem) -> Bool {
  opaque
  every pi: Rational {
    if pi_bounds.holds(pi) { @limits.at(pi).allows(@size_of(item, pi)) }
  }
}

// Whether the item is within the limits, and there's no pi to leave that in doubt.
pub spec fn Search.plainly_allows(self, item: StockItem) -> Bool {
  not @limits.have_pi()
    and item.size.pi_power == @tool.scale.pi_power
    and @limits.at(rough_pi()).allows(@size_of(item, rough_pi()))
}

pub spec fn Search.has_judged(self, stock: [StockItem], candidate: Candidate) -> Bool {
  item = stock.get(candidate.position) else return false
  @covers(item)
    and candidate.size.value() == @size_of(item, rough_pi())
    and candidate.distance.value() == @distance_to(item)
    and if candidate.fits { @allows(item) } else { not @plainly_allows(item) }
}

// Returns the nearest size that fits, or else the nearest, or none if the search covers none.
pub fn Search.offer(self, tables: Tables) -> Candidate? {
  claim fails == (@list is some(name) and not tables.stock.any(item => item.list == name))
  claim if succeeds and result is none {
    every item in tables.stock { not @covers(item) }
  }

  claim if succeeds and result is some(offer) {
    @has_judged(tables.stock, offer) and every item in tables.stock {
      if @covers(item) and (@plainly_allows(item) or not offer.fits) {
        offer.distance.value().is_at_most(@distance_to(item))
          and (offer.fits or not @plainly_allows(item))
      }
    }
  }

  if @list is some(name) and not tables.stock.any(item => item.list == name) {
    fail Refusal {
      reason: :bad_request,
      message: "there's no stock list called {name}",
      choices: Set.of(tables.stock.map(item => item.list)).keys(),
    }
  }

  sizes = @candidates(tables.stock)
  sizes[try best(sizes)]
}

fn Search.candidates(self, stock: [StockItem]) -> List<Candidate> {
  claim every candidate in result { @has_judged(stock, candidate) }
  claim every position in 0..stock.size {
    if @covers(stock[position]) {
      any candidate in result { candidate.position == position }
    }
  }

  var found = List<Candidate>()
  for position in 0..stock.size {
    if @judge(stock, position) is some(candidate) { found.push(candidate) }
  }

  found
}

fn Search.judge(self, stock: [StockItem], position: Size) -> Candidate? {
  require position < stock.size
  claim (result is not none) == @covers(stock[position])
  claim if result is some(candidate) {
    candidate.position == position and @has_judged(stock, candidate)
  }

  item = stock[position]
  if @is_radius or (@list is some(name) and item.list != name) { return none }
  exact = try item.size.in_units_of(@tool.scale)
  size = exact.approximate()
  Candidate {
    position,
    size,
    distance: size.minus(@nominal).abs(),
    fits: @limits.surely_contain(exact),
  }
}

// Returns the position of the nearest size that fits, or else of the nearest. Of two that are as
// near, it's the one that's listed first.
fn best(sizes: [Candidate]) -> Size? {
  claim (result is none) == sizes.is_empty()
  claim if result is some(chosen) {
    chosen < sizes.size and every i in 0..sizes.size { is_as_good(sizes[chosen], sizes[i]) }
  }

  if sizes.is_empty() { return none }
  var chosen: Size = 0
  for index in 1..sizes.size {
    // The chosen size is the best so far.
    invariant chosen < index and every i in 0..index { is_as_good(sizes[chosen], sizes[i]) }

    fits = sizes[index].fits
    is_better = if fits != sizes[chosen].fits {
      fits
    } else {
      not sizes[chosen].distance.is_at_most(sizes[index].distance)
    }

    if is_better { chosen = index }
  }

  chosen
}

spec fn is_as_good(a: Candidate, b: Candidate) -> Bool {
  (a.fits or not b.fits) and (a.fits != b.fits or a.distance.value().is_at_most(b.distance.value()))
}
