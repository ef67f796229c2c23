fn gallons() -> List<Meaning> {
  [
    Meaning { unit: "US gal", places: ["US"] },
    Meaning { unit: "imp gal", places: ["UK", "CA"], from: 1826 },
    Meaning { unit: "wine gal", places: ["UK"], until: 1826 },
  ]
}

test "an origin settles a name only if it leaves one meaning" {
  expect choose(gallons(), Origin.parse("us")) == "US gal"
  expect choose(gallons(), Origin.parse("1827 UK")) == "imp gal"
  expect choose(gallons(), Origin.parse("UK 1825")) == "wine gal"
  expect choose(gallons(), Origin.parse(each("", "UK", "1940", "UK 1826", "DE 1940"))) is none
  expect choose(gallons(), tool_origin) is none
  expect choose([], Origin {}) is none
}

test "the choices are those that the origin leaves, if it leaves any" {
  expect candidates(gallons(), Origin.parse("UK")) == ["imp gal", "wine gal"]
  expect candidates(gallons(), Origin.parse("DE")) == ["US gal", "imp gal", "wine gal"]
}

test "a malformed origin is refused" {
  expect Origin.parse(each("UK US", "1940 1941", "UK 40", "UK1940", "UK 1940 US")) fails Refusal {
    reason: :bad_request,
    ..,
  }
}

test "a name in capitals has the meanings of all its spellings" {
  var names = Names()
  names.add("mPa", Meaning { unit: "millipascal" })
  names.add("M. Pa", Meaning { unit: "megapascal" })
  expect choose(names.meanings("MPa"), Origin {}) == "megapascal"
  expect candidates(names.meanings("MPA"), Origin {}) == ["millipascal", "megapascal"]
  expect names.meanings("mpa").is_empty()
}
