// What a written name means, which can depend on where and when it was written.
import ./refusal { Refusal }

pub type Year = Int where 1000 <= it <= 9999

// The tables and an origin spell a place alike, or a meaning would be ruled out by mistake.
pub type Place = Text where not it.is_empty() and it.bytes.all(byte => byte is 'A'..='Z')

// What isn't known of a drawing rules out no meaning.
pub data Origin { place: Place? = none, year: Year? = none }

// A tool was made long after the drawing, and not necessarily in the same country.
pub const tool_origin: Origin = Origin { year: 9999 }

// Reads "UK 1940", "UK" or "1940".
pub fn Origin.parse(text: Str) -> Origin {
  bad_origin = Refusal(:bad_request, "an origin is a place, a year or both, as in UK 1940")
  var origin = Origin {}
  for word in text.words() {
    if origin.place is none and Place.of(word.upper_ascii()) is some(place) {
      origin.place = place
    } else if origin.year is none {
      origin.year = Year.of(word.to_int() else fail bad_origin) else fail bad_origin
    } else {
      fail bad_origin
    }
  }

  origin
}

// A unit that a name stood for in some places and years. With no places, it did so everywhere.
pub data Meaning { unit: Text, places: List<Place> = [], from: Year? = none, until: Year? = none }

spec fn is_ruled_out(meaning: Meaning, origin: Origin) -> Bool {
  (origin.place is some(place) and meaning.places.size > 0 and not meaning.places.has(place))
    or (origin.year is some(year) and meaning.from is some(from) and year < from)
    or (origin.year is some(year) and meaning.until is some(until) and until < year)
}

fn Meaning.could_apply(self, origin: Origin) -> Bool {
  claim result == not is_ruled_out(self, origin)

  if origin.place is some(place) and not @places.is_empty() and not @places.has(place) {
    return false
  }

  year = origin.year else return true
  (@from else year) <= year <= (@until else year)
}

// Returns the unit that a name with these meanings stands for, or none if that's in doubt.
pub fn choose(meanings: [Meaning], origin: Origin) -> Text? {
  // A unit is chosen exactly when the origin leaves it, and rules out every other.
  claim if result is some(unit) {
    (any meaning in meanings { not is_ruled_out(meaning, origin) })
      and every meaning in meanings { meaning.unit == unit or is_ruled_out(meaning, origin) }
  }

  claim if result is none {
    every meaning in meanings {
      is_ruled_out(meaning, origin) or any other in meanings {
        other.unit != meaning.unit and not is_ruled_out(other, origin)
      }
    }
  }

  first = try meanings.first_where(meaning => meaning.could_apply(origin))
  if meanings.any(other => other.could_apply(origin) and other.unit != first.unit) { return none }
  first.unit
}

// The units to ask about when `choose` can't: those that the origin leaves, or else all of them.
pub fn candidates(meanings: [Meaning], origin: Origin) -> List<Text> {
  possible = meanings.filter(meaning => meaning.could_apply(origin))
  asked = if possible.is_empty() { meanings } else { possible[..] }
  Set.of(asked.map(meaning => meaning.unit)).keys()
}

// Whether these meanings have `wanted`, with its years and its places. The places can be in any
// order, and in several rows.
fn include(meanings: [Meaning], wanted: Meaning) -> Bool {
  // Wherever that meaning could apply, no other is chosen.
  claim every origin: Origin {
    if result and not is_ruled_out(wanted, origin) and choose(meanings, origin) is some(unit) {
      unit == wanted.unit
    }
  }

  if wanted.places.is_empty() { return meanings.has(wanted) }
  wanted.places.all(place => meanings.any(meaning => {
    meaning.unit == wanted.unit
      and meaning.from == wanted.from
      and meaning.until == wanted.until
      and meaning.places.has(place)
  }))
}

// Names are looked up without their spaces and points, so "imp. gal" is "impgal".
pub fn key_of(name: Str) -> Text { name.replace(" ", "").replace(".", "") }

pub type Names {
  as_spelled: Map<Text, List<Meaning>> = Map(),
  in_capitals: Map<Text, List<Meaning>> = Map(),
  phrases: Set<Text> = Set(),        // the keys, in capitals, of names that have several words
  written: Map<Text, Text> = Map(),  // how the tables first write each key
}

pub fn Names.new() -> Names { Names {} }

pub fn Names.add(edit self, name: Str, meaning: Meaning) {
  key = key_of(name)
  @as_spelled.get_or_insert(key, []).push(meaning)
  @in_capitals.get_or_insert(key.upper_ascii(), []).push(meaning)
  if key != name { @phrases.add(key.upper_ascii()) }
  if not @written.has(key) { @written[key] = name }
}

// Whether these words make one name, as "imp gal" and the initials "p s i" do. "lb s" is a product,
// and not "lbs".
pub fn Names.is_one_name(self, words: [Text]) -> Bool {
  key = words.join("")
  not @meanings(key).is_empty()
    and (@phrases.has(key.upper_ascii()) or words.all(word => word.char_count() == 1))
}

pub fn Names.has_spelling(self, name: Str) -> Bool { @as_spelled.has(key_of(name)) }

// A spelling that's the capitals of `name` is found in its place. Returns that spelling if it lacks
// this meaning of the name.
pub fn Names.capitals_without(self, name: Str, meaning: Meaning) -> Text? {
  key = key_of(name).upper_ascii()
  if include(try @as_spelled.get(key), meaning) { none } else { @written.get(key) }
}

// Drawings are often lettered in capitals, so "MPA" is found. "mPa" isn't, as it's another unit.
pub fn Names.meanings(self, key: Str) -> [Meaning] {
  if @as_spelled.get(key) is some(meanings) { return meanings }
  if @in_capitals.get(key) is some(meanings) { return meanings }
  []
}
