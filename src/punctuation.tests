// Draws quantities with dashes and slashes, and checks whole replies against those for the same
// quantity written without them.
import ./protocol
import ./supplied
import ./tables { Tables }

fn reply(tables: Tables, quantity: Str, tool: Str, origin: Str = "UK 1940") -> Text {
  request = "convert\nquantity: {quantity}\ntool: {tool}\norigin: {origin}\nkind: difference"
  protocol.reply_to(tables, request) else panic("there's no reply")
}

// Picks one of the options, which have | between them.
fn pick(options: Str, draw: u8) -> Text {
  all = options.split('|').list()
  all[draw % all.size]
}

const dashes = "-| - |–| − "
const feet = "ft|'|′|foot|feet|Ft|FT.|FEET|f.t."
const inches = `in|"|''|ins|inch|inches|In|Inch|IN.|INCHES`
const pounds = "lb|lbs|pound|pounds|Lb|Lbs.|LB|POUNDS"
const ounces = "oz|ozs|ounce|ounces|OZ."
const degrees = "°|º|deg|degs|degree|degrees|DEG."
const minutes = "'|’|min|mins|minutes|MIN.|arcmin"
const seconds = `"|”|sec|secs|seconds|SEC|arcsec`

// The spellings of each part of a sum, and a tool that measures it.
const sums: List<(List<Text>, Text)> = [
  ([feet, "{inches}|Zoll"], "0.01 mm"),
  ([pounds, ounces], "0.01 g"),
  ([pounds, ounces], "0.001 N"),
  ([degrees, minutes], "0.1 arcsec"),
  ([degrees, seconds], "0.1 arcsec"),
  ([degrees, minutes, seconds], "0.1 arcsec"),
  (["arcmin", "arcsec"], "0.1 arcsec"),
]

data DrawnPart { number: u8, spelling: u8, dash: u8 }

test "a dash in a sum changes nothing in the reply" (parts: [DrawnPart; 3]) {
  tables = supplied.load()
  for (units, tool) in sums {
    var plain = "", dashed = ""
    for index, spellings in units {
      part = parts[index]
      term = pick("1 |2 |11|30|45 |2.5|1/2 |3 1/2 |3-1/2|3½ ", part.number)
        + pick(spellings, part.spelling)
      if index > 0 {
        plain += " "
        dashed += pick("{dashes}| ", part.dash)
      }

      plain += term
      dashed += term
    }

    for place in ["@", "-@", "@ max", "@ min", "@ ± 5%", "@ ± @", "-@ to @", "@ to -@"] {
      expected = reply(tables, place.replace("@", plain), tool, "DE 1940")
      expect expected.starts_with("ok\n")
      expect reply(tables, place.replace("@", dashed), tool, "DE 1940") == expected
    }
  }
}
