// The pieces that tests put together to write quantities.
import ./bench { Reply }

// On such a drawing, no unit below is in doubt.
pub const british = "origin: UK 1940\nkind: difference"

// Picks one of the options, which have | between them.
pub fn pick(options: Str, draw: u8) -> Text {
  all = options.split('|').list()
  all[draw % all.size]
}

pub const dashes = "-| - |–| − "
pub const feet = "ft|'|′|foot|feet|Ft|FT.|FEET|f.t."
pub const inches = `in|"|''|ins|inch|inches|In|Inch|IN.|INCHES`
pub const pounds = "lb|lbs|pound|pounds|Lb|Lbs.|LB|POUNDS"
pub const ounces = "oz|ozs|ounce|ounces|OZ."
pub const degrees = "°|º|deg|degs|degree|degrees|DEG."
pub const minutes = "'|’|min|mins|minutes|MIN.|arcmin"
pub const seconds = `"|”|sec|secs|seconds|SEC|arcsec`

pub type GaugeNumber = Int where 1 <= it <= 18
pub type Thousandths = Int where 0 <= it <= 999

pub fn decimal(thousandths: Int) -> Text {
  "{thousandths / 1000}.{(thousandths % 1000).zero_pad(3)}"
}

// Whether a reply on a tool of 0.001 in has just these limits, which are in thousandths.
pub fn has_limits(answer: Reply, a: Int, b: Int) -> Bool {
  answer.text.contains("\nlow: {decimal(min(a, b))}\nhigh: {decimal(max(a, b))}\n")
}

// The rule for sums, for the units that a dash joins. `number` of `unit` can have `next` of a
// smaller unit after it if it's whole, and `next` is less than one `unit`. No test draws 60 or
// more.
pub fn can_be_followed(number: F64, unit: Str, next: F64) -> Bool {
  parts_in_unit = if unit == feet { 12.0 } else if unit == pounds { 16.0 } else { 60.0 }
  number == number.floor() and next < parts_in_unit
}
