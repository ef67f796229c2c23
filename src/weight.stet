// A drawing often writes a mass for its weight, as in "lb/sq in". To weigh a unit is to multiply it
// by a power of standard gravity, and at most one power can give it another unit's dimension. So
// there's never a choice to make, and callers differ only in which powers they accept.
import ./scale { Base, Scale }
import ./tables { Tables }

// Gravity has one length in it, so no other power of it could give `scale` the dimension of `like`.
pub fn gravity_power(scale: Scale, like: Scale) -> Int {
  claim every gravity: Scale, power: Int {
    if gravity.dimension.powers == [1, 0, -2, 0, 0, 0]
        and scale.measure().times(gravity.measure(), power).dimension == like.measure().dimension {
      power == result
    }
  }

  length = Int(Base.length)
  like.dimension.powers[length] - scale.dimension.powers[length]
}

// Returns `scale` with the dimension of `like`, or none if the tables' gravity can't give it that.
pub fn weigh(tables: Tables, scale: Scale, like: Scale) -> Scale? {
  claim if result is some(weighed) and scale.dimension != like.dimension {
    tables.gravity() is some(gravity)
      and weighed.measure() == scale.measure().times(gravity.measure(), gravity_power(scale, like))
      and weighed.dimension == like.dimension
  }

  if scale.dimension == like.dimension { return scale }
  weighed = scale.times(try tables.gravity(), gravity_power(scale, like))
  if weighed.dimension == like.dimension { weighed } else { none }
}
