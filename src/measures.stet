// What is measured on a lens, and the numbers that come in from outside. Their bounds are far
// beyond any real lens, and are there so that no arithmetic on them can overflow.
import ./ranges { Amount }

// When several measures explain an outcome equally well, the first of these is named.
pub type Measure =
  | power      // the mean of the two directions (the spherical equivalent), in diopters
  | cylinder   // the difference between the two directions, in diopters
  | marker     // how far the axis marks are off the lens's flat meridian, in degrees
  | sharpness  // contrast transfer (MTF), from 0 to 1
  | flaws      // the number of surface flaws

pub type Number = Decimal(3)
pub type Diopters = Number where -1000 <= it <= 1000
pub type Degrees = Number where -360 <= it <= 360
pub type Sharpness = Number where 0 <= it <= 1
pub type FlawCount = Int where 0 <= it <= 1_000_000_000

// A tolerance, an uncertainty or another distance between two values.
pub type Margin = Number where 0 <= it <= 1000

pub fn amount(number: Number) -> Amount { Amount.units(number.units * 10) }

expect amount(-20.125) == -20.125

pub fn mean_power(first: Diopters, second: Diopters) -> Amount {
  claim result * 2 == amount(first) + amount(second)

  (amount(first) + amount(second)).div(2, :half_even)
}
