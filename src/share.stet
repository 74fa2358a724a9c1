// Shares of the fleet, in parts per million, so that the rules need no floats.

pub const whole = 1_000_000
pub const one_percent = 10_000

pub type Share = Int where 0 <= it <= whole

// The unit of its last place is one part per million.
type Percentage = Decimal(4)

// Reads a percentage, as in 20 or 0.5%.
pub fn parse(text: Str) -> Share? { Share.of((try Percentage.read(text.trim_suffix("%"))).units) }

pub fn of(part: Int, total: Int, rounding: Round = :floor) -> Share {
  require 0 <= part <= total, total >= 1

  // Rounded up, it's within a limit exactly if the part is.
  claim if rounding is :ceiling {
    every limit: Share { (result <= limit) == (part * whole <= limit * total) }
  }

  whole.mul_div(part, total, rounding) else panic("a part is within the whole")
}

// Prints all the places that it has, as in 20% or 0.125%.
pub fn exact(share: Share) -> Text { "{Percentage.units(share).text().without_trailing_zeros()}%" }

pub fn rounded(share: Share, places: Int, rounding: Round = :half_up) -> Text {
  require 1 <= places <= 4

  percentage = Percentage.units(share).round(places, rounding) else panic("it's at most 100")
  digits = percentage.text()
  "{digits[..digits.size - (4 - places)]}%"
}

expect parse("20") == 200_000
expect parse("0.5%") == 5_000
expect parse("99.9999") == 999_999
expect parse(each("", "%", "-1", "100.01", "0.00001", "half")) is none
expect exact(whole) == "100%" and exact(1_250) == "0.125%" and exact(0) == "0%"
expect rounded(123_500, 1) == "12.4%" and rounded(1, 2, :ceiling) == "0.01%"
