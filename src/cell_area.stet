// Turns amounts that are counted in cells into the user's own units, exactly.
import big

pub type Area = Decimal(9)
pub type CellArea = Area where it > 0, "must be more than 0"

// Returns amount * area, with as many decimal places as the area has, so that columns line up.
pub fn scaled(amount: i128, area: CellArea) -> Text {
  require amount >= 0

  var factor = area.units, places = 9
  while places > 0 and factor % 10 == 0 {
    factor /= 10
    places -= 1
  }

  digits = big.Integer.from_i128(amount).mul_int(factor).decimal().pad_start(places + 1, '0')
  point = digits.size - places
  if places == 0 { digits } else { "{digits[..point]}.{digits[point..]}" }
}

expect scaled(0, 1) == "0"
expect scaled(12, 100) == "1200"
expect scaled(4, 6.25) == "25.00"
expect scaled(3, 0.0025) == "0.0075"
expect scaled(1, 0.000000001) == "0.000000001"
expect scaled(i128.max_value(), 2.5) == "425352958651173079329218259289710264317.5"

test "a scaled amount reads back as the exact product" (amount: u16, digits: u16, shift: u8) {
  area = CellArea.units((Int(digits) + 1) * 10.pow(Int(shift) % 10))
  (whole, fraction) = scaled(amount, area).cut('.')
  expect "{whole}{(fraction else "").pad_end(9, '0')}".to_int() == Int(amount) * area.units
}
