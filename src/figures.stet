// Reads the decimal figures that a user writes for money.

// Returns none if the text has more decimal places than D, even zeros, or an exponent. A
// spreadsheet drops digits when it writes an exponent, so such a figure may not be the one meant.
pub fn parse<D: Decimal>(text: Str) -> D? {
  places = text.cut('.').1 else ""
  if places.size > D.places or text.lower_ascii().has('e') { return none }
  D.read(text)
}
