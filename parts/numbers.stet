// Judges a JSON number by its spelling, so that nothing is rounded and no exponent is too long.
part of schemaviews

// As in JSON Schema, 1.0 and 1e3 are whole numbers.
fn is_whole(amount: json.Number) -> Bool {
  spelling = spelling_of(amount)
  places = spelling.decimal_places() else return true

  // The exponent has to move the point past those places. If it's too long for an Int, its sign
  // decides.
  shift = spelling.exponent.to_int() else return not spelling.exponent.starts_with("-")
  shift >= places
}

fn equals_int(spelled: json.Number, amount: Int) -> Bool {
  if spelled.compare(json.Number.from_int(amount)) is some(order) { return order == 0 }

  // With an exponent that's too long to compare, the only Int that it can be is zero.
  amount == 0 and spelling_of(spelled).is_zero()
}

// The parts of a number such as -12.50e3, without its sign.
data Spelling { integral: Str, fraction: Str, exponent: Str }

fn spelling_of(amount: json.Number) -> Spelling {
  (mantissa, exponent) = amount.source.cut(if amount.source.has('E') { 'E' } else { 'e' })
  (integral, fraction) = mantissa.trim_prefix("-").cut('.')
  Spelling { integral, fraction: fraction else "", exponent: exponent else "0" }
}

// How far past the point the last digit that isn't 0 stands, as in 1 for 12.50 and -2 for 1200.
// It's none if there's no such digit.
fn Spelling.decimal_places(self) -> Int? {
  if last_nonzero(@fraction) is some(at) { return at + 1 }
  (try last_nonzero(@integral)) + 1 - @integral.size
}

fn Spelling.is_zero(self) -> Bool { @decimal_places() is none }

fn last_nonzero(digits: Str) -> Size? { digits.bytes.find_last_where(digit => digit != '0') }
