// Reads the values that are numbers, and sums them up exactly.

pub type Number = Decimal(6)

// Rounds to six places, with halves away from zero. Returns none for a word.
pub fn parse(value: Str) -> Number? {
  (whole, after_point) = value.trim_prefix("-").cut('.')
  fraction = after_point else "0"
  if whole.size > 12 or fraction.is_empty() or not fraction.bytes.all(c => c.is_digit()) {
    return none
  }

  // No digit after the seventh can change the rounding.
  places = fraction.first_bytes(7)
  ten_millionths = (try places.parse_digits(10)) * Int(10).pow(7 - places.size)
  millionths = (try whole.parse_digits(10)) * 1_000_000 + (ten_millionths + 5) / 10
  Number.units(if value.starts_with("-") { -millionths } else { millionths })
}

pub fn text(number: Number) -> Text { number.text().without_trailing_zeros() }

// One or more numbers.
pub type Summary {
  pub readonly count: Int,
  pub readonly least: Number,
  pub readonly greatest: Number,
  total: i128,  // in millionths
}
  claim @count >= 1 and @least.units * @count <= @total <= @greatest.units * @count

pub fn Summary.new(first: Number) -> Summary {
  Summary { count: 1, least: first, greatest: first, total: first.units }
}

pub fn Summary.add(edit self, number: Number) {
  @count += 1
  @least = min(@least, number)
  @greatest = max(@greatest, number)
  @total += number.units
}

pub fn Summary.mean(self) -> Number {
  claim @least <= result <= @greatest

  Number.units(Int(@total.div_round(@count, :half_up) else panic("there's at least one number")))
}
