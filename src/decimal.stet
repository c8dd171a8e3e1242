// Exact decimal numbers of any size, for branch lengths. A float would round them, and one file can
// hold both 1e-300 and 17 significant digits, which no fixed number of places has room for.

import big
import system

// The number `units` / 10^`places`.
pub data Exact { units: big.Integer, places: Size }

// Lengths are written out in full, so without a limit, "1e999999999" would take a gigabyte. The
// exponent of any double is well inside this one, which two error messages quote.
pub const max_exponent = 999

// The parts of a number as it's written, such as "-1.50e-3". A part that's left out is empty.
data Numeral { is_negative: Bool, whole: Str, fraction: Str, exponent: Str }

const digits = ascii_set("0123456789")
const exponent_marks = ascii_set("eE")

fn is_digits(text: Str) -> Bool { text.bytes.skip(0, digits) == text.size }

fn without_sign(text: Str) -> Str { text.strip_prefix("-") else text.trim_prefix("+") }

fn split_numeral(text: Str) -> Numeral? {
  (mantissa, exponent) = without_sign(text).cut_in(exponent_marks)
  (whole, after_point) = mantissa.cut('.')
  fraction = after_point else ""
  if whole.is_empty() and fraction.is_empty() { return none }
  if not is_digits(whole) or not is_digits(fraction) { return none }
  if exponent is some(power) and not is_whole_number(without_sign(power)) { return none }

  Numeral { is_negative: text.starts_with("-"), whole, fraction, exponent: exponent else "" }
}

// Returns none if the exponent is beyond the limit.
fn Numeral.power(self) -> Int? {
  if @exponent.is_empty() { return 0 }
  power = try @exponent.to_int()
  if -max_exponent <= power <= max_exponent { power } else { none }
}

// Returns whether the text is one or more digits, and nothing else.
pub fn is_whole_number(text: Str) -> Bool { not text.is_empty() and is_digits(text) }

// Returns whether the text is a decimal number, however large its exponent is.
pub fn is_number(text: Str) -> Bool { split_numeral(text) is not none }

// Returns whether `parse` accepts the text, without working out its value.
pub fn can_parse(text: Str) -> Bool {
  split_numeral(text) is some(numeral) and numeral.power() is not none
}

pub fn parse(text: Str) -> Exact? {
  numeral = try split_numeral(text)
  places = numeral.fraction.size - try numeral.power()
  all_digits = "{numeral.whole}{numeral.fraction}{"0".repeat(max(-places, 0))}"
  magnitude = big.Nat.parse_decimal(all_digits, system.no_limit) else panic("those are digits")
  units = big.Integer.from_sign_and_magnitude(numeral.is_negative, magnitude)
  Exact { units, places: max(places, 0) }
}

// Returns the number's one standard spelling, which has no exponent and no needless zeros.
pub fn Exact.plain_text(self) -> Text {
  padded = @units.magnitude.decimal().pad_start(@places + 1, '0')
  point = padded.size - @places
  fraction = padded[point..].trim_end_chars("0")
  sign = if @units.negative { "-" } else { "" }
  if fraction.is_empty() { "{sign}{padded[..point]}" } else { "{sign}{padded[..point]}.{fraction}" }
}

pub fn Exact.is_zero(self) -> Bool { @units.is_zero() }
pub fn Exact.is_negative(self) -> Bool { @units.negative }

// The number times 10^`places`, which is a whole number if that's at least its own places. Claims
// compare numbers by this.
pub spec fn Exact.scaled(self, places: Int) -> Int {
  @units.value() * big.power(10, places - @places)
}

// Returns whether `total` is exactly `a` + `b`.
pub spec fn is_sum(total: Exact, a: Exact, b: Exact) -> Bool {
  total.places >= a.places
    and total.places >= b.places
    and total.units.value() == a.scaled(total.places) + b.scaled(total.places)
}

// More places only add zeros, so a sum or a half is exact however many there are.
proof fn more_places(number: Exact, places: Int, more: Int) {
  require number.places <= places <= more
  claim number.scaled(more) == number.scaled(places) * big.power(10, more - places)

  big.exponents_add(10, places - number.places, more - places)
}

pub proof fn sum_scales(total: Exact, a: Exact, b: Exact) {
  require is_sum(total, a, b)

  about is_sum(total, a, b)
  claim every places: Size {
    if places >= total.places { total.scaled(places) == a.scaled(places) + b.scaled(places) }
  } by {
    more_places(a, total.places, places)
    more_places(b, total.places, places)
  }
}

pub fn Exact.plus(self, other: Exact) -> Exact {
  claim is_sum(result, self, other) and result.places == max(@places, other.places)

  places = max(@places, other.places)
  Exact { units: @units_at(places).add(other.units_at(places)), places }
}

// Returns whether `rest` is exactly `whole` - `part`.
pub spec fn is_difference(rest: Exact, whole: Exact, part: Exact) -> Bool {
  rest.places >= whole.places
    and rest.places >= part.places
    and rest.units.value() == whole.scaled(rest.places) - part.scaled(rest.places)
}

pub proof fn difference_scales(rest: Exact, whole: Exact, part: Exact) {
  require is_difference(rest, whole, part)

  about is_difference(rest, whole, part)
  claim every places: Size {
    if places >= rest.places {
      rest.scaled(places) == whole.scaled(places) - part.scaled(places)
    }
  } by {
    more_places(whole, rest.places, places)
    more_places(part, rest.places, places)
  }
}

pub fn Exact.minus(self, other: Exact) -> Exact {
  claim is_difference(result, self, other)

  places = max(@places, other.places)
  Exact { units: @units_at(places).sub(other.units_at(places)), places }
}

// Returns whether `part` is exactly half of `whole`.
pub spec fn is_half(part: Exact, whole: Exact) -> Bool {
  part.places >= whole.places and 2 * part.units.value() == whole.scaled(part.places)
}

pub proof fn half_scales(part: Exact, whole: Exact) {
  require is_half(part, whole)

  about is_half(part, whole)
  claim every places: Size {
    if places >= part.places { 2 * part.scaled(places) == whole.scaled(places) }
  } by {
    more_places(whole, part.places, places)
  }
}

// Half of a decimal is always a decimal, with one more place.
pub fn Exact.half(self) -> Exact {
  claim is_half(result, self)

  Exact { units: @units.mul_int(5), places: @places + 1 }
}

fn Exact.units_at(self, places: Size) -> big.Integer {
  require places >= @places

  @units.mul(big.Integer.from_int(10).pow(places - @places))
}
