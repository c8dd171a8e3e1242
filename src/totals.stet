// Exact running totals of lengths, for walking along a path. Adding to an Exact copies all of its
// digits, so one very long length would slow every later step. A Total is changed in place, and
// only where the other number has digits, or a carry reaches.

import ./decimal { Exact }

const group_digits = 18
const group_base = 1_000_000_000_000_000_000

// A number that isn't negative. Each list has groups of digits, from the decimal point outward, and
// doesn't end with 0. So equal numbers have equal lists.
pub type Total { whole: List<Int> = [], fraction: List<Int> = [] }

pub fn Total.zero() -> Total { Total {} }

pub fn Total.of(number: Exact) -> Total {
  require not number.is_negative()

  text = number.plain_text()
  (whole, after_point) = text.cut('.')
  fraction = after_point else ""

  var total = Total {}
  for skipped in 0..whole.size by group_digits {
    end = whole.size - skipped
    total.whole.push(value_of(whole[max(end - group_digits, 0)..end]))
  }

  for digits in fraction.bytes.chunks(group_digits) {
    total.fraction.push(value_of(digits) * 10.pow(group_digits - digits.size))
  }

  total.trim()
  total
}

fn value_of(digits: [u8]) -> Int { digits.to_int() else panic("those are digits") }

pub fn Total.exact(self) -> Exact {
  var text = "0"
  for group in reverse @whole { text.add(group.zero_pad(group_digits)) }
  text.push('.')
  for group in @fraction { text.add(group.zero_pad(group_digits)) }
  decimal.parse(text) else panic("that's a decimal")
}

pub fn Total.is_zero(self) -> Bool { @whole.is_empty() and @fraction.is_empty() }

pub fn Total.is_less_than(self, other: Total) -> Bool {
  if @whole.size != other.whole.size { return @whole.size < other.whole.size }
  for at, group in reverse @whole {
    if group != other.whole[at] { return group < other.whole[at] }
  }

  @fraction < other.fraction
}

pub fn Total.add(edit self, other: Total) { @add_times(1, other) }

pub fn Total.subtract(edit self, other: Total) {
  require not @is_less_than(other)

  @add_times(-1, other)
}

fn Total.add_times(edit self, sign: Int, other: Total) {
  @whole.grow_to(other.whole.size, 0)
  @fraction.grow_to(other.fraction.size, 0)

  var carry = 0
  for at, group in reverse other.fraction {
    carry = add_to_group(edit @fraction[at], sign * group + carry)
  }

  for at, group in other.whole { carry = add_to_group(edit @whole[at], sign * group + carry) }
  for at in other.whole.size..@whole.size {
    if carry == 0 { break }
    carry = add_to_group(edit @whole[at], carry)
  }

  if carry != 0 { @whole.push(carry) }
  @trim()
}

// Returns what's carried to the next group, which is negative if it's borrowed.
fn add_to_group(edit group: Int, amount: Int) -> Int {
  sum = group + amount
  group = sum.floor_mod(group_base)
  sum.floor_div(group_base)
}

fn Total.trim(edit self) {
  while @whole.last() == 0 { _ = @whole.pop() }
  while @fraction.last() == 0 { _ = @fraction.pop() }
}
