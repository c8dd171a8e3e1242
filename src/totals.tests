import random { Rng }

fn number(text: Str) -> Exact { decimal.parse(text) else panic("not a number") }

// Runs of 0 and 9 make carries that cross several groups, and groups that have to be trimmed.
fn random_digits(edit rng: Rng) -> Text {
  var digits = ""
  for _ in 0..rng.below(4) {
    digit = [0, 9, rng.below(10)][rng.below(3)]
    digits.add("{digit}".repeat([1, 17, 18, 19][rng.below(4)]))
  }

  digits
}

test "a total agrees with exact arithmetic" (seed: u32) {
  var rng = random.new(seed), total = Total.zero(), expected = number("0")
  for _ in 0..20 {
    length = number("0{random_digits(edit rng)}.{random_digits(edit rng)}")
    step = Total.of(length)
    difference = expected.minus(length)
    expect total.is_less_than(step) == difference.is_negative()
    expect step.is_less_than(total) == length.minus(expected).is_negative()

    if difference.is_negative() or rng.below(3) == 0 {
      total.add(step)
      expected = expected.plus(length)
    } else {
      total.subtract(step)
      expected = difference
    }

    expect total.exact().plain_text() == expected.plain_text()
    expect total == Total.of(expected) and total.is_zero() == expected.is_zero()
  }
}

test "a carry and a borrow cross the decimal point, and every group" {
  nines = Total.of(number("{"9".repeat(36)}.{"9".repeat(36)}"))
  tiny = Total.of(number("1e-36"))

  var total = copy nines
  total.add(tiny)
  expect total == Total.of(number("1e36"))
  total.subtract(tiny)
  expect total == nines and not total.is_less_than(nines)
  total.subtract(nines)
  expect total.is_zero()
}
