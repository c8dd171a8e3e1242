fn number(text: Str) -> Exact { parse(text) else panic("not a number") }

test "each number has one standard spelling" {
  (written, plain) = each(
    ("0.100", "0.1"),
    ("+007", "7"),
    ("100", "100"),
    ("5.", "5"),
    (".5", "0.5"),
    ("-0.0", "0"),
    ("0e5", "0"),
    ("-1.50e-3", "-0.0015"),
    ("1.0E+02", "100"),
    ("1.2345678e+01", "12.345678"),
    ("0.00000100000050002909", "0.00000100000050002909"),
  )

  expect can_parse(written) and number(written).plain_text() == plain
}

test "other text isn't a number" {
  text = each("", ".", "-", "e5", "1e", "1e+", "1e1.5", "1.2.3", "-+1", "1 ", "nan", "inf", "0x10")
  expect not is_number(text) and not can_parse(text) and parse(text) is none
}

test "an exponent has a limit, and digits have none" {
  expect number("1e999").plain_text() == "1{"0".repeat(999)}"
  expect number("1e-999").plain_text() == "0.{"0".repeat(998)}1"
  for text in ["1e1000", "1e-1000", "1e99999999999999999999"] {
    expect is_number(text) and not can_parse(text) and parse(text) is none
  }

  long = "0.{"123456789".repeat(1000)}"
  expect number(long).plain_text() == long
}

test "sums and halves aren't rounded" {
  expect number("0.1").plus(number("0.2")).plain_text() == "0.3"
  expect number("1e20").plus(number("-1e-20")).plain_text() == "{"9".repeat(20)}.{"9".repeat(20)}"
  expect number("-0.3").half().plain_text() == "-0.15"
}

type Millionths = Decimal(6)

test "numbers agree with fixed-point arithmetic" (a: i32, b: i32) {
  total = number("{a}e-6").plus(number("{b}e-2"))
  expected = Millionths.units(Int(a) + Int(b) * 10_000)
  expect total.plain_text() == expected.text().without_trailing_zeros()
  expect total.minus(number("{b}e-2")).plain_text() == number("{a}e-6").plain_text()
  expect total.half().plus(total.half()).plain_text() == total.plain_text()
}
