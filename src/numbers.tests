fn rewritten(text: Str) -> Text? { "{try read_fraction(text)}" }

test "a number is read and written exactly" {
  expect rewritten("120") == "120"
  expect rewritten(" 2.50 ") == "2.5"
  expect rewritten("0") == "0"
  expect rewritten("0.000001") == "0.000001"
  expect rewritten("10/3") == "3 1/3"
  expect rewritten("2/6") == "1/3"
  expect rewritten("3 1/4") == "3.25"
  expect rewritten("1000000") == "1000000"
}

test "what can't be held exactly is refused, and never rounded" {
  text = each("", "fast", "-1", "1/0", "1/2/3", "1 2 3/4", "0.0000001", "1000000.5", "1000000 1/2")
  expect read_fraction(text) is none
}

test "a whole number is from 1 to a million" {
  expect read_whole(" 24 ") == 24
  expect read_whole(each("0", "-1", "2.5", "1000001", "99999999999999999999")) is none
}

test "a printed number can be typed back in" (numerator: Whole, denominator: Whole) {
  number = Fraction(numerator, denominator)
  expect read_fraction("{number}") is some(again) and again.equals(number)
}
