// The sums are 5 + 30 + 2 = 37, then 5 + 60 + 6 = 71, and then 5 + 120 + 18 = 143.
expect sealed([5, 30, 2]) == [5, 30, 2, 6, 9, 19]
expect not is_sealed([0, 0])

test "the changed digit is the one that's suspected" (body: [Digit; 28], at: Digit, wrong: Digit) {
  var digits = sealed(body)
  if digits[at] == wrong { return }
  digits[at] = wrong
  expect not is_sealed(digits) and suspect(digits) == at
}

test "two digits that change places are caught" (body: [Digit; 28], at: Digit, other: Digit) {
  var digits = sealed(body)
  if digits[at] == digits[other] { return }
  digits.swap(at, other)
  expect not is_sealed(digits)
}
