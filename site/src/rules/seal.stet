// The three check digits that end a code.
//
// Digits are in base 31. As that's a prime, no change to one digit can leave a weighted sum the
// same, and comparing three sums tells which digit was changed.

pub const base = 31
pub const seal_size = 3

pub type Digit = Int where 0 <= it < base

pub fn seal_of(body: [Digit]) -> [Digit; seal_size] {
  claim result[0] == body.sum() % base

  var by_place = 0, by_square = 0
  for i, digit in body {
    place = (i + 1) % base
    by_place = (by_place + place * digit) % base
    by_square = (by_square + place * place * digit) % base
  }

  [body.sum() % base, by_place, by_square]
}

pub fn sealed(body: [Digit]) -> List<Digit> {
  claim is_sealed(result) and result[..result.size - seal_size] == body

  var digits = List<Digit>()
  digits.extend(body)
  digits.extend(seal_of(body))
  digits
}

pub fn is_sealed(digits: [Digit]) -> Bool {
  end = digits.size - seal_size
  end >= 0 and digits[end..] == seal_of(digits[..end])
}

pub proof fn one_change_breaks_the_seal(digits: [Digit], at: Int, wrong: Digit) {
  require is_sealed(digits)
  require 0 <= at < digits.size and wrong != digits[at]

  claim not is_sealed(digits.with_item_at(at, wrong))
}

// Returns the position of a digit that would mend the seal if it were changed, if there is one.
pub fn suspect(digits: [Digit]) -> Size? {
  var trial = List<Digit>()
  trial.extend(digits)
  for at, digit in digits {
    for other in 0..base {
      trial[at] = other
      if other != digit and is_sealed(trial) { return at }
    }

    trial[at] = digit
  }

  none
}
