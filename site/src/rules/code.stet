// The written codes, such as "SPEM-3925-594J-3PA9".
import ./parcel { Parcel }
import ./seal { Digit, base, seal_size }

// There's no 0, 1, I, L or O, since those are taken for each other in handwriting.
const alphabet: [u8] = "23456789ABCDEFGHJKMNPQRSTUVWXYZ"

// A position counts from 0, and leaves out the gaps.
pub type Mistake =
  | blank
  | stray(position: Size)
  | wrong_length
  | mistyped(position: Size?)
  | unknown_cargo

pub fn write(parcel: Parcel) -> Text { spell(seal.sealed(parcel.digits())) }

// Capitals and gaps make no difference to a code.
pub fn read(text: [u8]) -> Parcel fails Mistake {
  claim if succeeds { not text.any(is_stray) and is_whole(digits_in(text)) }
  claim if not text.any(is_stray) and is_whole(digits_in(text)) {
    every sent: Parcel {
      if parcel.stands_for(body_of(digits_in(text)), sent) { succeeds and result == sent }
    }
  }

  if text.find_where(is_stray) is some(at) { fail Mistake.stray(digits_in(text[..at]).size) }

  digits = digits_in(text)
  if digits.is_empty() { fail Mistake.blank }
  if not parcel.is_parcel_size(digits.size - seal_size) { fail Mistake.wrong_length }
  if not seal.is_sealed(digits) { fail Mistake.mistyped(seal.suspect(digits)) }
  Parcel.from_digits(body_of(digits)) else fail Mistake.unknown_cargo
}

spec fn is_whole(digits: [Digit]) -> Bool {
  parcel.is_parcel_size(digits.size - seal_size) and seal.is_sealed(digits)
}

fn body_of(digits: [Digit]) -> [Digit] { digits[..digits.size - seal_size] }

fn spell(digits: [Digit]) -> Text {
  claim digits_in(result.bytes) == digits and not result.bytes.any(is_stray)

  var text = ""
  for i, digit in digits {
    if i > 0 and i % 4 == 0 { text.push('-') }
    text.push(letter_for(digit))
  }

  text
}

fn letter_for(digit: Digit) -> u8 {
  claim digit_for(result) == digit and result < 128

  alphabet[digit]
}

fn digits_in(text: [u8]) -> List<Digit> { text.filter_map(digit_for) }

fn digit_for(byte: u8) -> Digit? {
  // Only a digit's own letter stands for it, as a capital or a small one.
  claim if result is some(digit) {
    alphabet[digit] == byte or (byte is 'a'..='z' and alphabet[digit] + 32 == byte)
  }

  alphabet.find(if byte is 'a'..='z' { byte - 'a' + 'A' } else { byte })
}

pub fn is_gap(byte: u8) -> Bool { byte is '-' | ' ' | '\t' | '\r' | '\n' }

fn is_stray(byte: u8) -> Bool { digit_for(byte) is none and not is_gap(byte) }

pub proof fn a_code_recreates_its_parcel(parcel: Parcel) { claim read(write(parcel)) == parcel }

// Unless it only changes a capital, or one gap to another, a wrong character spoils a code.
pub proof fn a_wrong_character_is_caught(start: [u8], right: u8, wrong: u8, end: [u8]) {
  require read(start + [right] + end) succeeds
  require is_stray(wrong) or digit_for(wrong) != digit_for(right)

  claim read(start + [wrong] + end) fails

  (before, after) = (digits_in(start), digits_in(end))
  prove digits_in(start + [right] + end) == before + digits_in([right]) + after
  prove digits_in(start + [wrong] + end) == before + digits_in([wrong]) + after
  prove (start + [wrong] + end)[start.size] == wrong
  if digit_for(right) is some(was) and digit_for(wrong) is some(now) {
    seal.one_change_breaks_the_seal(before + [was] + after, before.size, now)
    prove (before + [was] + after).with_item_at(before.size, now) == before + [now] + after
  }
}

// So does a character that's left out or added, unless it's a gap.
pub proof fn a_missing_or_extra_character_is_caught(start: [u8], extra: u8, end: [u8]) {
  require not is_gap(extra)
  require start.size + end.size < Size.max_items()  // No text can be longer than this.

  claim read(start + end) fails or read(start + [extra] + end) fails
}

// That's the rule as a person would put it, without the reader's own idea of a letter or a gap.
pub proof fn only_capitals_and_gaps_may_differ(start: [u8], right: u8, typed: u8, end: [u8]) {
  require read(start + [right] + end) succeeds and read(start + [typed] + end) succeeds

  claim right == typed
    or (right is 'A'..='Z' and typed == right + 32)
    or (typed is 'A'..='Z' and right == typed + 32)
    or (right is '-' | ' ' | '\t' | '\r' | '\n' and typed is '-' | ' ' | '\t' | '\r' | '\n')

  if is_stray(typed) or digit_for(typed) != digit_for(right) {
    a_wrong_character_is_caught(start, right, typed, end)
  }
}

// Every byte of a character beyond ASCII is 128 or more.
pub proof fn a_character_beyond_ascii_is_caught(text: [u8]) {
  require text.any(byte => byte >= 128)

  claim read(text) fails
}
