// The written codes, such as "SPEM-3925-594J-3PA9".
import ./parcel { Parcel }
import ./seal { Digit, base, seal_size }
import ./wants { WantList }

// There's no 0, 1, I, L or O, since those are taken for each other in handwriting.
const alphabet: [u8] = "23456789ABCDEFGHJKMNPQRSTUVWXYZ"

pub type Mail = parcel(Parcel) | want_list(WantList)

// A position counts from 0, and leaves out the gaps.
pub type Mistake =
  | blank
  | stray(position: Size)
  | wrong_length
  | mistyped(position: Size?)
  | unknown_cargo

pub fn write(parcel: Parcel) -> Text { spell(seal.sealed(parcel.digits())) }

pub fn write_list(list: WantList) -> Text { spell(seal.sealed(list.digits())) }

// Capitals and gaps make no difference to a code, and nor does one full stop at its very end.
pub fn read(text: Str) -> Mail fails Mistake {
  spec digits_typed = digits_in(text.char_list())
  spec is_clean = not without_full_stop(text.char_list()).any(is_stray)
  claim if succeeds { is_clean and is_whole(digits_typed) }
  claim if is_clean and is_whole(digits_typed) {
    every sent: Parcel {
      if parcel.stands_for(body_of(digits_typed), sent) { succeeds and result == :parcel(sent) }
    }
  }

  claim if is_clean and is_whole(digits_typed) {
    every list: WantList {
      if wants.stands_for(body_of(digits_typed), list) { succeeds and result == :want_list(list) }
    }
  }

  claim if succeeds {
    (result is :want_list(_)) == (digits_typed[0] == wants.first_digit)
  }

  if characters_in(text).find_where(is_stray) is some(at) { fail Mistake.stray(at) }

  digits = digits_in(text.char_list())
  if digits.is_empty() { fail Mistake.blank }
  if not parcel.is_parcel_size(digits.size - seal_size) { fail Mistake.wrong_length }
  if not seal.is_sealed(digits) { fail mistake_behind(digits) }
  if WantList.from_digits(body_of(digits)) is some(list) { return :want_list(list) }
  :parcel(Parcel.from_digits(body_of(digits)) else fail Mistake.unknown_cargo)
}

// A want list that has lost its last three characters is as long as a parcel.
fn mistake_behind(unsealed: [Digit]) -> Mistake {
  suspect = seal.suspect(unsealed)
  is_want_list = unsealed.first() == wants.first_digit and suspect != 0
  if is_want_list and unsealed.size != wants.digit_count + seal_size { return :wrong_length }
  :mistyped(suspect)
}

// Returns the characters that count, which are those that a Mistake's position is among.
pub fn characters_in(text: Str) -> List<Char> {
  without_full_stop(text.char_list()).filter(character => not is_gap(character))
}

fn without_full_stop(typed: [Char]) -> [Char] {
  if typed.last() == '.' { typed[..typed.size - 1] } else { typed }
}

spec fn is_whole(digits: [Digit]) -> Bool {
  parcel.is_parcel_size(digits.size - seal_size) and seal.is_sealed(digits)
}

fn body_of(digits: [Digit]) -> [Digit] { digits[..digits.size - seal_size] }

fn spell(digits: [Digit]) -> Text {
  claim digits_in(result.char_list()) == digits and not result.char_list().any(is_stray)

  var text = ""
  for i, digit in digits {
    if i > 0 and i % 4 == 0 { text.push_char('-') }
    text.push_char(letter_for(digit))
  }

  text
}

fn letter_for(digit: Digit) -> Char {
  claim digit_for(result) == digit

  Char(alphabet[digit])
}

fn digits_in(typed: [Char]) -> List<Digit> { typed.filter_map(digit_for) }

fn digit_for(character: Char) -> Digit? {
  // Only a digit's own letter stands for it, as a capital or a small one.
  claim if result is some(digit) {
    Int(alphabet[digit]) == Int(character)
      or (character is 'a'..='z' and Int(alphabet[digit]) + 32 == Int(character))
  }

  alphabet.find(try u8.of(Int(character.upper_ascii())))
}

// A mail program may put a no-break space, or a hyphen or dash of its own, in place of a plain one.
fn is_gap(character: Char) -> Bool {
  character is '-' | ' ' | '\t' | '\r' | '\n' | '\u{a0}' | '\u{2010}'..='\u{2015}'
}

fn is_stray(character: Char) -> Bool { digit_for(character) is none and not is_gap(character) }

pub proof fn a_code_recreates_its_parcel(parcel: Parcel) {
  claim read(write(parcel)) == :parcel(parcel)
}

pub proof fn a_code_recreates_its_want_list(list: WantList) {
  claim read(write_list(list)) == :want_list(list)
}

// However it's typed, a code that begins with W is never taken for a parcel.
pub proof fn a_want_list_never_passes_for_a_parcel(text: Str) {
  require text.char_list().first() is some('W' | 'w')

  claim read(text) fails or read(text) is :want_list(_)
}

// What makes no difference, as a person would put it, without the reader's own idea of a gap.
spec fn is_ignored(character: Char, rest: [Char]) -> Bool {
  character is '-' | ' ' | '\t' | '\r' | '\n'
    or Int(character) == 0xa0
    or 0x2010 <= Int(character) <= 0x2015
    or (character == '.' and rest.is_empty())
}

// Unless it only changes a capital, or one gap to another, a wrong character spoils a code.
pub proof fn a_wrong_character_is_caught(
  good: Str,
  bad: Str,
  start: [Char],
  right: Char,
  wrong: Char,
  end: [Char],
) {
  require good.char_list() == start + [right] + end and bad.char_list() == start + [wrong] + end
  require read(good) succeeds
  require right != wrong and not (is_ignored(right, end) and is_ignored(wrong, end))
  require not (right is 'A'..='Z' and Int(wrong) == Int(right) + 32)
  require not (wrong is 'A'..='Z' and Int(right) == Int(wrong) + 32)

  claim read(bad) fails

  (before, after) = (digits_in(start), digits_in(end))
  prove digits_in(start + [right] + end) == before + digits_in([right]) + after
  prove digits_in(start + [wrong] + end) == before + digits_in([wrong]) + after
  prove (start + [wrong] + end)[start.size] == wrong
  if digit_for(right) is some(was) and digit_for(wrong) is some(now) {
    seal.one_change_breaks_the_seal(before + [was] + after, before.size, now)
    prove (before + [was] + after).with_item_at(before.size, now) == before + [now] + after
  }
}

// So does a character that's left out or added, unless it's a gap or a last full stop.
pub proof fn a_missing_or_extra_character_is_caught(
  short: Str,
  long: Str,
  start: [Char],
  extra: Char,
  end: [Char],
) {
  require short.char_list() == start + end and long.char_list() == start + [extra] + end
  require not is_ignored(extra, end)

  claim read(short) fails or read(long) fails
}

pub proof fn any_other_character_beyond_ascii_is_caught(text: Str) {
  require any character in text.char_list() {
    Int(character) >= 128 and not is_ignored(character, [])
  }

  claim read(text) fails
}
