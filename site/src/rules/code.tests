import ./isles { Isle }
import ./samples { genome }

// These codes were worked out apart from this program. Codes that people have already sent depend
// on them, so they must never change.
const short_code = "SPEM-3925-594J-3PA9"
const long_code = "PPPP-PPPZ-ZZ22-2223-2323-224J-3ZZZ-322"

fn short_parcel() -> Parcel {
  Parcel {
    kind: :seed,
    genome: genome("55 24 35 01 13 00"),
    generation: 3,
    serial: 100,
    route: [Isle.numbered(2419)],
  }
}

test "the shortest and the longest codes are written and read as they always were" {
  route = [0, 1, 31, 961, 2419, 29790].map(number => Isle.numbered(number))
  long_parcel = Parcel {
    kind: :pollen,
    genome: genome("55 55 55 55 55 55"),
    generation: 30,
    serial: 960,
    route,
  }

  expect write(short_parcel()) == short_code and read(short_code) == short_parcel()
  expect write(long_parcel) == long_code and read(long_code) == long_parcel
}

test "capitals, spaces and dashes make no difference" {
  expect read(short_code.lower_ascii()) == short_parcel()
  expect read(short_code.replace("-", "")) == short_parcel()
  expect read(" {short_code.replace("-", " ")}\n") == short_parcel()
}

test "every wrong letter is pointed out, wherever it is" {
  letters = each(short_code, long_code).replace("-", "").into_bytes()
  for at, right in letters {
    for wrong in "0123456789ABCDEFGHIJKLMNOPQRSTUVWXYZ".bytes {
      if wrong == right { continue }
      var typed = copy letters
      typed[at] = wrong
      mistake = if "01ILO".has(wrong) { Mistake.stray(at) } else { Mistake.mistyped(at) }
      expect mistake_in(typed) == mistake
    }
  }
}

test "any two different letters that change places are caught" {
  letters = each(short_code, long_code).replace("-", "").into_bytes()
  for later in 0..letters.size {
    for earlier in 0..later {
      var typed = copy letters
      typed.swap(earlier, later)
      expect typed == letters or mistake_in(typed) is some(:mistyped(_))
    }
  }
}

fn mistake_in(text: [u8]) -> Mistake? {
  _ = read(text.utf8_lossy()) catch mistake { return mistake }
  none
}

expect mistake_in(" - ") == :blank
expect mistake_in("SQ-Eé") == :stray(3)
expect mistake_in(short_code[1..]) == :wrong_length
expect mistake_in("{short_code}2") == :wrong_length

test "a sealed code is refused if it has a kind or a pair that doesn't exist" {
  var digits = short_parcel().digits()
  digits[each(0, 1, 6)] = 21
  expect mistake_in(spell(seal.sealed(digits))) == :unknown_cargo
}

test "any parcel reads back" (sent: Parcel) { expect read(write(sent)) == sent }

const gaps = "- \t\r\n\u{a0}\u{2010}\u{2011}\u{2012}\u{2013}\u{2014}\u{2015}"

test "any code reads the same with any gaps anywhere, and a full stop at its end" (
  sent: Parcel,
  insertions: List<(u8, u8)>,
  has_full_stop: Bool,
) {
  var typed = write(sent).replace("-", "").char_list()
  for (at, pick) in insertions {
    typed.insert(at % (typed.size + 1), gaps.char_list()[pick % gaps.char_count()])
  }

  if has_full_stop { typed.push('.') }
  expect read(typed.map(character => "{character}").join("")) == sent
}

test "every other character beyond ASCII is refused, and pointed out" {
  for number in 128..=0xffff {
    character = Char.of(u32(number)) else continue
    expect mistake_in("SPEM–39{character}25–594J–3PA9")
      == if gaps.contains("{character}") { none } else { some(Mistake.stray(6)) }
  }
}
