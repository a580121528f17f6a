import ./isles { Isle }
import ./samples { flame, gannet, genome, kettles_list, list_from }

// Like the samples' codes, this was worked out apart from this program, and must never change.
const long_code = "PPPP-PPPZ-ZZ22-2223-2323-224J-3ZZZ-322"

fn flame_parcel() -> Parcel {
  Parcel {
    kind: :seed,
    genome: genome("55 24 35 01 13 00"),
    generation: 3,
    serial: 100,
    route: [Isle.numbered(2419)],
  }
}

test "the shortest and the longest codes are written and read as they always were" {
  route = [0, 1, 31, 961, 2419, 29790].map(number => Isle.numbered(number))
  long_parcel = Parcel {
    kind: :pollen,
    genome: genome("55 55 55 55 55 55"),
    generation: 30,
    serial: 960,
    route,
  }

  expect write(flame_parcel()) == flame and read(flame) == :parcel(flame_parcel())
  expect write(long_parcel) == long_code and read(long_code) == :parcel(long_parcel)
}

test "capitals, spaces and dashes make no difference" {
  expect read(flame.lower_ascii()) == :parcel(flame_parcel())
  expect read(flame.replace("-", "")) == :parcel(flame_parcel())
  expect read(" {flame.replace("-", " ")}\n") == :parcel(flame_parcel())
}

test "every wrong letter is pointed out, wherever it is" {
  letters = each(flame, long_code, kettles_list).replace("-", "").into_bytes()
  for at, right in letters {
    for wrong in "0123456789ABCDEFGHIJKLMNOPQRSTUVWXYZ".bytes {
      if wrong == right { continue }
      var typed = copy letters
      typed[at] = wrong
      mistake = if "01ILO".has(wrong) { Mistake.stray(at) } else { Mistake.mistyped(at) }
      expect mistake_in(typed) == mistake
    }
  }
}

test "any two different letters that change places are caught" {
  letters = each(flame, long_code, kettles_list).replace("-", "").into_bytes()
  for later in 0..letters.size {
    for earlier in 0..later {
      var typed = copy letters
      typed.swap(earlier, later)
      expect typed == letters or mistake_in(typed) is some(:mistyped(_))
    }
  }
}

fn mistake_in(text: [u8]) -> Mistake? {
  _ = read(text.utf8_lossy()) catch mistake { return mistake }
  none
}

expect mistake_in(" - ") == :blank
expect mistake_in("SQ-Eé") == :stray(3)
expect mistake_in(flame[1..]) == :wrong_length
expect mistake_in("{flame}2") == :wrong_length

test "a sealed code is refused if it has a kind or a pair that doesn't exist" {
  var digits = flame_parcel().digits()
  digits[each(0, 1, 6)] = 21
  expect mistake_in(spell(seal.sealed(digits))) == :unknown_cargo
}

test "any parcel reads back" (sent: Parcel) { expect read(write(sent)) == :parcel(sent) }

test "any want list reads back, from a W and 18 more characters" (list: WantList) {
  written = write_list(list)
  expect written.starts_with("W") and characters_in(written).size == 19
  expect read(written) == :want_list(list)
  expect read("{written.lower_ascii().replace("-", "–")}.") == :want_list(list)
}

test "a want list with any character left out or added has the wrong length" {
  letters = kettles_list.replace("-", "")
  for at in 0..=letters.size {
    for extra in alphabet {
      expect mistake_in("{letters[..at]}{Char(extra)}{letters[at..]}") == :wrong_length
    }

    if at < letters.size {
      expect mistake_in("{letters[..at]}{letters[at + 1..]}") == :wrong_length
    }
  }
}

// Each of these is as long as some parcel.
expect mistake_in(kettles_list[..19]) == :wrong_length
expect mistake_in("{kettles_list}222") == :wrong_length

test "a sealed code that begins with W is refused unless it's a want list" {
  var as_parcel = flame_parcel().digits()
  as_parcel[0] = wants.first_digit
  var with_a_fifth_tick = list_from(gannet()).digits()
  with_a_fifth_tick[each(7, 15)] = 16
  for digits in [as_parcel, with_a_fifth_tick] {
    expect mistake_in(spell(seal.sealed(digits))) == :unknown_cargo
  }
}

const gaps = "- \t\r\n\u{a0}\u{2010}\u{2011}\u{2012}\u{2013}\u{2014}\u{2015}"

test "any code reads the same with any gaps anywhere, and a full stop at its end" (
  sent: Parcel,
  insertions: List<(u8, u8)>,
  has_full_stop: Bool,
) {
  var typed = write(sent).replace("-", "").char_list()
  for (at, pick) in insertions {
    typed.insert(at % (typed.size + 1), gaps.char_list()[pick % gaps.char_count()])
  }

  if has_full_stop { typed.push('.') }
  expect read(typed.map(character => "{character}").join("")) == :parcel(sent)
}

test "every other character beyond ASCII is refused, and pointed out" {
  for number in 128..=0xffff {
    character = Char.of(u32(number)) else continue
    expect mistake_in("SPEM–39{character}25–594J–3PA9")
      == if gaps.contains("{character}") { none } else { some(Mistake.stray(6)) }
  }
}
