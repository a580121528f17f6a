// What travels in the mail barrel, and the digits that stand for it.
//
// The digits are the kind, a digit for each pair of genes, the generation, two for the serial
// number, and then three for each island on the route.
import json { Json }
import ./genes { Genome, Pair, feature_count }
import ./isles { Isle }
import ./seal { Digit, base }

// With this many stops a code has 31 characters, which is as many as the seal can tell apart.
pub const most_stops = 6
pub const last_generation = 30
pub const serial_count = base * base

const header_size = 10

pub table Kind | digit: Digit {
  pollen       | 20  // A code spells this P.
  seed         | 23  // And this is S.
}

pub Kind is Json

pub type Generation = Int where 0 <= it <= last_generation
pub type Serial = Int where 0 <= it < serial_count

// The sender is the route's last stop. The serial number tells one of their plants from another
// that has the same genes.
pub data Parcel is Json {
  kind: Kind,
  genome: Genome,
  generation: Generation,
  serial: Serial,
  route: List<Isle>,
} where 1 <= route.size <= most_stops

pub fn Parcel.sender(self) -> Isle { @route[@route.size - 1] }

pub spec fn stands_for(digits: [Digit], parcel: Parcel) -> Bool {
  digits.size == header_size + 3 * parcel.route.size
    and digits[0] == parcel.kind.digit
    and (every i in 0..feature_count { digits[1 + i] == digit_of(parcel.genome.pairs[i]) })
    and digits[7] == parcel.generation
    and digits[8] * base + digits[9] == parcel.serial
    and every i, stop in parcel.route { stop == stop_at(digits, i) }
}

pub fn Parcel.digits(self) -> List<Digit> {
  claim stands_for(result, self)

  var digits: List<Digit> = [@kind.digit]
  for pair in @genome.pairs { digits.push(digit_of(pair)) }
  digits.extend([@generation, @serial / base, @serial % base])
  for stop in @route { digits.extend([stop.first, stop.middle, stop.last]) }
  digits
}

pub fn Parcel.from_digits(digits: [Digit]) -> Parcel? {
  claim every parcel: Parcel {
    if stands_for(digits, parcel) { result == parcel }
  }

  if not is_parcel_size(digits.size) { return none }

  var pairs = [Pair(0, 0); feature_count]
  for i in 0..feature_count { pairs[i] = try pair_of(digits[1 + i]) }
  Parcel {
    kind: try kind_of(digits[0]),
    genome: Genome { pairs },
    generation: digits[7],
    serial: digits[8] * base + digits[9],
    route: List.filled_by((digits.size - header_size) / 3, i => stop_at(digits, i)),
  }
}

pub fn is_parcel_size(size: Int) -> Bool {
  header_size < size <= header_size + 3 * most_stops and (size - header_size) % 3 == 0
}

fn stop_at(digits: [Digit], stop: Size) -> Isle {
  at = header_size + 3 * stop
  Isle { first: digits[at], middle: digits[at + 1], last: digits[at + 2] }
}

fn kind_of(digit: Digit) -> Kind? {
  claim every kind: Kind { (result == kind) == (kind.digit == digit) }

  Kind.all.first_where(kind => kind.digit == digit)
}

// There are 21 pairs, which are numbered 00, 01, 11, 02, 12, 22 and so on.
fn digit_of(pair: Pair) -> Digit { first_digit_hiding(pair.hidden) + pair.shown }

fn pair_of(digit: Digit) -> Pair? {
  claim every pair: Pair { (result == pair) == (digit_of(pair) == digit) }

  for hidden in 0..genes.rank_count {
    shown = digit - first_digit_hiding(hidden)
    if 0 <= shown <= hidden { return Pair { shown, hidden } }
  }

  none
}

table first_digit_hiding(rank: genes.Rank) -> Int {
  0 => 0
  1 => 1
  2 => 3
  3 => 6
  4 => 10
  5 => 15
}
