// Values for the other tests to use.
import ./code
import ./genes { Genome, Pair }
import ./island { Island }
import ./isles { Isle }
import ./parcel { Kind, Parcel }
import ./wants { WantList }

// Reads a genome such as "00 12 00 35 00 00", which has the two ranks for each feature.
pub fn genome(ranks: Str) -> Genome {
  var pairs = [Pair(0, 0); 6]
  for i, pair in ranks.words().list() { pairs[i] = Pair(Int(pair[0] - '0'), Int(pair[1] - '0')) }

  Genome { pairs }
}

// A parcel that has come by way of the islands with these numbers.
pub fn parcel_of(kind: Kind, ranks: Str, route: [Int]) -> Parcel {
  Parcel {
    kind,
    genome: genome(ranks),
    generation: 2,
    serial: 7,
    route: route.map(number => Isle.numbered(number)),
  }
}

pub fn parcel_in(written: Str) -> Parcel {
  :parcel(sent) = code.read(written) else panic("it's a want list")
  sent
}

// The list that an island makes, which has to need something.
pub fn list_from(here: Island) -> WantList {
  wants.list_of(here) else panic("it has nothing to ask for")
}

// Little Gannet Isle, on its first day.
pub fn gannet() -> Island { Island(Isle.numbered(0)) }

pub fn otter() -> Island { Island(Isle { first: 8, middle: 2, last: 27 }) }
