// Values for the other tests to use.
import ./code
import ./genes { Genome, Pair }
import ./island { Island }
import ./isles { Isle }
import ./parcel { Kind, Parcel }
import ./wants { WantList }

// Far Kettle Skerry sent this Freckled Coral Flame seed, and made this list on its first day. Both
// were worked out apart from this program, and must never change, as sent codes depend on them.
pub const flame = "SPEM-3925-594J-3PA9"
pub const kettles_list = "W4J3-222C-HCDH-GGH8-35A"

// This is its third wild seed.
pub const wild_3 = "S7G7-72K2-244J-3XQZ"

// These two seeds hide the Flame petal, and have nothing else that it lacks.
pub const heart_hiding_flame = "SKG7-72K4-2DHM-X2MX"
pub const round_hiding_flame = "SHE7-7274-2EHM-XJWC"
pub const hidden_flames = [heart_hiding_flame, round_hiding_flame]

// A page from before want lists saved this for it. A save can be restored as a copy too.
pub const save_from_day_5: Str = embed "../older_save.json"

// Reads a genome such as "00 12 00 35 00 00", which has the two ranks for each feature.
pub fn genome(ranks: Str) -> Genome {
  var pairs = [Pair(0, 0); 6]
  for i, pair in ranks.words().list() { pairs[i] = Pair(Int(pair[0] - '0'), Int(pair[1] - '0')) }

  Genome { pairs }
}

// A parcel that has come by way of the islands with these numbers.
pub fn parcel_of(kind: Kind, ranks: Str, route: [Int]) -> Parcel {
  Parcel {
    kind,
    genome: genome(ranks),
    generation: 2,
    serial: 7,
    route: route.map(number => Isle.numbered(number)),
  }
}

pub fn parcel_in(written: Str) -> Parcel {
  :parcel(sent) = code.read(written) else panic("it's a want list")
  sent
}

// The list that an island makes, which has to need something.
pub fn list_from(here: Island) -> WantList {
  wants.list_of(here) else panic("it has nothing to ask for")
}

// Far Kettle Skerry. Its wild plants are a Veined Orchid Round, a Veined Coral Heart, and a Veined
// Orchid Heart that hides the Tendril leaf. Each has a Wheel crown, a Button eye and Fern leaves.
pub fn new_island() -> Island { Island(Isle.numbered(2419)) }

// Far Kettle Skerry, once it has opened these codes.
pub fn island_with(codes: [Str]) -> Island {
  var here = new_island()
  for written in codes { _ = here.open(parcel_in(written)) }
  here
}

// The same, with Little Gannet Isle's list pinned.
pub fn asked_by_gannet(codes: [Str]) -> Island {
  var here = island_with(codes)
  _ = here.pin(list_from(gannet()))
  here
}

// No. 4 is foreign pollen, Nos. 5 to 7 are its seeds on No. 1, and Nos. 8 to 10 are the seeds of
// No. 2 by No. 5.
pub fn island_with_a_family() -> Island {
  var here = new_island()
  _ = here.open(parcel_of(:pollen, "11 35 22 22 00 22", [0, 29790]))
  here.pollinate(0, 3)
  here.sleep()
  _ = here.harvest(0, [0, 0, 0])
  here.sow(3, 4)
  here.sleep()
  here.water(3)
  here.sleep()
  here.pollinate(1, 4)
  here.sleep()
  _ = here.harvest(1, [2, 0, 0])
  here
}

// Little Gannet Isle, on its first day.
pub fn gannet() -> Island { Island(Isle.numbered(0)) }

pub fn otter() -> Island { Island(Isle { first: 8, middle: 2, last: 27 }) }
