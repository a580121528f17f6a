// The passport of every plant, seed and jar of pollen that an island has ever had. Passports stay
// when their plants go, so a bloom's ancestry can always be followed back.
import json { Json }
import ./genes { Gene, Genome, Luck }
import ./isles { Isle, with_stop }
import ./parcel { Generation, Kind, Parcel }

// A passport's position in the register.
pub type Id = Size

// The wild plants have the first passports.
pub const wild_count = 3
pub const wild_seeds: List<Id> = List.filled_by(wild_count, id => id)

pub type Origin = wild | bred(mother: Id, father: Id) | arrived(kind: Kind, sender: Isle)

pub Origin is Json

// The route has every island that this plant or its ancestors have been on, with home last. A cross
// lists the seed parent's islands before the pollen's, whichever were visited later.
pub data Passport is Json {
  genome: Genome,
  origin: Origin,
  generation: Generation,
  route: List<Isle>,
}

pub type Register { pub readonly home: Isle, pub readonly passports: List<Passport> }
  claim @passports.size >= wild_count
  claim every id, passport in @passports { is_honest(@passports, id, passport) }
  // No passport is ever changed or lost.
  claim every method {
    @home == old @home and (old @passports).is_prefix_of(@passports)
  }

pub Register is Json

// A plant that was bred here has older plants for parents, and one gene of each pair from each.
fn is_honest(passports: [Passport], id: Id, passport: Passport) -> Bool {
  match passport.origin {
    :wild => id < wild_count
    :bred(mother, father) => mother < id
      and father < id
      and id < passports.size
      and passport.genome.is_child_of(passports[mother].genome, passports[father].genome)
    :arrived(_, _) => true
  }
}

pub fn Register.new(home: Isle) -> Register {
  claim result.home == home and result.passports.size == wild_count
  claim every id, passport in result.passports {
    passport.origin == :wild and passport.genome == home.wild_plants()[id]
  }

  passports = home.wild_plants()
    .map(genome => Passport { genome, origin: :wild, generation: 0, route: [home] })
  Register { home, passports }
}

pub fn Register.size(self) -> Size { @passports.size }

pub fn Register.breed(edit self, mother: Id, father: Id, luck: Luck) -> Id {
  require mother < @passports.size and father < @passports.size
  claim result == old @passports.size and @passports.size == result + 1
  claim @passports[result].origin == :bred(mother, father)
  claim @passports[result].generation
    == min(1 + max(@passports[mother].generation, @passports[father].generation), 30)

  // A seed's passport has home, every island that either parent's has, and no other.
  claim every stop: Isle {
    @passports[result].route.has(stop)
      == (stop == @home or @passports[mother].route.has(stop) or @passports[father].route.has(stop))
  }

  (hers, his) = (@passports[mother], @passports[father])
  child = Passport {
    genome: genes.cross(hers.genome, his.genome, luck),
    origin: :bred(mother, father),
    generation: min(max(hers.generation, his.generation) + 1, parcel.last_generation),
    route: with_stop(hers.route + his.route.filter(stop => not hers.route.has(stop)), @home),
  }

  @passports.push(child)
  @passports.size - 1
}

pub fn Register.admit(edit self, arrival: Parcel) -> Id {
  claim result == old @passports.size and @passports.size == result + 1
  claim @passports[result].genome == arrival.genome
  claim every stop in arrival.route { @passports[result].route.has(stop) }
  claim @passports[result].route == arrival.route.filter(stop => stop != @home) + [@home]
  claim @passports[result].generation == arrival.generation
  claim @passports[result].origin == :arrived(arrival.kind, arrival.route[arrival.route.size - 1])

  @passports.push(Passport {
    genome: arrival.genome,
    origin: :arrived(arrival.kind, arrival.sender()),
    generation: arrival.generation,
    route: with_stop(arrival.route, @home),
  })

  @passports.size - 1
}

// A parcel has room for only the last stops of a long route.
pub fn Register.pack(self, id: Id, kind: Kind) -> Parcel {
  require id < @passports.size
  claim result.genome == @passports[id].genome and result.kind == kind and result.sender() == @home
  claim @is_packed_in(id, result)

  passport = @passports[id]
  route = with_stop(passport.route, @home)
  Parcel {
    kind,
    genome: passport.genome,
    generation: passport.generation,
    serial: id % parcel.serial_count,
    route: route[max(route.size - parcel.most_stops, 0)..],
  }
}

// A parcel has its plant's generation, and the last six islands of its route, which ends here.
pub spec fn Register.is_packed_in(self, id: Id, sent: Parcel) -> Bool {
  route = @passports[id].route.filter(stop => stop != @home) + [@home]
  sent.generation == @passports[id].generation and sent.route == route[max(route.size - 6, 0)..]
}

// Every gene on an island either grew wild there or came over the sea.
pub proof fn genes_are_wild_or_swapped(register: Register, id: Id, gene: Gene) {
  require id < register.passports.size and register.passports[id].genome.carries(gene)
  decreases id

  claim any source, passport in register.passports {
    passport.genome.carries(gene) and (source < wild_count or passport.origin is :arrived(_, _))
  }

  if register.passports[id].origin is :bred(mother, father) {
    parent = if register.passports[mother].genome.carries(gene) { mother } else { father }
    genes_are_wild_or_swapped(register, parent, gene)
  }
}
