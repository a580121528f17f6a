// The sailors who call at an island, what they carry, and which of it they offer.
import json { Json }
import random
import ./genes { Feature, Gene, Genome, Pair }
import ./herbarium { Herbarium }
import ./isles { Isle }
import ./parcel { Parcel }

pub const days_in_port = 3

pub table Sailor | label: Str        | ship: Str          | greeting: Str {
  marguerite     | "Marguerite Oake" | "Second Breakfast" | "I dry my seeds in the bread oven, and I’ve only lost a few to the toast."
  tobiah         | "Old Tobiah"      | "Patient Limpet"   | "Forty years at sea, and I still get homesick for a flower bed."
  nkechi         | "Captain Nkechi"  | "Fair Exchange"    | "Every packet is labeled, dated and dry. I run a tidy ship."
  pim            | "Pim"             | "Borrowed Kettle"  | "It’s my aunt’s boat, really. She thinks that I’m out after herring."
  yara           | "Yara Moonwake"   | "Night Moth"       | "I steer by the stars, and make landfall by the smell of gardens."
  anselm         | "Brother Anselm"  | "Small Mercy"      | "We grow these between the beans and the beehives. They do no earthly good."
}

pub Sailor is Json

// The first trade of a visit takes any seed that was bred on the island. After that the sailor has
// a wish, and wants a seed that will show it.
pub data Visit is Json { sailor: Sailor, cargo: List<Parcel>, wish: Gene? = none }

// Each sailor plies between the same three islands, and sails here from the last.
pub fn Sailor.ports(self) -> List<Isle> {
  List.filled_by(3, stop => Isle.numbered((Int(self) * 3 + stop + 1) * 7349 % isles.isle_count))
}

// Each gene is the specialty of one sailor, so that someone with no friends can still get them all.
pub fn Sailor.specialty(self, feature: Feature) -> Gene {
  Gene { feature, rank: (Int(self) + 3 + 2 * Int(feature) + Int(feature) / 3) % genes.rank_count }
}

pub fn carrier_of(gene: Gene) -> Sailor {
  Sailor.all.first_where(sailor => sailor.specialty(gene.feature) == gene)
    else panic("every gene is a specialty")
}

// Sailors take turns to call. Each brings three seeds, with all six specialties between them.
pub fn visit_on(home: Isle, day: Int) -> Visit {
  voyage = (day - 1) / days_in_port
  sailor = Sailor.all[(home.number() + voyage) % Sailor.all.size]
  var rng = random.stream(home.number(), voyage)
  var specialties = Feature.all.map(feature => sailor.specialty(feature))
  rng.shuffle(edit specialties)
  cargo =
    List.filled_by(3, i => grow_seed(sailor, specialties[2 * i], specialties[2 * i + 1], edit rng))
  Visit { sailor, cargo }
}

// One specialty breeds true, and the other is paired with a common gene that may hide it.
fn grow_seed(sailor: Sailor, fixed: Gene, mixed: Gene, edit rng: random.Rng) -> Parcel {
  var pairs = [Pair(0, 0); genes.feature_count]
  for edit pair in pairs {
    common = rng.below(genes.common_ranks)
    pair = Pair(common, common)
  }

  pairs[Int(fixed.feature)] = Pair(fixed.rank, fixed.rank)
  pairs[Int(mixed.feature)] = Pair(mixed.rank, rng.below(genes.common_ranks))
  Parcel {
    kind: :seed,
    genome: Genome { pairs },
    generation: rng.between(2, 9),
    serial: rng.below(parcel.serial_count),
    route: sailor.ports()[rng.below(3)..],
  }
}

// Returns the genes of `genome` that none of the `held` genomes has.
pub fn lacking_in(genome: Genome, held: [Genome]) -> List<Gene> {
  claim every gene: Gene {
    result.has(gene) == (genome.carries(gene) and not held.any(other => other.carries(gene)))
  }

  genome.genes().filter(gene => not gene.is_in(held))
}

// Of the seeds that have a gene which the island lacks, or else of them all, this is the one that
// would do most for the herbarium.
pub fn choose_offer(cargo: [Parcel], held: [Genome], collection: Herbarium) -> Parcel? {
  claim (result is none) == cargo.is_empty()
  claim if result is some(offer) { cargo.has(offer) }
  claim if cargo.any(seed => brings_a_gene(seed, held)) {
    result is some(offer) and brings_a_gene(offer, held)
  }

  welcome = cargo.filter(seed => brings_a_gene(seed, held))
  choices = if welcome.is_empty() { cargo } else { welcome[..] }
  choices.max_by(seed => lacking_in(seed.genome, held).count(gene => not collection.has(gene)))
}

pub fn brings_a_gene(seed: Parcel, held: [Genome]) -> Bool {
  claim result == any gene: Gene {
    seed.genome.carries(gene) and not held.any(other => other.carries(gene))
  }

  not lacking_in(seed.genome, held).is_empty()
}
