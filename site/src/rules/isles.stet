// The islands of the sea. An island is just its name, and that decides what grows wild there.
import json { Json }
import random
import ./genes { Feature, Genome, Pair, Rank }
import ./seal { Digit, base }

// Each digit picks one word of the name, so a name costs a code three characters.
pub data Isle is Json { first: Digit, middle: Digit, last: Digit }

pub const isle_count = base * base * base

// Codes depend on the order of these words.
const first_words: [Literal; base] = [
  "Little", "Great", "Far", "Old", "North", "South", "East", "West", "Misty", "Windy", "Sunny",
  "Salty", "Sleepy", "Lonely", "Merry", "Hidden", "Crooked", "Silver", "Golden", "Amber", "Green",
  "Blue", "High", "Low", "Outer", "Inner", "Lost", "Wild", "Quiet", "Stormy", "Lucky",
]

const middle_words: [Literal; base] = [
  "Gannet", "Puffin", "Otter", "Seal", "Tern", "Petrel", "Curlew", "Heron", "Whale", "Turtle",
  "Herring", "Limpet", "Cockle", "Oyster", "Urchin", "Anchor", "Kettle", "Fiddle", "Biscuit",
  "Candle", "Thimble", "Bell", "Pepper", "Ginger", "Mango", "Clover", "Thistle", "Bramble", "Moon",
  "Comet", "Mermaid",
]

const last_words: [Literal; base] = [
  "Isle", "Skerry", "Cay", "Rock", "Holm", "Atoll", "Reef", "Stack", "Haven", "Sands", "Shoal",
  "Ness", "Point", "Head", "Bank", "Cove", "Bay", "Sound", "Strand", "Landing", "Harbor", "Light",
  "Crag", "Tor", "Ledge", "Spit", "Dune", "Rest", "Reach", "Roost", "Folly",
]

pub fn Isle.numbered(number: Int) -> Isle {
  require 0 <= number < isle_count

  Isle { first: number / (base * base), middle: number / base % base, last: number % base }
}

pub fn Isle.number(self) -> Int { (@first * base + @middle) * base + @last }

pub fn Isle.words(self) -> [Literal; 3] {
  [first_words[@first], middle_words[@middle], last_words[@last]]
}

pub fn Isle.name(self) -> Text { @words().join(" ") }

// Returns the route with a stop at `isle` last. A route names each island once.
pub fn with_stop(route: [Isle], isle: Isle) -> List<Isle> {
  claim result.last() == isle
  claim every other: Isle { result.has(other) == (other == isle or route.has(other)) }

  var stops = route.filter(stop => stop != isle)
  stops.push(isle)
  stops
}

// Returns the plants that grow wild on this island. They have nine genes between them: two petals,
// two colors, and for one other feature a rare form, which hides behind a common one.
pub fn Isle.wild_plants(self) -> List<Genome> {
  var rng = random.new(@number())
  (petals, colors) = (two_ranks(edit rng), two_ranks(edit rng))
  var common = Genome { pairs: [Pair(0, 0); genes.feature_count] }
  for edit pair in common.pairs { pair = pure(rng.below(genes.common_ranks)) }

  var first = copy common, second = copy common, third = copy common
  (first.pairs[0], first.pairs[1]) = (pure(petals.shown), pure(colors.hidden))
  (second.pairs[0], second.pairs[1]) = (pure(petals.hidden), pure(colors.shown))
  (third.pairs[0], third.pairs[1]) = (pure(petals.hidden), pure(colors.hidden))
  third.pairs[rng.between(2, 5)].hidden = rng.between(genes.common_ranks, genes.rank_count - 1)
  [first, second, third]
}

fn pure(rank: Rank) -> Pair { Pair(rank, rank) }

fn two_ranks(edit rng: random.Rng) -> Pair {
  one = rng.below(genes.rank_count)
  Pair(one, (one + 1 + rng.below(genes.rank_count - 1)) % genes.rank_count)
}
