// The wanderflower's genes, and how they pass from parents to a seed.
//
// A flower has six features, and each feature has six genes, which are ranked. A plant carries two
// genes for each feature. It shows the one with the lower rank, and hides the other.
import json { Json }

pub const feature_count = 6
pub const rank_count = 6
pub const gene_count = feature_count * rank_count
pub const luck_count = 1 << (2 * feature_count)

// The lowest ranks are the common forms, which most plants have.
pub const common_ranks = 3

// Codes depend on the order of these rows.
pub table Feature | label: Str {
  petal           | "Petal"
  color           | "Color"
  marking         | "Marking"
  crown           | "Crown"
  eye             | "Eye"
  leaf            | "Leaf"
}

pub type Rank = Int where 0 <= it < rank_count

pub data Gene is Json { feature: Feature, rank: Rank }

pub data Pair is Json { shown: Rank, hidden: Rank } where shown <= hidden

// There's one pair for each feature, in the order of `Feature.all`.
pub data Genome is Json { pairs: [Pair; feature_count] }

// Twelve tosses of a coin, one to a bit, which choose a gene from each pair of two parents.
pub type Luck = Int where 0 <= it < luck_count

pub fn genes_of(feature: Feature) -> List<Gene> {
  List.filled_by(rank_count, rank => Gene { feature, rank })
}

pub fn all_genes() -> List<Gene> {
  claim every gene: Gene { result.has(gene) }

  Feature.all.flat_map(feature => genes_of(feature))
}

// Each gene has its own place among the 36. Codes depend on it.
pub fn Gene.place(self) -> Int { Int(@feature) * rank_count + @rank }

pub fn Pair.new(one: Rank, other: Rank) -> Pair {
  Pair { shown: min(one, other), hidden: max(one, other) }
}

pub fn Pair.has(self, rank: Rank) -> Bool { @shown == rank or @hidden == rank }

// Whether one of these two genes could be the mother's, and the other the father's.
pub fn Pair.comes_from(self, mother: Pair, father: Pair) -> Bool {
  (mother.has(@shown) and father.has(@hidden)) or (mother.has(@hidden) and father.has(@shown))
}

// Returns a plant that shows this gene, and the commonest form of every other feature.
pub fn Genome.plain_but_for(gene: Gene) -> Genome {
  var pairs = [Pair(0, 0); feature_count]
  pairs[Int(gene.feature)] = Pair(gene.rank, gene.rank)
  Genome { pairs }
}

pub fn Genome.pair(self, feature: Feature) -> Pair { @pairs[Int(feature)] }

pub fn Genome.shows(self, gene: Gene) -> Bool { @pair(gene.feature).shown == gene.rank }

pub fn Genome.carries(self, gene: Gene) -> Bool { @pair(gene.feature).has(gene.rank) }

pub fn Gene.is_in(self, genomes: [Genome]) -> Bool { genomes.any(genome => genome.carries(self)) }

pub fn Genome.shown(self, feature: Feature) -> Gene { Gene { feature, rank: @pair(feature).shown } }

pub fn Genome.hidden(self, feature: Feature) -> Gene {
  Gene { feature, rank: @pair(feature).hidden }
}

// Many claims are worded with `carries` and `shows`, so this says what those mean.
pub proof fn a_plant_shows_the_lower_of_its_two_genes(genome: Genome, gene: Gene) {
  spec pair = genome.pairs[Int(gene.feature)]
  claim genome.carries(gene) == (gene.rank == pair.shown or gene.rank == pair.hidden)
  claim genome.shows(gene) == (gene.rank == min(pair.shown, pair.hidden))
  claim genome.shows(gene) == (genome.shown(gene.feature) == gene)
}

pub fn Genome.genes(self) -> List<Gene> {
  claim every gene: Gene { result.has(gene) == @carries(gene) }

  var found = List<Gene>()
  for feature in Feature.all {
    found.push(@shown(feature))
    if @hidden(feature) != @shown(feature) { found.push(@hidden(feature)) }
  }

  found
}

pub fn Genome.is_child_of(self, mother: Genome, father: Genome) -> Bool {
  every i in 0..feature_count { @pairs[i].comes_from(mother.pairs[i], father.pairs[i]) }
}

// Passports are judged by `is_child_of`, so this says what that means.
pub proof fn a_child_has_a_gene_from_each_parent(child: Genome, mother: Genome, father: Genome) {
  claim child.is_child_of(mother, father) == every feature: Feature {
    (one, other) = (child.shown(feature), child.hidden(feature))
    (mother.carries(one) and father.carries(other))
      or (father.carries(one) and mother.carries(other))
  }
}

pub fn cross(mother: Genome, father: Genome, luck: Luck) -> Genome {
  claim result.is_child_of(mother, father)

  // Breeding never makes a gene out of nothing.
  claim every gene: Gene {
    if result.carries(gene) { mother.carries(gene) or father.carries(gene) }
  }

  var child = copy mother
  for i in 0..feature_count {
    child.pairs[i] = inherit(mother.pairs[i], father.pairs[i], (luck >> (2 * i)) & 3)
  }

  child
}

// The two bits of `tosses` say which of each parent's genes is passed on.
fn inherit(mother: Pair, father: Pair, tosses: Int) -> Pair {
  Pair(
    if tosses % 2 == 0 { mother.shown } else { mother.hidden },
    if tosses < 2 { father.shown } else { father.hidden },
  )
}

// Returns how many seeds in four, on average, will show this gene.
pub fn quarters_showing(mother: Genome, father: Genome, gene: Gene) -> Int {
  (ours, theirs) = (mother.pair(gene.feature), father.pair(gene.feature))
  [0, 1, 2, 3].count(tosses => inherit(ours, theirs, tosses).shown == gene.rank)
}
