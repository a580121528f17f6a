// The collection. A form is pressed the first time that it blooms on the island.
import json { Json }
import ./genes { Feature, Gene, Genome }
import ./register { Id }

pub data Pressing is Json { key gene: Gene, plant: Id, day: Int }

pub type Herbarium { pub readonly pressings: List<Pressing> = [] }
  // No form is counted twice, and none is ever lost.
  // allow(slow-guard): there are at most 36 pressings.
  claim every later in 0..@pressings.size {
    every earlier in 0..later { @pressings[earlier].gene != @pressings[later].gene }
  }
  claim every method { (old @pressings).is_prefix_of(@pressings) }

pub Herbarium is Json

pub fn Herbarium.new() -> Herbarium { Herbarium {} }

pub fn Herbarium.has(self, gene: Gene) -> Bool { @pressings.any(pressing => pressing.gene == gene) }

pub fn Herbarium.find(self, gene: Gene) -> Pressing? {
  @pressings.first_where(pressing => pressing.gene == gene)
}

pub fn Herbarium.is_complete(self) -> Bool { @pressings.size == genes.gene_count }

// Returns the plants that forms were pressed from, in order and once each.
pub fn Herbarium.contributors(self) -> List<Id> {
  var plants = List<Id>()
  for pressing in @pressings {
    if not plants.has(pressing.plant) { plants.push(pressing.plant) }
  }

  plants
}

// Returns the genes of this genome, shown or hidden, whose forms haven't been pressed.
pub fn Herbarium.wanted_in(self, genome: Genome) -> List<Gene> {
  genome.genes().filter(gene => not @has(gene))
}

pub fn Herbarium.press(edit self, plant: Id, genome: Genome, day: Int) {
  claim every gene: Gene { @has(gene) == ((old self).has(gene) or genome.shows(gene)) }
  claim every pressing in @pressings[old @pressings.size..] {
    pressing.plant == plant and genome.shows(pressing.gene)
  }

  for feature in Feature.all {
    gene = genome.shown(feature)
    if not @has(gene) { @pressings.push(Pressing { gene, plant, day }) }
  }
}
