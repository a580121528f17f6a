// The collection. A form is pressed the first time that it blooms on the island.
import json { Json }
import ./genes { Feature, Gene, Genome }
import ./register { Id }

pub data Pressing is Json { key gene: Gene, plant: Id, day: Int }

pub type Herbarium { pub readonly pressings: List<Pressing> = [] }
  // No form is counted twice, and none is ever lost.
  // allow(slow-guard): there are at most 36 pressings.
  claim every later in 0..@pressings.size {
    every earlier in 0..later { @pressings[earlier].gene != @pressings[later].gene }
  }
  claim every method { (old @pressings).is_prefix_of(@pressings) }

pub Herbarium is Json

pub fn Herbarium.new() -> Herbarium { Herbarium {} }

pub fn Herbarium.has(self, gene: Gene) -> Bool {
  claim result == any pressing in @pressings { pressing.gene == gene }

  @pressings.any(pressing => pressing.gene == gene)
}

pub fn Herbarium.find(self, gene: Gene) -> Pressing? {
  @pressings.first_where(pressing => pressing.gene == gene)
}

pub fn Herbarium.is_complete(self) -> Bool {
  claim result == every gene: Gene { @has(gene) }

  proof a_full_count_has_every_form(self)
  @pressings.size == genes.gene_count
}

// Each form has its own place of the 36, and is pressed at most once.
proof fn a_full_count_has_every_form(collection: Herbarium) {
  claim (collection.pressings.size == genes.gene_count) == every gene: Gene { collection.has(gene) }

  pigeonhole_in_range(collection.pressings, pressing => pressing.gene.place(), 0, genes.gene_count)
  if every gene: Gene { collection.has(gene) } {
    places = collection.pressings.map(pressing => pressing.gene.place())
    prove every place in 0..genes.gene_count { places.has(place) } by {
      gene = Gene { feature: Feature.all[place / genes.rank_count], rank: place % genes.rank_count }
      prove collection.has(gene) and gene.place() == place
    }

    pigeonhole(range_list(0, genes.gene_count), place => place, places)
  }
}

// Returns the plants that forms were pressed from, in order and once each.
pub fn Herbarium.contributors(self) -> List<Id> {
  var plants = List<Id>()
  for pressing in @pressings {
    if not plants.has(pressing.plant) { plants.push(pressing.plant) }
  }

  plants
}

// Returns the genes of this genome, shown or hidden, whose forms haven't been pressed.
pub fn Herbarium.needed_in(self, genome: Genome) -> List<Gene> {
  genome.genes().filter(gene => not @has(gene))
}

pub fn Herbarium.press(edit self, plant: Id, genome: Genome, day: Int) {
  claim every gene: Gene { @has(gene) == ((old self).has(gene) or genome.shows(gene)) }
  claim every pressing in @pressings[old @pressings.size..] {
    pressing.plant == plant and pressing.day == day and genome.shows(pressing.gene)
  }

  for feature in Feature.all {
    gene = genome.shown(feature)
    if not @has(gene) { @pressings.push(Pressing { gene, plant, day }) }
  }
}
