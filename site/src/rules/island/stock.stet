// What's on the island now, and which genes that gives it.
part of island

// Returns everything that's on the island: wild, in a bed or a pod, in the tin or in a jar.
pub fn Island.stock_including_pollen(self) -> List<Id> {
  claim every id in result { id < @register.size() }
  claim every id: Id { result.has(id) == @has_in_stock(id) }

  wild_seeds
    + @beds.filter_map(bed => bed?.id)
    + @beds.filter_map(bed => bed?.mate())
    + @tin
    + @jars.map(jar => jar.id)
}

// These decide which genes the island lacks.
pub fn Island.genomes_including_pollen(self) -> List<Genome> {
  claim every gene: Gene {
    result.any(genome => genome.carries(gene)) == @has_gene(gene)
  }

  @stock_including_pollen().map(id => @genome(id))
}

// These are the plants and seeds, which decide whether a form is safe.
pub fn Island.genomes_excluding_pollen(self) -> List<Genome> {
  claim every gene: Gene {
    result.any(genome => genome.carries(gene)) == @has_plant_or_seed_with(gene)
  }

  ids = wild_seeds + @beds.filter_map(bed => bed?.id) + @tin
  ids.map(id => @genome(id))
}

// The herbarium has no form that didn't either grow wild here or come over the sea.
pub proof fn forms_are_wild_or_swapped(island: Island, gene: Gene) {
  require island.herbarium.has(gene)

  claim any source, passport in island.register.passports {
    passport.genome.carries(gene) and (source < wild_count or passport.origin is :arrived(_, _))
  }

  if island.herbarium.find(gene) is some(pressing) {
    register.genes_are_wild_or_swapped(island.register, pressing.plant, gene)
  }
}

spec fn Island.has_in_stock(self, id: Id) -> Bool {
  id < wild_count or @tin.has(id) or (any jar in @jars { jar.id == id }) or any bed in @beds {
    bed is some(plant) and (plant.id == id or plant.mate() == id)
  }
}

pub spec fn Island.has_gene(self, gene: Gene) -> Bool {
  any id, passport in @register.passports { @has_in_stock(id) and passport.genome.carries(gene) }
}

pub spec fn Island.is_plant_or_seed(self, id: Id) -> Bool {
  id < wild_count or @tin.has(id) or any bed in @beds { bed is some(plant) and plant.id == id }
}

// Pollen is no safe source, since its seeds might not inherit the gene.
pub spec fn Island.has_plant_or_seed_with(self, gene: Gene) -> Bool {
  any id, passport in @register.passports {
    @is_plant_or_seed(id) and passport.genome.carries(gene)
  }
}

// Whether this form isn't pressed, and its last plant or seed has gone since `before`.
pub spec fn Island.has_lost_last(self, gene: Gene, before: Island) -> Bool {
  not before.herbarium.has(gene)
    and before.has_plant_or_seed_with(gene)
    and not @has_plant_or_seed_with(gene)
}
