// The sailor's offer, and what it costs.
part of island

// The offer is worked out afresh each time, so it follows whatever the island gains or loses.
pub fn Island.offer(self) -> Parcel? {
  claim (result is none) == @visit.cargo.is_empty()
  claim if result is some(offer) { @visit.cargo.has(offer) }
  claim if any seed in @visit.cargo { @lacks_a_gene_of(seed.genome) } {
    result is some(offer) and @lacks_a_gene_of(offer.genome)
  }

  sailors.choose_offer(@visit.cargo, @genomes_including_pollen(), @herbarium)
}

spec fn Island.lacks_a_gene_of(self, genome: Genome) -> Bool {
  any gene: Gene { genome.carries(gene) and not @has_gene(gene) }
}

// A sailor takes a home-bred seed from the tin. It has to show any wish, and not just hide it.
spec fn Island.is_fair_price(self, seed: Id) -> Bool {
  @tin.has(seed)
    and @passport(seed).origin is :bred(_, _)
    and if @visit.wish is some(wish) { @genome(seed).shown(wish.feature) == wish }
}

pub fn Island.would_sailor_take(self, seed: Id) -> Bool {
  claim result == @is_fair_price(seed)

  if not @tin.has(seed) or @passport(seed).origin is not :bred(_, _) { return false }
  @genome(seed).shows(@visit.wish else return true)
}

// Swaps a seed from the tin for the one that's on offer, and returns the new seed.
pub fn Island.trade(edit self, payment: Id, offered: Parcel) -> Id? {
  claim (result is not none)
    == ((old self).offer() == offered and (old self).is_fair_price(payment))
  claim match result {
    some(id) => @genome(id) == offered.genome and @tin.has(id) and not @tin.has(payment)
    none => identical(self, old self)
  }

  claim if result is some(id) { @is_passport_for(id, offered) }

  // It's one seed for one, and the sailor doesn't have that seed to trade again.
  claim if result is some(id) {
    id == old @register.size()
      and @register.size() == id + 1
      and @tin == (old @tin).filter(seed => seed != payment) + [id]
      and @visit.cargo == (old @visit.cargo).filter(seed => seed != offered)
  }

  // The first trade leads to a wish for a color, and the next to a wish for a petal.
  claim if result is not none {
    @is_wish_for(if old @visit.wish is none { :color } else { :petal }, @visit.wish)
  }

  if @offer() != offered or not @would_sailor_take(payment) { return none }
  @tin.retain(seed => seed != payment)
  id = @register.admit(offered)
  @tin.push(id)
  @visit.cargo.retain(seed => seed != offered)
  @visit.wish = @next_wish(offered.serial)
  id
}

// A sailor only wishes for a form that has bloomed here and can be bred again.
spec fn Island.is_wish_for(self, feature: Feature, wish: Gene?) -> Bool {
  match wish {
    some(gene) => gene.feature == feature and @herbarium.has(gene) and @has_gene(gene)
    none => every gene: Gene {
      not (gene.feature == feature and @herbarium.has(gene) and @has_gene(gene))
    }
  }
}

fn Island.next_wish(self, whim: Int) -> Gene? {
  feature: Feature = if @visit.wish is none { :color } else { :petal }
  held = @genomes_including_pollen()
  forms = genes.genes_of(feature).filter(gene => @herbarium.has(gene) and gene.is_in(held))
  if forms.is_empty() { none } else { forms[whim % forms.size] }
}

// Returns how many nights it is until the sailor at the jetty makes way for the next.
pub fn Island.nights_in_port(self) -> Int {
  sailors.days_in_port - (@day - 1) % sailors.days_in_port
}
