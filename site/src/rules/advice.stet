// What a gardener might usefully do next.
import ./genes { Gene, Genome }
import ./island { Island }
import ./plants { Plant }
import ./prospects { news_in }
import ./register { Id, wild_seeds }
import ./sailors

pub type Step =
  | harvest
  | water
  | sow(seed: Id)
  | make_room(seed: Id)
  | trade
  | bring_out(plant: Id, gene: Gene)
  | use_jar(jar: Id)
  | breed_for_sailor
  | breed_for_next_sailor
  | sleep
  | sow_wild
  | share

pub fn next_step(here: Island) -> Step {
  growing = here.beds.filter_map(bed => bed)
  if growing.any(plant => plant.stage is :ripe(_)) { return :harvest }
  if growing.any(plant => plant.stage == :dry_bud) { return :water }
  if seed_worth_sowing(here, prospects.seeds_by_promise(here), growing) is some(seed) {
    return sowing_of(here, seed)
  }

  if is_offer_useful(here) and here.tin.any(seed => here.would_sailor_take(seed)) { return :trade }
  if cross_worth_making(here, growing) is some(step) { return step }
  if growing.any(plant => plant.stage != :blooming) { return :sleep }
  if growing.is_empty() { return :sow_wild }

  // Sailors count a wild gene as one that the island has, so waiting may never bring it.
  sowing_of(here, seed_worth_sowing(here, wild_seeds, growing) else return :share)
}

fn sowing_of(here: Island, seed: Id) -> Step {
  if here.empty_bed() is none { :make_room(seed) } else { :sow(seed) }
}

// A seed is worth sowing if it's ahead of everything in the beds, for some form that's needed.
fn seed_worth_sowing(here: Island, seeds: [Id], growing: [Plant]) -> Id? {
  in_beds = genomes_of(here, growing)
  seeds.first_where(seed => {
    news = news_in(here.genome(seed), here.herbarium)
    news.shown.any(gene => not is_on_its_way(here, growing, gene))
      or news.hidden.any(gene => not gene.is_in(in_beds))
  })
}

fn genomes_of(here: Island, growing: [Plant]) -> List<Genome> {
  growing.map(plant => here.genome(plant.id))
}

fn is_on_its_way(here: Island, growing: [Plant], gene: Gene) -> Bool {
  growing.any(plant => here.genome(plant.id).shows(gene))
}

fn is_offer_useful(here: Island) -> Bool {
  offer = here.offer() else return false
  sailors.lacking_in(offer.genome, here.genomes_including_pollen())
    .any(gene => not here.herbarium.has(gene))
}

fn cross_worth_making(here: Island, growing: [Plant]) -> Step? {
  ready = growing.filter(plant => plant.stage == :blooming)
  if ready.is_empty() { return none }
  for plant in ready {
    hidden = news_in(here.genome(plant.id), here.herbarium).hidden
    if hidden.first_where(gene => not is_on_its_way(here, growing, gene)) is some(gene) {
      return :bring_out(plant.id, gene)
    }
  }

  if growing.any(plant => plant.mate() is not none) { return none }
  in_beds = genomes_of(here, growing)
  for jar in here.jars {
    needed = here.herbarium.needed_in(here.genome(jar.id))
    if needed.any(gene => not gene.is_in(in_beds)) { return :use_jar(jar.id) }
  }

  if not is_offer_useful(here) or here.visit.wish is not none { return none }
  if here.nights_in_port() == 1 { :breed_for_next_sailor } else { :breed_for_sailor }
}
