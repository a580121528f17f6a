// Plays any moves at all, and checks the island against a plain reading of the rules after each.
import json
import ./code
import ./genes { Gene, Luck }
import ./island { Bed, Island }
import ./isles { Isle }
import ./parcel { Parcel }
import ./register { Id }
import ./samples

// A pick chooses among the passports that there are so far.
pub type Move =
  | sow(Bed, pick: u8)
  | tend_all(Luck)
  | pollinate(Bed, pick: u8)
  | dig_up(Bed)
  | scatter(pick: u8)
  | post_and_reopen(pick: u8)
  | open(Parcel)
  | trade
  | remove_row(pick: u8)

pub fn make(edit here: Island, move: Move) {
  count = here.register.size()
  match move {
    :sow(bed, pick) => here.sow(bed, pick % count)
    :tend_all(luck) => tend_all(edit here, luck)
    :pollinate(bed, pick) => here.pollinate(bed, pick % count)
    :dig_up(bed) => here.dig_up(bed, here.beds[bed]?.id else 0)
    :scatter(pick) => here.scatter([pick % count])
    :post_and_reopen(pick) => {
      sent = here.post_pollen(pick % count) else here.post_seed(pick % count) else return
      _ = here.open(samples.parcel_in(code.write(sent)))
    }
    :open(arrival) => _ = here.open(arrival)
    :trade => _ = here.trade(here.tin.last() else return, here.offer() else return)
    :remove_row(pick) => {
      rows = here.log()
      if not rows.is_empty() { here.remove_rows([rows[pick % rows.size]]) }
    }
  }
}

fn tend_all(edit here: Island, luck: Luck) {
  here.sleep()
  for bed in 0..island.bed_count {
    here.water(bed)
    _ = here.harvest(bed, [luck, 4095 - luck, luck / 2])
  }
}

pub fn genes_in_plants_and_seeds(here: Island) -> Set<Gene> {
  var ids: List<Id> = [0, 1, 2]
  ids.extend(here.tin)
  for plant in here.beds.filter_map(bed => bed) { ids.push(plant.id) }

  Set.of(ids.flat_map(id => here.genome(id).genes()))
}

pub fn genes_on(here: Island) -> Set<Gene> {
  var ids: List<Id> = [0, 1, 2]
  ids.extend(here.tin)
  for jar in here.jars { ids.push(jar.id) }
  for plant in here.beds.filter_map(bed => bed) {
    ids.push(plant.id)
    if plant.stage is :pollinated(father) | :ripe(father) { ids.push(father) }
  }

  Set.of(ids.flat_map(id => here.genome(id).genes()))
}

test "whatever is done, the rules hold and the island can be saved" (
  home: Isle,
  moves: List<Move>,
) {
  set_time_limit(120s)
  var here = Island(home), bloomed = Set<Gene>()
  for move in [Move.trade] + moves {
    make(edit here, move)
    for flower in here.flowers() {
      for feature in genes.Feature.all { bloomed.add(here.genome(flower).shown(feature)) }
    }

    expect Set.of(here.herbarium.pressings.map(pressing => pressing.gene)) == bloomed

    present = genes_on(here)
    useful = here.visit.cargo.filter(seed => seed.genome.genes().any(gene => not present.has(gene)))
    expect useful.is_empty() or (here.offer() is some(offer) and useful.has(offer))
  }

  expect json.try_decode<Island>(json.encode(here)) == here
}
