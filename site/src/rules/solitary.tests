// A gardener with no friends plays whole games, by a plain strategy.
import random
import ./island { Island, bed_count }
import ./isles { Isle }
import ./register { Id }
import ./samples { new_island }

fn worth(here: Island, id: Id) -> Int {
  genome = here.genome(id)
  here.herbarium.needed_in(genome).sum(gene => if genome.shows(gene) { 3 } else { 1 })
}

fn trade_spare_seeds(edit here: Island) {
  while here.offer() is some(offer) {
    payment =
      here.tin.filter(seed => here.would_sailor_take(seed)).min_by(seed => worth(here, seed))
    _ = here.trade(payment else return, offer)
  }
}

// The first bed is kept for seeds to trade.
fn replant(edit here: Island) {
  for bed in 1..bed_count {
    best = here.tin.max_by(seed => worth(here, seed)) else return
    if worth(here, best) == 0 { return }
    if here.beds[bed]?.id is some(id) and worth(here, id) < worth(here, best) {
      here.dig_up(bed, id)
    }

    here.sow(bed, best)
  }
}

fn play_a_day(edit here: Island, edit rng: random.Rng, is_trading: Bool) {
  for bed in 0..bed_count {
    _ = here.harvest(bed, [rng.below(4096), rng.below(4096), rng.below(4096)])
  }

  if is_trading { trade_spare_seeds(edit here) }
  replant(edit here)
  for bed in 0..bed_count {
    here.water(bed)
    if here.beds[bed]?.id is some(id) { here.pollinate(bed, id) }
  }

  here.sleep()
}

test "sailors alone are enough to complete the herbarium" {
  number = each(0, 2419, 7777, 15001, 20002, 29790)
  var here = Island(Isle.numbered(number)), rng = random.new(number)
  while not here.herbarium.is_complete() and here.day < 100 {
    play_a_day(edit here, edit rng, true)
  }

  expect here.herbarium.is_complete()
}

test "without swapping, the herbarium stops at the nine wild forms" {
  var here = new_island(), rng = random.new(1)
  for _ in 0..100 { play_a_day(edit here, edit rng, false) }
  expect here.herbarium.pressings.size == 9
}
