// A gardener who does just what the hints say.
import random
import ./island { Bed, bed_count }
import ./isles { Isle }
import ./moves { Move }

// A plant that will show a new form is the last that anyone would spare.
fn worth(here: Island, id: Id) -> Int {
  news = news_in(here.genome(id), here.herbarium)
  10 * news.shown.size + news.hidden.size
}

fn bed_to_spare(here: Island) -> Bed {
  var best: Bed = 0
  for bed in 0..bed_count {
    if worth(here, here.beds[bed]?.id else 0) < worth(here, here.beds[best]?.id else 0) {
      best = bed
    }
  }

  best
}

fn open_flower(here: Island, id: Id? = none) -> Bed {
  here.beds.find_where(bed => bed?.stage == :blooming and (id is none or bed?.id == id))
    else panic("the hint needs a flower")
}

fn follow(edit here: Island, step: Step, edit rng: random.Rng) {
  match step {
    :harvest => for bed in 0..bed_count {
      _ = here.harvest(bed, [rng.below(4096), rng.below(4096), rng.below(4096)])
    }
    :water => for bed in 0..bed_count { here.water(bed) }
    :sow(seed) => here.sow(here.empty_bed() else panic("the hint needs a bed"), seed)
    :make_room(seed) => {
      bed = bed_to_spare(here)
      here.dig_up(bed, here.beds[bed]?.id else panic("every bed is full"))
      here.sow(bed, seed)
    }
    :trade => {
      payment =
        here.tin.filter(seed => here.would_sailor_take(seed)).min_by(seed => worth(here, seed))
      _ = here.trade(payment else panic("it needs a seed"), here.offer() else panic("and an offer"))
    }
    :bring_out(plant, _) => here.pollinate(open_flower(here, plant), plant)
    :use_jar(jar) => here.pollinate(open_flower(here), jar)
    :breed_for_sailor | :breed_for_next_sailor =>
      here.pollinate(open_flower(here), here.flowers()[0])
    :sleep | :share => here.sleep()
    :sow_wild => here.sow(0, 0)
  }
}

test "whatever has been done, following the hints completes the herbarium" (
  home: Isle,
  earlier: List<Move>,
) {
  set_time_limit(120s)
  var here = Island(home), rng = random.new(home.number())
  for move in earlier { moves.make(edit here, move) }
  for _ in 0..1000 {
    if here.herbarium.is_complete() { break }
    step = next_step(here)

    // The gardener is only left to wait for others once there's nothing more to bring out.
    expect step != :share or here.stock_including_pollen().all(id => worth(here, id) == 0)
    follow(edit here, step, edit rng)

    // A sailor who was said to want a cross's seeds is still in port when they're ripe.
    if step == :breed_for_sailor {
      var morning = copy here
      morning.sleep()
      expect morning.visit.sailor == here.visit.sailor
    }
  }

  expect here.herbarium.is_complete()
}
