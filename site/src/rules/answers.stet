// What an island could send in answer to a friend's want list.
import ./board { Pin }
import ./genes { Gene, Genome }
import ./island { Island, Postable }
import ./isles { Isle }
import ./parcel { Parcel }
import ./prospects
import ./register { Id, wild_seeds }

pub fn postables(here: Island) -> List<Postable> {
  claim every item: Postable { result.has(item) == can_post(here, item) }

  seeds = prospects.seeds_by_promise(here) + wild_seeds
  here.flowers().map(id => Postable { kind: :pollen, id })
    + seeds.map(id => Postable { kind: :seed, id })
}

pub spec fn can_post(here: Island, item: Postable) -> Bool {
  if item.kind == :pollen { here.is_in_flower(item.id) } else { here.has_seed(item.id) }
}

// Something that could be posted carries this gene.
pub spec fn is_to_hand(here: Island, gene: Gene) -> Bool {
  any id, passport in here.register.passports {
    (here.has_seed(id) or here.is_in_flower(id)) and passport.genome.carries(gene)
  }
}

pub type Standing = sent(Parcel) | ready | not_ready | not_here

pub data Wanted { key gene: Gene, standing: Standing }

// Returns how each form on a list stands.
pub fn standings(here: Island, pin: Pin) -> List<Wanted> {
  claim result.map(wanted => wanted.gene) == pin.list.forms()
  claim every wanted in result {
    match wanted.standing {
      :sent(sent) => pin.sent.has(sent) and sent.genome.carries(wanted.gene)
      :ready => pin.still_wants(wanted.gene) and is_to_hand(here, wanted.gene)
      :not_ready => pin.still_wants(wanted.gene)
        and not is_to_hand(here, wanted.gene)
        and here.has_gene(wanted.gene)
      :not_here => pin.still_wants(wanted.gene) and not here.has_gene(wanted.gene)
    }
  }

  (to_hand, held) = (genomes_to_hand(here), here.genomes_including_pollen())
  pin.list.forms().map(gene => Wanted { gene, standing: standing_of(gene, pin, to_hand, held) })
}

pub proof fn a_sent_form_is_in_a_parcel_in_the_log(here: Island, pin: Pin) {
  require here.board.pins.has(pin)

  claim every wanted in standings(here, pin) {
    if wanted.standing is :sent(sent) {
      here.posted.has_row_for(sent) and sent.genome.carries(wanted.gene)
    }
  }
}

fn genomes_to_hand(here: Island) -> List<Genome> {
  claim every gene: Gene {
    result.any(genome => genome.carries(gene)) == is_to_hand(here, gene)
  }

  items = postables(here)
  prove every id: Id {
    (here.has_seed(id) or here.is_in_flower(id))
      == (items.has(Postable { kind: :seed, id }) or items.has(Postable { kind: :pollen, id }))
  }

  items.map(item => here.genome(item.id))
}

fn standing_of(gene: Gene, pin: Pin, to_hand: [Genome], held: [Genome]) -> Standing {
  if pin.sent_with(gene) is some(sent) { return :sent(sent) }
  if gene.is_in(to_hand) { return :ready }
  if gene.is_in(held) { :not_ready } else { :not_here }
}

// Something to post, and the forms that it carries and a friend still wants.
pub data Answer { key item: Postable, shown: List<Gene>, hidden: List<Gene> }

// Returns all that's worth posting to this friend, with the best first.
pub fn best_first(here: Island, pin: Pin) -> List<Answer> {
  claim every item: Postable {
    result.any(answer => answer.item == item)
      == (can_post(here, item)
        and any gene: Gene { here.genome(item.id).carries(gene) and pin.still_wants(gene) })
  }

  claim every answer in result {
    every gene: Gene {
      genome = here.genome(answer.item.id)
      is_wanted = genome.carries(gene) and pin.still_wants(gene)
      answer.shown.has(gene) == (is_wanted and genome.shows(gene))
        and answer.hidden.has(gene) == (is_wanted and not genome.shows(gene))
    }
  }

  postables(here)
    .map(item => answer_with(item, here.genome(item.id), pin))
    .filter(answer => answer.shown.size + answer.hidden.size > 0)
    .sorted_by(
      it => (-it.shown.size - it.hidden.size, -it.shown.size, cost_of(it.item), it.item.id)
    )
}

fn answer_with(item: Postable, genome: Genome, pin: Pin) -> Answer {
  claim result.item == item and every gene: Gene {
    is_wanted = genome.carries(gene) and pin.still_wants(gene)
    result.shown.has(gene) == (is_wanted and genome.shows(gene))
      and result.hidden.has(gene) == (is_wanted and not genome.shows(gene))
  }

  claim (result.shown.size + result.hidden.size > 0)
    == any gene: Gene { genome.carries(gene) and pin.still_wants(gene) }

  wanted = genome.genes().filter(gene => pin.still_wants(gene))
  Answer {
    item,
    shown: wanted.filter(gene => genome.shows(gene)),
    hidden: wanted.filter(gene => not genome.shows(gene)),
  }
}

// Wild seed comes before pollen, and pollen before the tin.
fn cost_of(item: Postable) -> Int {
  if item.is_in_tin() { 2 } else if item.kind == :pollen { 1 } else { 0 }
}

// Posts a parcel. If it's for a friend, the forms that it carries are marked sent on their list.
pub fn post(edit here: Island, item: Postable, friend: Isle?) -> Parcel? {
  claim (result is not none) == can_post(old here, item)
  claim if result is some(sent) {
    sent.kind == item.kind and sent.genome == here.genome(item.id) and here.posted.has_row_for(sent)
  }

  claim here.tin == (old here.tin).filter(seed => item.kind == :pollen or seed != item.id)
  claim has_only_posted(old here, here)
  claim every gene: Gene {
    if result is some(sent) and not sent.genome.carries(gene) {
      is_to_hand(here, gene) == is_to_hand(old here, gene)
    }
  }

  claim every other: Parcel {
    here.posted.has(other) == (result == other or (old here).posted.has(other))
      and here.posted.has_row_for(other)
        == (result == other or (old here).posted.has_row_for(other))
  }

  claim if result is some(sent)
      and friend is some(isle)
      and (old here.board).find(isle) is some(was) {
    here.board.find(isle) is some(now) and now.list == was.list and every other: Parcel {
      now.sent.has(other) == (other == sent or was.sent.has(other))
    }
  }

  claim if friend is some(isle) {
    here.has_same_pins_but(isle, old here.board)
  } else {
    here.board == old here.board
  }

  sent = try match item.kind {
    :pollen => here.post_pollen(item.id)
    :seed => here.post_seed(item.id)
  }

  if friend is some(isle) { here.mark_sent(isle, sent) }
  sent
}

// Posting touches nothing but the tin, the log and the lists, and the log only grows.
pub spec fn has_only_posted(before: Island, after: Island) -> Bool {
  identical(after.register, before.register)
    and identical(after.herbarium, before.herbarium)
    and identical(after.beds, before.beds)
    and identical(after.jars, before.jars)
    and identical(after.opened, before.opened)
    and after.day == before.day
    and after.posted.remembers(before.posted)
    and after.posted.keeps_rows_of(before.posted)
}
