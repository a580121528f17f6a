// What an island could send in answer to a friend's want list.
import ./board { Pin }
import ./genes { Gene, Genome }
import ./island { Island }
import ./parcel { Parcel }
import ./register { Id, wild_count }

// Rows that tie are listed in this order.
pub type Source = wild_seed | pollen | tin

pub data Postable { source: Source, id: Id }

pub fn postables(here: Island) -> List<Postable> {
  claim every item: Postable { result.has(item) == can_post(here, item) }

  List.filled_by(wild_count, id => Postable { source: :wild_seed, id })
    + here.flowers().map(id => Postable { source: :pollen, id })
    + here.tin.map(id => Postable { source: :tin, id })
}

pub spec fn can_post(here: Island, item: Postable) -> Bool {
  match item.source {
    :wild_seed => item.id < wild_count
    :pollen => here.is_in_flower(item.id)
    :tin => here.tin.has(item.id)
  }
}

// Something that could be posted carries this gene.
pub spec fn is_to_hand(here: Island, gene: Gene) -> Bool {
  any id, passport in here.register.passports {
    (here.has_seed(id) or here.is_in_flower(id)) and passport.genome.carries(gene)
  }
}

pub type Standing = sent(Parcel) | ready | not_ready | not_here

pub data Wanted { key gene: Gene, standing: Standing }

// Returns how each form on a list stands.
pub fn standings(here: Island, pin: Pin) -> List<Wanted> {
  claim result.map(wanted => wanted.gene) == pin.list.forms()
  claim every wanted in result {
    match wanted.standing {
      :sent(sent) => pin.sent.has(sent) and sent.genome.carries(wanted.gene)
      :ready => pin.still_wants(wanted.gene) and is_to_hand(here, wanted.gene)
      :not_ready => pin.still_wants(wanted.gene)
        and not is_to_hand(here, wanted.gene)
        and here.has_gene(wanted.gene)
      :not_here => pin.still_wants(wanted.gene) and not here.has_gene(wanted.gene)
    }
  }

  (to_hand, held) = (postables(here).map(item => here.genome(item.id)), here.held())
  pin.list.forms().map(gene => Wanted { gene, standing: standing_of(gene, pin, to_hand, held) })
}

fn standing_of(gene: Gene, pin: Pin, to_hand: [Genome], held: [Genome]) -> Standing {
  if pin.sent_with(gene) is some(sent) { return :sent(sent) }
  if to_hand.any(genome => genome.carries(gene)) { return :ready }
  if held.any(genome => genome.carries(gene)) { :not_ready } else { :not_here }
}
