// Answering a whole want list at once.
import ./answers { Answer }
import ./genes { Gene }
import ./island { Island, Postable }
import ./isles { Isle }
import ./losses
import ./parcel { Parcel }
import ./register { Id }

pub data Packed { answer: Answer, parcel: Parcel }

// The forms that are held back are ready, but only in seeds that the island can't spare.
pub data Bundle { friend: Isle, contents: List<Packed>, held_back: List<Gene> }

// Returns what would be posted. Packing a copy of the island means that the two can't differ.
pub fn bundle_for(here: Island, friend: Isle) -> Bundle {
  var trial = copy here
  pack(edit trial, friend)
}

// Returns false, and posts nothing, if this is no longer just what would be packed.
pub fn post(edit here: Island, agreed: Bundle) -> Bool {
  claim result == (bundle_for(old here, agreed.friend) == agreed)
  claim if result {
    is_posted(agreed.friend, agreed.contents, old here, here)
  } else {
    identical(here, old here)
  }

  // A bundle never costs the last plant or seed with a form that hasn't been pressed.
  claim keeps_every_need(old here, here)

  // It carries every ready form that it doesn't name as held back.
  claim if result {
    every gene: Gene {
      agreed.held_back.has(gene)
        == (is_ready(old here, agreed.friend, gene) and not carries(agreed.contents, gene))
    }
  }

  // And it holds back no more than it has to.
  claim if result {
    every gene in agreed.held_back { is_only_in_last_seeds(here, gene) }
  }

  var trial = copy here
  if pack(edit trial, agreed.friend) != agreed { return false }
  here = trial
  true
}

fn pack(edit here: Island, friend: Isle) -> Bundle {
  claim result.friend == friend and is_posted(friend, result.contents, old here, here)
  claim keeps_every_need(old here, here)
  claim every gene: Gene {
    result.held_back.has(gene)
      == (is_ready(old here, friend, gene) and not carries(result.contents, gene))
  }

  claim every gene in result.held_back { is_only_in_last_seeds(here, gene) }

  var contents = List<Packed>()
  while next_answer(here, friend) is some(answer) {
    invariant is_posted(friend, contents, old here, here) and keeps_every_need(old here, here)
    invariant every gene: Gene {
      is_ready(here, friend, gene)
        == (is_ready(old here, friend, gene) and not carries(contents, gene))
    }

    contents.push(Packed { answer, parcel: post_answer(edit here, answer.item, friend) })
  }

  Bundle { friend, contents, held_back: ready_forms(here, friend) }
}

fn post_answer(edit here: Island, item: Postable, friend: Isle) -> Parcel {
  proved require can_spare(here, item) and here.board.find(friend) is not none
  claim every other: Parcel {
    is_marked(here, friend, other) == (other == result or is_marked(old here, friend, other))
  }

  claim keeps_every_need(old here, here)
  claim every gene: Gene {
    is_ready(here, friend, gene)
      == (is_ready(old here, friend, gene) and not result.genome.carries(gene))
  }

  spec before = here
  sent = answers.post(edit here, item, friend) else panic("every answer can be posted")

  // The same plants and seeds are left as after the scattering that `can_spare` tried.
  prove identical(here.beds, before.beds) and identical(here.register, before.register)
  prove every id: Id {
    here.tin.has(id) == (before.tin.has(id) and not (item.kind == :seed and id == item.id))
  }

  prove every gene: Gene { not here.has_lost_last(gene, before) }

  sent
}

// Posting a seed costs what scattering it does, as both just take it from the tin. This tries the
// scattering, on a copy, since that needn't pack a parcel or search the log.
fn can_spare(here: Island, item: Postable) -> Bool {
  claim result
    or (item.kind == :seed and item.id >= register.wild_count and is_last_source(here, item.id))

  if not item.is_in_tin() { return true }
  var after = copy here
  after.scatter([item.id])
  losses.last_sources_lost(here, after).is_empty()
}

// The seeds that were taken earlier have left the tin, so this one is judged together with them.
fn next_answer(here: Island, friend: Isle) -> Answer? {
  claim if result is some(answer) {
    can_spare(here, answer.item) and here.board.find(friend) is not none
  }

  claim if result is none {
    every gene: Gene {
      if is_ready(here, friend, gene) { is_only_in_last_seeds(here, gene) }
    }
  }

  answers.best_first(here, try here.board.find(friend))
    .first_where(answer => can_spare(here, answer.item))
}

fn ready_forms(here: Island, friend: Isle) -> List<Gene> {
  claim every gene: Gene { result.has(gene) == is_ready(here, friend, gene) }

  pin = here.board.find(friend) else return []
  answers.standings(here, pin)
    .filter(wanted => wanted.standing == :ready)
    .map(wanted => wanted.gene)
}

pub spec fn keeps_every_need(before: Island, after: Island) -> Bool {
  every gene: Gene {
    not after.has_lost_last(gene, before)
      and if before.has_gene(gene) and not before.herbarium.has(gene) { after.has_gene(gene) }
  }
}

// All that could be posted with this gene is a seed in the tin, and the last with some need.
spec fn is_only_in_last_seeds(here: Island, gene: Gene) -> Bool {
  every item: Postable {
    if answers.can_post(here, item) and here.genome(item.id).carries(gene) {
      item.kind == :seed and here.tin.has(item.id) and is_last_source(here, item.id)
    }
  }
}

spec fn is_last_source(here: Island, seed: Id) -> Bool {
  any gene: Gene {
    not here.herbarium.has(gene)
      and here.has_plant_or_seed_with(gene)
      and every other, passport in here.register.passports {
        other == seed or not here.is_plant_or_seed(other) or not passport.genome.carries(gene)
      }
  }
}

spec fn carries(contents: [Packed], gene: Gene) -> Bool {
  any packed in contents { packed.parcel.genome.carries(gene) }
}

// The friend still wants this form, and something that could be posted carries it.
spec fn is_ready(here: Island, friend: Isle, gene: Gene) -> Bool {
  here.board.find(friend) is some(pin) and pin.still_wants(gene) and answers.is_to_hand(here, gene)
}

// Just these parcels have gone in the log and on that friend's list, and just these seeds have left
// the tin.
pub spec fn is_posted(friend: Isle, contents: [Packed], before: Island, after: Island) -> Bool {
  (every packed in contents {
    packed.parcel.kind == packed.answer.item.kind
      and packed.answer.item.id < before.register.size()
      and packed.parcel.genome == before.register.passports[packed.answer.item.id].genome
      and after.posted.has_row_for(packed.parcel)
      and is_marked(after, friend, packed.parcel)
  })
    and answers.has_only_posted(before, after)
    and (every other: Parcel {
      contents.any(it => it.parcel == other)
        or (after.posted.has(other) == before.posted.has(other)
          and after.posted.has_row_for(other) == before.posted.has_row_for(other)
          and is_marked(after, friend, other) == is_marked(before, friend, other))
    })
    and after.has_same_pins_but(friend, before.board)
    and every seed: Id {
      after.tin.has(seed)
        == (before.tin.has(seed)
          and not contents.any(it => it.answer.item == Postable { kind: :seed, id: seed }))
    }
}

spec fn is_marked(here: Island, friend: Isle, sent: Parcel) -> Bool {
  here.board.find(friend) is some(pin) and pin.sent.has(sent)
}
