// What a move costs an island that would be hard to get back.
import ./genes { Gene, Genome }
import ./herbarium { Herbarium }
import ./island { Bed, Island }
import ./register { Id }

// A pod's seeds are only drawn at its harvest, so another with the same parents is as good.
pub data Pod { bed: Bed, father: Id }

// The forms are those that haven't been pressed. Nothing at all has the ones that are gone.
pub data Loss { gone: List<Gene> = [], left_in_pollen: List<Gene> = [], pods: List<Pod> = [] }

pub fn Loss.names(self, gene: Gene) -> Bool { @gone.has(gene) or @left_in_pollen.has(gene) }

// A form counts as named whether or not pollen was to be left.
pub fn Loss.covers(self, other: Loss) -> Bool {
  claim result
    == ((every gene: Gene {
      if other.names(gene) { @names(gene) }
    }) and every pod in other.pods { @pods.has(pod) })

  (other.gone + other.left_in_pollen).all(gene => @names(gene))
    and other.pods.all(pod => @pods.has(pod))
}

pub fn between(before: Island, after: Island) -> Loss {
  claim every gene: Gene {
    result.gone.has(gene)
      == (not before.herbarium.has(gene) and before.has_gene(gene) and not after.has_gene(gene))
  }

  claim every gene: Gene {
    result.left_in_pollen.has(gene) == (after.has_lost_last(gene, before) and after.has_gene(gene))
  }

  claim every pod: Pod { result.pods.has(pod) == is_dug_up(pod, before, after) }

  // A form's last plant or seed never goes unnamed, and no form that still has one is named.
  claim every gene: Gene {
    if after.has_lost_last(gene, before) { result.names(gene) }
  }

  claim every gene: Gene {
    if result.names(gene) { not after.has_plant_or_seed_with(gene) }
  }

  gone = needs_dropped(
    before.genomes_including_pollen(),
    after.genomes_including_pollen(),
    before.herbarium,
  )
  Loss {
    left_in_pollen: last_sources_lost(before, after).filter(gene => not gone.has(gene)),
    gone,
    pods: pods_on(before).filter(pod => after.beds[pod.bed] is none),
  }
}

pub fn last_sources_lost(before: Island, after: Island) -> List<Gene> {
  claim every gene: Gene { result.has(gene) == after.has_lost_last(gene, before) }

  needs_dropped(
    before.genomes_excluding_pollen(),
    after.genomes_excluding_pollen(),
    before.herbarium,
  )
}

fn needs_dropped(had: [Genome], has: [Genome], collection: Herbarium) -> List<Gene> {
  genes.all_genes()
    .filter(gene => not collection.has(gene) and gene.is_in(had) and not gene.is_in(has))
}

// No form has lost its last plant or seed, and no pod has been dug up, unless `agreed` names it.
pub spec fn costs_only(agreed: Loss, before: Island, after: Island) -> Bool {
  (every gene: Gene {
    if after.has_lost_last(gene, before) { agreed.names(gene) }
  })
    and every pod: Pod {
      if is_dug_up(pod, before, after) { agreed.pods.has(pod) }
    }
}

spec fn is_dug_up(pod: Pod, before: Island, after: Island) -> Bool {
  before.beds[pod.bed]?.mate() == pod.father and after.beds[pod.bed] is none
}

fn pods_on(here: Island) -> List<Pod> {
  claim every pod: Pod {
    result.has(pod) == (here.beds[pod.bed]?.mate() == pod.father)
  }

  var pods = List<Pod>()
  for bed in 0..island.bed_count {
    if here.beds[bed]?.mate() is some(father) { pods.push(Pod { bed, father }) }
  }

  pods
}
