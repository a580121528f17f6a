// What the seeds and crosses on an island could add to its herbarium.
import ./genes { Gene, Genome }
import ./herbarium { Herbarium }
import ./island { Island }
import ./register { Id }

// The forms that a plant has and the herbarium doesn't.
pub data News { shown: List<Gene>, hidden: List<Gene> }

pub fn news_in(genome: Genome, collection: Herbarium) -> News {
  needed = collection.needed_in(genome)
  News {
    shown: needed.filter(gene => genome.shows(gene)),
    hidden: needed.filter(gene => not genome.shows(gene)),
  }
}

// Returns the tin's seeds, with those that show new forms first, and then those that hide them.
pub fn seeds_by_promise(here: Island) -> List<Id> {
  claim is_permutation(result, here.tin)

  here.tin.sorted_by(seed => {
    news = news_in(here.genome(seed), here.herbarium)
    (-news.shown.size, -news.hidden.size, -seed)
  })
}

// Returns the home-bred seeds that have nothing for the herbarium.
pub fn spare_seeds(here: Island) -> List<Id> {
  // Tidying the tin never throws away a form that's still needed, or a friend's gift.
  claim every seed in result {
    here.passport(seed).origin is :bred(_, _) and every gene: Gene {
      if here.genome(seed).carries(gene) { here.herbarium.has(gene) }
    }
  }

  // And it finds all the others.
  claim every seed in here.tin {
    result.has(seed) or here.passport(seed).origin is not :bred(_, _) or any gene: Gene {
      here.genome(seed).carries(gene) and not here.herbarium.has(gene)
    }
  }

  here.tin.filter(
    seed => here.passport(seed).origin is :bred(_, _)
      and here.herbarium.needed_in(here.genome(seed)).is_empty()
  )
}

// How many seeds in four will show a gene. If none will, some may still hide it.
pub data Chance { key gene: Gene, quarters: Int }

// Somewhere to get pollen, and the chance of each new form from it.
pub data Donor { key id: Id, pinches: Int?, chances: List<Chance> }

// Returns every flower and jar that could pollinate `mother`, with the likeliest to give a new form
// first.
pub fn donors_for(here: Island, mother: Id) -> List<Donor> {
  var donors = here.jars.map(jar => Donor {
    id: jar.id,
    pinches: jar.pinches,
    chances: chances(here, mother, jar.id),
  })

  for id in here.flowers() {
    donors.push(Donor { id, pinches: none, chances: chances(here, mother, id) })
  }

  donors.sort_by(
    donor => (
      -donor.chances.sum(chance => chance.quarters),
      -donor.chances.size,
      donor.id == mother,
    )
  )
  donors
}

fn chances(here: Island, mother: Id, father: Id) -> List<Chance> {
  (hers, his) = (here.genome(mother), here.genome(father))
  genes.all_genes()
    .filter(gene => (hers.carries(gene) or his.carries(gene)) and not here.herbarium.has(gene))
    .map(gene => Chance { gene, quarters: genes.quarters_showing(hers, his, gene) })
    .sorted_by(chance => -chance.quarters)
}
