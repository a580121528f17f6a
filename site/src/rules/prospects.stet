// What the seeds and crosses on an island could add to its herbarium.
import ./genes { Gene, Genome }
import ./herbarium { Herbarium }
import ./island { Island }
import ./register { Id }

// The forms that a plant has and the herbarium doesn't.
pub data News { shown: List<Gene>, hidden: List<Gene> }

pub fn news_in(genome: Genome, collection: Herbarium) -> News {
  wanted = collection.wanted_in(genome)
  News {
    shown: wanted.filter(gene => genome.shows(gene)),
    hidden: wanted.filter(gene => not genome.shows(gene)),
  }
}

// Returns the tin's seeds, with those that show new forms first, and then those that hide them.
pub fn seeds_by_promise(here: Island) -> List<Id> {
  claim is_permutation(result, here.tin)

  here.tin.sorted_by(seed => {
    news = news_in(here.genome(seed), here.herbarium)
    (-news.shown.size, -news.hidden.size, -seed)
  })
}
