// The seeds that are waiting to be sown.
import ../game
import ../rules/island { Bed, Island }
import ../rules/prospects
import ../rules/register { Id }
import ../words
import ./specimen { Specimen }

pub view Tin(here: Island) {
  <aside class="sheet tin" aria-label="Stores" tabindex="-1">
    <SeedLists here={here} bed={here.empty_bed()}/>
  </aside>
}

// Every seed that could be sown, each with a button that sows it in `bed`.
pub view SeedLists(here: Island, bed: Bed?, on.sow) {
  <section class="seeds">
    <h2>"Seed tin " <small>{here.tin.size.with_noun("seed", "seeds")}</small></h2>
    if here.tin.is_empty() {
      <p class="aside">
        "It’s empty. Cross two flowers, and their pod will be ripe in the morning."
      </p>
    }
    if bed is none {
      <p class="aside">"Every bed is full. Choose a plant to dig it up."</p>
    }
    <ul class="specimens">
      for seed in prospects.seeds_by_promise(here) {
        <Seed here={here} seed={seed} bed={bed} on.sow={on.sow()}/>
      }
    </ul>
  </section>
  <section class="wild-seeds">
    <h2>"Wild seed " <small>"never runs out"</small></h2>
    <ul class="specimens">
      for seed in 0..register.wild_count {
        <Seed here={here} seed={seed} bed={bed} on.sow={on.sow()}/>
      }
    </ul>
  </section>
}

view Seed(here: Island, seed: Id, bed: Bed?, on.sow) {
  <Specimen here={here} id={seed}>
    <button
      class="small"
      aria-label="Sow {words.number_of(seed)}"
      disabled={bed is none}
      on.click={
        game.sow(bed else return, seed)
        on.sow()
      }
    >
      "Sow"
    </button>
  </Specimen>
}
