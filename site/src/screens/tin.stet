// The seeds and the pollen that are waiting to be used.
import ../game
import ../rules/island { Bed, Island }
import ../rules/prospects
import ../rules/register { Id }
import ../words
import ./questions
import ./specimen { Specimen }

pub view Tin(here: Island) {
  <aside class="sheet tin" aria-label="Stores" tabindex="-1">
    if not here.jars.is_empty() { <Jars here={here}/> }
    <SeedLists here={here} bed={here.empty_bed()}/>
  </aside>
}

view Jars(here: Island) {
  <section class="jars">
    <h2>"Pollen " <small>"to use when you cross a flower"</small></h2>
    <ul class="specimens">
      for jar in here.jars {
        <Specimen here={here} id={jar.id} has_passport>
          <span class="aside pinches">{words.pinches(jar.pinches)}</span>
        </Specimen>
      }
    </ul>
  </section>
}

// Every seed that could be sown, each with a button that sows it in `bed`.
pub view SeedLists(here: Island, bed: Bed?, on.sow) {
  live spares = prospects.spare_seeds(here)

  <section class="seeds">
    <h2>"Seed tin " <small>{here.tin.size.with_noun("seed", "seeds")}</small></h2>
    if here.tin.is_empty() {
      <p class="aside">
        "It’s empty. Cross two flowers, and their pod will be ripe in the morning."
      </p>
    }
    if bed is none {
      <p class="aside">"Every bed is full. Choose a plant to dig it up."</p>
    }
    if @spares.size > 1 {
      <button class="link" on.click={await scatter_spares(@spares)}>
        "Scatter {@spares.size} spare seeds"
      </button>
    }
    <ul class="specimens">
      for seed in prospects.seeds_by_promise(here) row_height 72 {
        <Seed here={here} seed={seed} bed={bed} on.sow={on.sow()}/>
      }
    </ul>
  </section>
  <section class="wild-seeds">
    <h2>"Wild seed " <small>"never runs out"</small></h2>
    <ul class="specimens">
      for seed in 0..register.wild_count {
        <Seed here={here} seed={seed} bed={bed} on.sow={on.sow()}/>
      }
    </ul>
  </section>
}

fn scatter_spares(take spares: List<Id>) {
  title = "Scatter {spares.size} seeds to the wind?"
  detail = "You bred them, and every form that they carry is in your herbarium. Sailors take such seeds in trade."
  agreed = await questions.confirm(title, detail, "Scatter") else return
  game.scatter_spares(spares, agreed)
}

view Seed(here: Island, seed: Id, bed: Bed?, on.sow) {
  <Specimen here={here} id={seed} has_passport>
    <button
      class="small"
      aria-label="Sow {words.number_of(seed)}"
      disabled={bed is none}
      on.click={
        game.sow(bed else return, seed)
        on.sow()
      }
    >
      "Sow"
    </button>
  </Specimen>
}
