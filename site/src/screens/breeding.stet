// The popups that take a plant from seed to seed.
import ../art/flower { Bloom }
import ../game
import ../navigation
import ../rules/forms { flower_name, gene_name }
import ../rules/island { Bed, Island }
import ../rules/prospects { Chance, Donor }
import ../rules/register { Id }
import ../words
import ./popup { Popup }
import ./specimen { NewForms, Specimen }
import ./tin { SeedLists }

pub view Sowing(here: Island, bed: Bed) {
  <Popup title="Sow a seed">
    <SeedLists here={here} bed={bed} on.sow={navigation.return_to(bed)}/>
  </Popup>
}

pub view Crossing(here: Island, bed: Bed, mother: Id) {
  <Popup title="Cross a flower">
    <ul class="specimens mother"><Specimen here={here} id={mother}/></ul>
    <p class="aside">
      "Choose the pollen to dust it with. Each seed gets one gene of every pair from each parent."
    </p>
    <ul class="specimens donors">
      for donor in prospects.donors_for(here, mother) {
        <Specimen here={here} id={donor.id} note={describe(donor, mother)}>
          view labels() { <Chances chances={donor.chances}/> }
          <button
            class="small"
            aria-label="Use pollen from {words.number_of(donor.id)}"
            on.click={
              game.pollinate(bed, donor.id)
              navigation.return_to(bed)
            }
          >
            "Use pollen"
          </button>
        </Specimen>
      }
    </ul>
  </Popup>
}

fn describe(donor: Donor, mother: Id) -> Text {
  if donor.pinches is some(pinches) { return "Jar with {words.pinches(pinches)}" }
  if donor.id == mother { "Its own pollen" } else { "In the garden" }
}

view Chances(chances: [Chance]) {
  <div class="labels">
    for chance in chances {
      match chance.quarters {
        0 => <span class="label hides">"May hide {gene_name(chance.gene)}"</span>
        4 => <span class="label new">"{gene_name(chance.gene)}: every seed"</span>
        else => <span class="label new">"{gene_name(chance.gene)}: {chance.quarters} in 4"</span>
      }
    }
  </div>
}

pub view Harvest(here: Island, seeds: [Id]) {
  <Popup title="The pod held {seeds.size} seeds" class="roomy">
    <p class="aside">"They’re in your tin now. This is how each will bloom."</p>
    <ul class="packets">
      for seed in seeds { <Packet here={here} seed={seed}/> }
    </ul>
  </Popup>
}

view Packet(here: Island, seed: Id) {
  live genome = here.genome(seed)

  <li class="packet">
    <p class="eyebrow">{words.number_of(seed)}</p>
    <Bloom genome={@genome}/>
    <strong>{flower_name(@genome)}</strong>
    <NewForms genome={@genome} collection={here.herbarium}/>
    <button
      class="small"
      aria-label="Sow {words.number_of(seed)} now"
      disabled={here.empty_bed() is none or not here.has_seed(seed)}
      on.click={game.sow(here.empty_bed() else return, seed)}
    >
      if not here.has_seed(seed) {
        "Sown"
      } else if here.empty_bed() is none {
        "No empty bed"
      } else {
        "Sow now"
      }
    </button>
  </li>
}
