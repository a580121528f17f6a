// The island's flower beds.
import icons { Icon }
import ../art/crew { Ship }
import ../art/growing { EmptyBed, PlantedBed }
import ../art/scenery { Barrel, Seascape }
import ../game
import ../navigation
import ../rules/forms { flower_name, look_of }
import ../rules/island { Bed, Island }
import ../rules/plants { Plant }
import ./hint { Hint }
import ./tin { Tin }

pub view Garden(here: Island) {
  // The sun comes up on each new day, but not when the player only returns to this screen.
  var first_day = here.day

  <div class="garden">
    <Hint here={here}/>
    <div class="scene">
      <Seascape/>
      <Landmarks here={here}/>
      <ul class="beds" aria-label="Flower beds">
        for bed in 0..island.bed_count {
          <li class="bed" id="bed-{bed + 1}" tabindex="-1">
            if here.beds[bed] is some(plant) {
              <Growing here={here} bed={bed} plant={plant}/>
            } else {
              <Fallow bed={bed}/>
            }
          </li>
        }
      </ul>
      if here.day != @first_day { <div class="dawn" key={here.day}></div> }
    </div>
    <Tin here={here}/>
  </div>
}

view Landmarks(here: Island) {
  <button
    class="plain landmark on-shore"
    aria-label="Go to the mail barrel"
    title="The mail barrel"
    on.click={navigation.go_to(:barrel)}
  >
    <Barrel/>
  </button>
  <button
    class="plain landmark at-anchor"
    key={here.visit.sailor}
    aria-label="Hail {here.visit.sailor.label}"
    title="Hail {here.visit.sailor.label}"
    on.click={navigation.go_to(:jetty)}
  >
    <Ship sailor={here.visit.sailor}/>
  </button>
}

view Fallow(bed: Bed) {
  <EmptyBed/>
  <button
    class="chore quiet"
    aria-label="Sow bed {bed + 1}"
    on.click={navigation.show(:sowing(bed))}
  >
    <Icon name={icons.sprout}/>"Sow"
  </button>
}

view Growing(here: Island, bed: Bed, plant: Plant) {
  live genome = here.genome(plant.id)

  <button
    class="plain"
    aria-label="Bed {bed + 1}: {flower_name(@genome)}"
    on.click={navigation.show(:passport(plant.id, bed))}
  >
    <PlantedBed look={look_of(@genome)} stage={plant.stage}/>
    if not here.herbarium.needed_in(@genome).is_empty() {
      <span class="promise" title="It has a form that your herbarium needs">"✦"</span>
    }
  </button>
  match plant.stage {
    :seedling => <span class="waiting">"Sprouting"</span>
    :dry_bud => <button
      class="chore water"
      aria-label="Water bed {bed + 1}"
      on.click={game.water(bed)}
    >
      <Icon name={icons.droplet}/>"Water"
    </button>
    :watered_bud => <span class="waiting">"Watered"</span>
    :blooming => <button
      class="chore"
      aria-label="Cross bed {bed + 1}"
      on.click={navigation.show(:crossing(bed, plant.id))}
    >
      <Icon name={icons.shuffle}/>"Cross"
    </button>
    :pollinated(_) => <span class="waiting">"Setting seed"</span>
    :ripe(_) => <button
      class="chore harvest"
      aria-label="Harvest bed {bed + 1}"
      on.click={harvest(bed)}
    >
      <Icon name={icons.bean}/>"Harvest"
    </button>
  }
}

fn harvest(bed: Bed) {
  seeds = game.harvest(bed)
  if not seeds.is_empty() { navigation.show(:harvest(seeds)) }
}
