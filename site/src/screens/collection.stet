// The herbarium: every form of the flower, pressed or still to be found.
import ../art/flower { Bloom, Detail }
import ../navigation
import ../rules/forms { form_name, gene_name, look_of }
import ../rules/genes { Feature, Gene, Genome }
import ../rules/herbarium { Pressing }
import ../rules/island { Island }
import ../rules/sailors
import ./asking { AskButton }

pub view Collection(here: Island) {
  live pressed = here.herbarium.pressings.size
  live held = here.genomes_including_pollen()

  if here.herbarium.is_complete() { <Wreath here={here}/> }
  <section class="sheet herbarium">
    <header>
      <div>
        <h2>"{@pressed} of {genes.gene_count} forms pressed"</h2>
        <p class="aside">
          "A form is pressed when it first blooms here. In each row, a gene hides any that comes after it."
        </p>
      </div>
      <progress aria-label="Forms pressed" max={genes.gene_count} value={@pressed}/>
      <AskButton/>
    </header>
    for feature in Feature.all {
      <div class="shelf" id="shelf-{feature.name}">
        <h3>{feature.label}</h3>
        <ul class="mounts">
          for gene in genes.genes_of(feature) key gene {
            <li>
              if here.herbarium.find(gene) is some(pressing) {
                <Pressed here={here} pressing={pressing}/>
              } else {
                <Missing gene={gene} is_held={gene.is_in(@held)}/>
              }
            </li>
          }
        </ul>
      </div>
    }
  </section>
}

view Pressed(here: Island, pressing: Pressing) {
  <button
    class="plain mount pressed"
    aria-label="{gene_name(pressing.gene)}, pressed on day {pressing.day}"
    on.click={navigation.show(:passport(pressing.plant, none))}
  >
    <Detail feature={pressing.gene.feature} look={look_of(here.genome(pressing.plant))}/>
    <span><strong>{form_name(pressing.gene)}</strong><small>"Day {pressing.day}"</small></span>
  </button>
}

view Missing(gene: Gene, is_held: Bool) {
  <div class="mount missing" class.held={is_held}>
    <Detail feature={gene.feature} look={look_of(Genome.plain_but_for(gene))}/>
    <span>
      <strong>{form_name(gene)}</strong>
      <small>
        if is_held { "You have the gene" } else { "{sailors.carrier_of(gene).label} carries it" }
      </small>
    </span>
  </div>
}

// The last twelve plants to add to the collection stand in a ring.
view Wreath(here: Island) {
  live plants = here.herbarium.contributors()
  live ring = @plants[max(@plants.size - 12, 0)..]
  live last_day = here.herbarium.pressings.last()?.day else here.day

  <section class="sheet triumph">
    <div class="wreath">
      for i, plant in @ring key plant {
        <div style.rotate="{i * 360 / @ring.size}deg"><Bloom genome={here.genome(plant)}/></div>
      }
    </div>
    <div>
      <p class="eyebrow">"By order of the Society of Seafaring Botanists"</p>
      <h2>"The herbarium of {here.home().name()} is complete"</h2>
      <p>
        "It took {@last_day} days. Somewhere there’s an island with only nine genes, so keep the barrel full."
      </p>
    </div>
  </section>
}
