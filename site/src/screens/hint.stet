// A line of advice for the garden.
import icons { Icon }
import ../rules/advice { Step }
import ../rules/forms { flower_name, gene_name }
import ../rules/island { Island }
import ../rules/register { Id }
import ../words

pub view Hint(here: Island) {
  <p class="hint">
    <Icon name={icons.feather}/><span>{wording(here, advice.next_step(here))}</span>
  </p>
}

fn wording(here: Island, step: Step) -> Text {
  sailor = here.visit.sailor.label
  match step {
    :harvest => "A pod is ripe. Harvest it, and see what its seeds will be."
    :water => "A bud is drooping. Water it, and it will bloom overnight."
    :sow(seed) => "{title_of(here, seed)} has something that your herbarium needs. Sow it."
    :make_room(seed) =>
      "{title_of(here, seed)} needs a bed. Choose a plant that you can spare, and dig it up."
    :trade => "{sailor} is at the jetty with a gene that you lack, and you have a seed to trade."
    :bring_out(plant, gene) => "{title_of(here, plant)} hides the {gene_name(gene)}. Cross it with its own pollen to bring that out."
    :use_jar(jar) =>
      "The pollen of {title_of(here, jar)} has something new. Cross any flower with it."
    :breed_for_sailor =>
      "{sailor} will trade for any seed that you breed. Cross two flowers to get some."
    :breed_for_next_sailor =>
      "The next sailor will trade for any seed that you breed. Cross two flowers to get some."
    :sleep => "Things are growing. Sleep, and see what the morning brings."
    :sow_wild => "The beds are bare. Sow some wild seed."
    :share => "Leave some pollen in the barrel and swap codes with a friend, or sleep until the next ship comes."
  }
}

fn title_of(here: Island, id: Id) -> Text {
  "{flower_name(here.genome(id))} ({words.number_of(id)})"
}
