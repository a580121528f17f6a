// A plant, a seed or a jar of pollen, as a row of a list.
import ../art/flower { Bloom }
import ../navigation
import ../rules/answers { Answer }
import ../rules/forms { flower_name, gene_name }
import ../rules/genes { Genome }
import ../rules/herbarium { Herbarium }
import ../rules/island { Island }
import ../rules/prospects
import ../rules/register { Id }
import ../words

// The children are the row's buttons. Unless they're given, the labels name its new forms.
pub view Specimen(
  here: Island,
  id: Id,
  note: Str? = none,
  has_passport: Bool = false,
  labels: view() = view() {
    <NewForms genome={here.genome(id)} collection={here.herbarium}/>
  },
  children: view() = view() {},
) {
  live genome = here.genome(id)

  <li class="specimen">
    if has_passport {
      <PassportButton here={here} id={id}/>
    } else {
      <div class="thumbnail"><Bloom genome={@genome}/></div>
    }
    <div class="specimen-words">
      <strong>{flower_name(@genome)}</strong>
      <small>"{words.number_of(id)} · {note else words.origin_of(here.passport(id))}"</small>
      labels()
    </div>
    children()
  </li>
}

pub view PassportButton(here: Island, id: Id) {
  <button
    class="plain thumbnail"
    aria-label="Passport {words.number_of(id)}"
    title="See its passport"
    on.click={navigation.show(:passport(id, none))}
  >
    <Bloom genome={here.genome(id)}/>
  </button>
}

pub view NewForms(genome: Genome, collection: Herbarium) {
  live news = prospects.news_in(genome, collection)

  <div class="labels">
    for gene in @news.shown key gene { <span class="label new">"New: {gene_name(gene)}"</span> }
    for gene in @news.hidden key gene { <span class="label hides">"Hides {gene_name(gene)}"</span> }
  </div>
}

// A friend's forms aren't gold, as that's for the ones that this island needs.
pub view WantedForms(answer: Answer) {
  <div class="labels">
    for gene in answer.shown key gene {
      <span class="label wanted">"Shows {gene_name(gene)}"</span>
    }
    for gene in answer.hidden key gene {
      <span class="label wanted unseen">"Hides {gene_name(gene)}"</span>
    }
  </div>
}
