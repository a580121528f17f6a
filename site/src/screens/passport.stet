// A plant's passport: its genes, the islands that its line has visited, and its ancestors.
import icons { Icon }
import ../art/flower { Portrait }
import ../art/stamp { Stamps }
import ../game
import ../navigation
import ../rules/forms { flower_name, form_name }
import ../rules/genes { Feature, Gene, Genome }
import ../rules/herbarium { Herbarium }
import ../rules/island { Bed, Island }
import ../rules/register { Id }
import ../words
import ./pedigree { Pedigree }
import ./popup { Popup }
import ./posting
import ./warnings { with_consent }

// `bed` is where the holder is growing, if that's where its passport was opened.
pub view PassportPopup(here: Island, holder: Id, bed: Bed?) {
  // These are the ancestors that have been followed back from the holder.
  var trail = List<Id>()
  live id = @trail.last() else holder
  live passport = here.passport(@id)

  <Popup title={flower_name(@passport.genome)} class="passport">
    <div class="spread" tabindex="-1">
      <div class="leaf bearer">
        <p class="eyebrow">"Plant passport · {words.number_of(@id)}"</p>
        <Portrait genome={@passport.genome}/>
        <Genes genome={@passport.genome} collection={here.herbarium}/>
        <p class="provenance">"{words.origin_of(@passport)} · {words.generation_of(@passport)}"</p>
      </div>
      <div class="leaf">
        <h3 class="eyebrow">"Islands that its line has visited"</h3>
        <Stamps route={@passport.route}/>
        <h3 class="eyebrow">"Ancestry"</h3>
        <Pedigree here={here} id={@id} on.choose={@trail.push(value)}/>
      </div>
    </div>
    <div class="row">
      if @trail.is_empty() {
        <posting.PostButtons here={here} id={holder}/>
        <Disposal here={here} id={holder} bed={bed}/>
      } else {
        <button on.click={_ = @trail.pop()}><Icon name={icons.arrow_left}/>"Back"</button>
      }
    </div>
  </Popup>
}

pub view Genes(genome: Genome, collection: Herbarium) {
  <dl class="genes">
    for feature in Feature.all {
      (shown, hidden) = (genome.shown(feature), genome.hidden(feature))
      <div>
        <dt>{feature.label}</dt>
        <dd>
          <Form gene={shown} collection={collection}/>
          if hidden != shown {
            <small>" hides " <Form gene={hidden} collection={collection}/></small>
          }
        </dd>
      </div>
    }
  </dl>
}

view Form(gene: Gene, collection: Herbarium) {
  if collection.has(gene) {
    {form_name(gene)}
  } else {
    <mark title="Not in your herbarium">{form_name(gene)}</mark>
  }
}

view Disposal(here: Island, id: Id, bed: Bed?) {
  if bed is some(bed_number) {
    <button class="ghost end" on.click={await dig_up(bed_number, id)}>
      <Icon name={icons.shovel}/>"Dig up"
    </button>
  } else if here.tin.has(id) {
    <button class="ghost end" on.click={await scatter(id)}>
      <Icon name={icons.wind}/>"Scatter"
    </button>
  }
}

fn dig_up(bed: Bed, id: Id) {
  await with_consent("Dig up", agreed => {
    game.dig_up(bed, id, agreed)
    navigation.return_to(bed)
  })
}

fn scatter(seed: Id) {
  await with_consent("Scatter", agreed => {
    game.scatter([seed], agreed)
    navigation.close_popup()
  })
}
