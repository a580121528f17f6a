// Leaving pollen or a seed in the barrel, and the code that comes of it.
import icons { Icon }
import ../game
import ../navigation
import ../rules/code
import ../rules/island { Island }
import ../rules/parcel { Parcel }
import ../rules/register { Id }
import ../words
import ./popup { Popup }
import ./postcard { Postcard }
import ./sharing { CodeToSend }
import ./warnings { is_sure, seed_warning }

pub view PostButtons(here: Island, id: Id) {
  if here.is_in_flower(id) { <PostPollen id={id}/> }
  if here.has_seed(id) { <PostSeed here={here} id={id}/> }
}

pub view PostPollen(id: Id, ...button) {
  <button
    aria-label="Post pollen from {words.number_of(id)}"
    on.click={navigation.show(:posted(game.post_pollen(id) else return))}
    ...
  >
    <Icon name={icons.sparkles}/>"Post pollen"
  </button>
}

pub view PostSeed(here: Island, id: Id, ...button) {
  <button aria-label="Post seed {words.number_of(id)}" on.click={await post_seed(here, id)} ...>
    <Icon name={icons.bean}/>"Post seed"
  </button>
}

fn post_seed(here: Island, seed: Id) {
  if not await is_sure("Post it", seed_warning(here, seed)) { return }
  navigation.show(:posted(game.post_seed(seed) else return))
}

pub view Posted(here: Island, sent: Parcel) {
  <Popup title="It’s in the barrel" class="roomy">
    <Postcard sent={sent} collection={here.herbarium}/>
    <p class="aside">
      "Send this code to a friend, or write it on a scrap of paper. Each island that opens it gets "
      "{words.contents_of(sent.kind)} with these very genes."
    </p>
    <CodeToSend written={code.write(sent)}/>
  </Popup>
}
