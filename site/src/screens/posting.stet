// Leaving pollen or a seed in the barrel, and the code that comes of it.
import browser
import icons { Icon }
import ../game
import ../navigation
import ../rules/code
import ../rules/island { Island }
import ../rules/parcel { Parcel }
import ../rules/register { Id }
import ../words
import ./popup { Popup }
import ./postcard { Postcard }
import ./warnings { is_sure, seed_warning }

pub view PostButtons(here: Island, id: Id) {
  if here.is_in_flower(id) { <PostPollen id={id}/> }
  if here.has_seed(id) { <PostSeed here={here} id={id}/> }
}

pub view PostPollen(id: Id, ...button) {
  <button
    aria-label="Post pollen from {words.number_of(id)}"
    on.click={navigation.show(:posted(game.post_pollen(id) else return))}
    ...
  >
    <Icon name={icons.sparkles}/>"Post pollen"
  </button>
}

pub view PostSeed(here: Island, id: Id, ...button) {
  <button aria-label="Post seed {words.number_of(id)}" on.click={await post_seed(here, id)} ...>
    <Icon name={icons.bean}/>"Post seed"
  </button>
}

fn post_seed(here: Island, seed: Id) {
  if not await is_sure("Post it", seed_warning(here, seed)) { return }
  navigation.show(:posted(game.post_seed(seed) else return))
}

// The page opens the barrel at whatever code follows the # in its address.
fn link_to(written: Str) -> Text { "{browser.window.location.href.cut('#').0}#{written}" }

pub view Posted(here: Island, sent: Parcel) {
  live written = code.write(sent)
  var notice = ""

  fn copy_text(take text: Text, what: Literal) {
    is_copied = await Clipboard.write(text)
    @notice = if is_copied {
      "The {what} is copied."
    } else {
      "This browser won’t copy it, so select the code instead."
    }
  }

  <Popup title="It’s in the barrel" class="roomy">
    <Postcard sent={sent} collection={here.herbarium}/>
    <p class="aside">
      "Send this code to a friend, or write it on a scrap of paper. Each island that opens it gets "
      "{words.contents_of(sent.kind)} with these very genes."
    </p>
    <p class="code written">{@written}</p>
    <div class="row">
      <button class="primary" on.click={await copy_text(@written, "code")}>
        <Icon name={icons.copy_icon}/>"Copy code"
      </button>
      <button on.click={await copy_text(link_to(@written), "link")}>
        <Icon name={icons.link}/>"Copy link"
      </button>
      <span class="aside" role="status">{@notice}</span>
    </div>
  </Popup>
}
