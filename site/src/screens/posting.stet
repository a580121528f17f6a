// Leaving pollen or a seed in the barrel, and the code that comes of it.
import icons { Icon }
import ../game
import ../navigation
import ../rules/code
import ../rules/island { Island, Postable }
import ../rules/isles { Isle }
import ../rules/parcel { Parcel }
import ../rules/register { Id }
import ../words
import ./popup { Popup }
import ./postcard { Postcard }
import ./sharing { CodeToSend }
import ./warnings { with_consent }

pub view PostButtons(here: Island, id: Id) {
  if here.is_in_flower(id) {
    <PostButton item={Postable { kind: :pollen, id }}/>
  }
  if here.has_seed(id) {
    <PostButton item={Postable { kind: :seed, id }}/>
  }
}

// With a friend, it marks their list too.
pub view PostButton(item: Postable, friend: Isle? = none, ...button) {
  live number = words.number_of(item.id)

  <button
    aria-label={
      if item.kind == :pollen { "Post pollen from {@number}" } else { "Post seed {@number}" }
    }
    on.click={await post(item, friend)}
    ...
  >
    <Icon name={if item.kind == :pollen { icons.sparkles } else { icons.bean }}/>
    "Post {item.kind.name}"
  </button>
}

fn post(item: Postable, friend: Isle?) {
  await with_consent("Post it", agreed => {
    if game.post(item, friend, agreed) is some(sent) { navigation.show(:posted(sent)) }
  })
}

pub view Posted(here: Island, sent: Parcel) {
  <Popup title="It’s in the barrel" class="roomy">
    <Postcard sent={sent} collection={here.herbarium}/>
    <p class="aside">
      "Send this code to a friend, or write it on a scrap of paper. Each island that opens it gets "
      "{words.contents_of(sent.kind)} with these very genes."
    </p>
    <CodeToSend written={code.write(sent)}/>
  </Popup>
}
