// Asks before the player gives up something that would be hard to get back.
import widgets/dialog
import ../game
import ../rules/island { Bed, Island }
import ../rules/losses { Loss }
import ../rules/parcel { Parcel }
import ../rules/register { Id }
import ../words

pub fn seed_warning(here: Island, seed: Id) -> Text {
  warning_of(losses.cost_of(here, it => it.scatter([seed])))
}

pub fn trading_warning(here: Island, payment: Id, offer: Parcel) -> Text {
  warning_of(losses.cost_of(here, it => it.trade(payment, offer)))
}

pub fn digging_warning(here: Island, bed: Bed, plant: Id) -> Text {
  warning_of(losses.cost_of(here, it => it.dig_up(bed, plant)))
}

fn warning_of(loss: Loss) -> Text {
  var sentences = List<Text>()
  if not loss.pods.is_empty() { sentences.push("Its pod will be lost.") }
  if not loss.gone.is_empty() {
    sentences.push("It’s the island’s only source of {words.list_genes(loss.gone)}.")
  }

  if not loss.left_in_pollen.is_empty() {
    sentences.push("It’s the last plant or seed with {words.list_genes(loss.left_in_pollen)}.")
    sentences.push("Only pollen would be left, and its seeds might not inherit that.")
  }

  sentences.join(" ")
}

// Nobody is asked unless there's something to warn of.
pub fn is_sure(deed: Str, take warning: Text) -> Bool {
  if warning.is_empty() { return true }
  await confirm("Are you sure?", warning, "{deed} anyway")
}

// A yes is only about the island that was asked about. Another tab may have replaced it since.
pub fn confirm(take title: Text, take detail: Text, take accept: Text) -> Bool {
  asked_about = game.landing
  is_agreed = await dialog.confirm(title, detail: detail, accept: accept, is_destructive: true)
  game.catch_up()
  is_agreed and game.landing == asked_about
}
