// Asks before the player gives up something that would be hard to get back.
import widgets/dialog
import ../game
import ../rules/genes { Gene }
import ../rules/island { Bed, Island }
import ../rules/prospects
import ../rules/register { Id }
import ../words

pub fn seed_warning(here: Island, seed: Id) -> Text {
  rarity_warning(prospects.lost_with_seed(here, seed))
}

pub fn digging_warning(here: Island, bed: Bed, plant: Id) -> Text {
  pod_warning = if here.beds[bed]?.mate() is none { "" } else { "Its pod will be lost. " }
  pod_warning + rarity_warning(prospects.lost_with_plant(here, bed, plant))
}

fn rarity_warning(rare: [Gene]) -> Text {
  if rare.is_empty() { "" } else { "It’s the island’s only source of {words.list_genes(rare)}." }
}

// Nobody is asked unless there's something to warn of.
pub fn is_sure(deed: Str, take warning: Text) -> Bool {
  if warning.is_empty() { return true }
  await confirm("Are you sure?", warning.trim(), "{deed} anyway")
}

// A yes is only about the island that was asked about. Another tab may have replaced it since.
pub fn confirm(take title: Text, take detail: Text, take accept: Text) -> Bool {
  asked_about = game.landing
  is_agreed = await dialog.confirm(title, detail: detail, accept: accept, is_destructive: true)
  game.catch_up()
  is_agreed and game.landing == asked_about
}
