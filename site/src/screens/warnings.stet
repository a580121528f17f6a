// Asks before the player gives up something that would be hard to get back.
import widgets/dialog
import ../rules/island { Island }
import ../rules/prospects
import ../rules/register { Id }
import ../words

pub fn rarity_warning(here: Island, id: Id) -> Text {
  rare = prospects.found_only_in(here, id)
  if rare.is_empty() { "" } else { "It’s the island’s only source of {words.list_genes(rare)}." }
}

// Nobody is asked unless there's something to warn of.
pub fn is_sure(deed: Str, take warning: Text) -> Bool {
  if warning.is_empty() { return true }
  await dialog.confirm(
    "Are you sure?",
    detail: warning.trim(),
    accept: "{deed} anyway",
    is_destructive: true,
  )
}
