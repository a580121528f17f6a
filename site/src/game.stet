// The island that's saved in this browser, and the moves that the page makes on it.
import json { Json }
import storage
import ./rules/island { Island }
import ./rules/isles { Isle }

data Save { island: Island? = none }
Save is Json

live save = storage.slot("seed-barrel", Save {})

// This is none until the player has settled somewhere.
pub live current = @save.value.island
pub live is_unreadable = @save.is_unreadable

pub fn settle(home: Isle) {
  @save.change(it => if it.island is none { it.island = Island(home) })
}
