// How a plant grows in its bed.
import json { Json }
import ./register { Id }

pub type Stage =
  | seedling
  | dry_bud
  | watered_bud
  | blooming
  | pollinated(father: Id)
  | ripe(father: Id)

pub Stage is Json

pub data Plant is Json { id: Id, stage: Stage }

// Nothing ever dies. A bud that isn't watered just waits.
pub fn Stage.next_morning(self) -> Stage {
  match self {
    :seedling | :dry_bud => :dry_bud
    :watered_bud | :blooming => :blooming
    :pollinated(father) | :ripe(father) => :ripe(father)
  }
}

// A plant that's setting seed keeps its flower, and can still give pollen.
pub fn Plant.is_in_flower(self) -> Bool {
  claim result == (@stage is not :seedling | :dry_bud | :watered_bud)

  @stage is :blooming | :pollinated(_) | :ripe(_)
}

// Returns whose pollen this plant has taken.
pub fn Plant.mate(self) -> Id? {
  claim every father: Id {
    (result == father) == (@stage == :pollinated(father) or @stage == :ripe(father))
  }

  if @stage is :pollinated(father) | :ripe(father) { father } else { none }
}
