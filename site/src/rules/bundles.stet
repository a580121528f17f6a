// Answering a whole want list at once.
import ./answers { Row }
import ./genes { Gene }
import ./island { Island }
import ./isles { Isle }
import ./parcel { Parcel }
import ./prospects

pub data Packed { row: Row, parcel: Parcel }

// The forms that are held back are ready, but only in seeds that the island can't spare.
pub data Bundle { friend: Isle, contents: List<Packed>, held_back: List<Gene> }

// Returns what would be posted. Packing a copy of the island means that the two can't differ.
pub fn bundle_for(here: Island, friend: Isle) -> Bundle {
  var trial = copy here
  pack(edit trial, friend)
}

// Returns false, and posts nothing, if this is no longer just what would be packed.
pub fn post(edit here: Island, agreed: Bundle) -> Bool {
  var trial = copy here
  if pack(edit trial, agreed.friend) != agreed { return false }
  here = trial
  true
}

fn pack(edit here: Island, friend: Isle) -> Bundle {
  var contents = List<Packed>()
  while next_row(here, friend) is some(row) {
    parcel = answers.post(edit here, row.item, friend) else panic("every row can be posted")
    contents.push(Packed { row, parcel })
  }

  Bundle { friend, contents, held_back: ready_forms(here, friend) }
}

// The seeds that were taken earlier have left the tin, so this one is judged together with them.
fn next_row(here: Island, friend: Isle) -> Row? {
  answers.rows(here, try here.board.find(friend)).first_where(
    row => not row.item.is_in_tin() or prospects.lost_with_seed(here, row.item.id).is_empty()
  )
}

fn ready_forms(here: Island, friend: Isle) -> List<Gene> {
  pin = here.board.find(friend) else return []
  answers.standings(here, pin)
    .filter(wanted => wanted.standing == :ready)
    .map(wanted => wanted.gene)
}
