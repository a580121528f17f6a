// The file that holds a copy of an island.
import json { Json }
import ./island { Island }

data Backup { island: Island }
Backup is Json { is_saved = true }

pub fn file_name(here: Island) -> Text { "{here.home().name()}, day {here.day}.json" }

pub fn write(here: Island) -> Text { json.encode(Backup { island: here }) }

// Like a save, a copy is read only if it keeps every claim on an island and its parts.
pub fn read(text: Str) -> Island? { json.try_decode<Backup>(text)?.island }

pub proof fn a_copy_is_the_island_that_was_saved(here: Island) {
  claim read(write(here)) is some(restored) and identical(restored, here)
}
