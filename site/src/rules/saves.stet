// What a browser keeps: one island, or none. Other files can change it only by the methods here.
import json { Json }
import ./island { Island }
import ./isles { Isle }

pub type Save { pub readonly island: Island? = none }
  // Only leaving takes an island away. That covers each move that the page hands to `play`.
  claim every method except [abandon] {
    if old @island is some(was) { @island is some(now) and goes_on_from(now, was) }
  }

pub Save is Json

// It's the same island, no earlier, with all of its passports, pressings and log.
spec fn goes_on_from(now: Island, was: Island) -> Bool {
  now.home() == was.home()
    and now.day >= was.day
    and was.register.passports.is_prefix_of(now.register.passports)
    and was.herbarium.pressings.is_prefix_of(now.herbarium.pressings)
    and was.opened.entries.is_prefix_of(now.opened.entries)
    and was.posted.entries.is_prefix_of(now.posted.entries)
}

pub fn Save.new() -> Save { Save {} }

// If another tab has just settled, its island is kept.
pub fn Save.settle(edit self, home: Isle) {
  claim if old @island is none { @island?.home() == home } else { identical(self, old self) }

  if @island is none { @island = Island(home) }
}

// Returns none if there's no island to make the move on.
pub fn Save.play<R: Owned>(edit self, move: pure fn(edit Island) -> R) -> R? {
  claim (result is none) == (old @island is none)

  if edit @island is some(here) { some(move(edit here)) } else { none }
}

pub fn Save.abandon(edit self) { @island = none }
