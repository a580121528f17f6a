// What a browser keeps: one island, or none. Other files can change it only by the methods here.
import json { Json }
import ./bundles { Bundle }
import ./genes { Gene, Luck }
import ./island { Island, LogRow }
import ./isles { Isle }
import ./losses { Loss }
import ./prospects
import ./register { Id }

// Each island that comes to this browser has a landing of its own, even if it has an earlier one's
// name.
pub type Landing = Int

// The player's go-ahead for a move: the one island that it's about, and what they've agreed to lose
// there. Each method that takes one refuses it for any other island. That's the check that protects
// an island, as it's made on the newest save.
pub type Consent { pub readonly landing: Landing, pub readonly loss: Loss = Loss {} }

pub fn Consent.to_lose(self, take loss: Loss) -> Consent { Consent { landing: @landing, loss } }

pub type Save { pub readonly island: Island? = none, pub readonly landing: Landing = 0 }
  // Only settling and restoring make a landing, and theirs is a new one.
  claim every method except [settle, restore] { @landing == old @landing }
  // Only leaving or restoring takes an island away. That covers each move that's handed to `play`.
  claim every method except [abandon, restore] {
    if old @island is some(was) { @island is some(now) and goes_on_from(now, was) }
  }
  // And only removing a row takes it out of that island's log.
  claim every method except [abandon, restore, remove_rows] {
    if old @island is some(was) and @island is some(now) {
      now.opened.keeps_rows_of(was.opened) and now.posted.keeps_rows_of(was.posted)
    }
  }
  // Any move that could take the last plant or seed with an unpressed form, or dig up a pod, has to
  // go through `give_up`.
  claim every method except [abandon, restore, give_up] {
    if old @island is some(was) and @island is some(now) { losses.costs_only(Loss {}, was, now) }
  }

pub Save is Json

// It's the same island, no earlier, with all of its passports and pressings. It remembers every
// parcel that it has opened or posted.
spec fn goes_on_from(now: Island, was: Island) -> Bool {
  now.home() == was.home()
    and now.day >= was.day
    and was.register.passports.is_prefix_of(now.register.passports)
    and was.herbarium.pressings.is_prefix_of(now.herbarium.pressings)
    and now.opened.remembers(was.opened)
    and now.posted.remembers(was.posted)
}

pub fn Save.new() -> Save { Save {} }

// Returns a go-ahead for this island, which agrees to no loss.
pub fn Save.consent(self) -> Consent { Consent { landing: @landing } }

// A go-ahead lapses once another island has been settled or restored.
pub fn Save.honors(self, agreed: Consent) -> Bool { @landing == agreed.landing }

// If another tab has just settled, its island is kept.
pub fn Save.settle(edit self, home: Isle, luck: Luck) {
  claim if old @island is none {
    @island?.home() == home and @landing > old @landing
  } else {
    identical(self, old self)
  }

  if @island is none { self = @landed(Island(home), luck) }
}

// Returns false if there's an island here that the player hasn't agreed to lose.
pub fn Save.restore(edit self, copied: Island, agreed: Consent?, luck: Luck) -> Bool {
  claim result == (old @island is none or old @landing == agreed?.landing)
  claim if result {
    identical(@island, some(copied)) and @landing > old @landing
  } else {
    identical(self, old self)
  }

  is_agreed = agreed is some(consent) and @honors(consent)
  if @island is not none and not is_agreed { return false }
  self = @landed(copied, luck)
  true
}

// The luck tells two landings apart even if the browser's storage was cleared between them.
fn Save.landed(self, take island: Island, luck: Luck) -> Save {
  Save { island, landing: @landing + 1 + luck }
}

// Returns none if there's no island to make the move on.
pub fn Save.play<R: Owned>(edit self, move: pure fn(edit Island) -> R) -> R? {
  claim (result is none) == (old @island is none)

  if edit @island is some(here) { some(move(edit here)) } else { none }
}

// Makes a move that takes something off the island, and returns none if that island has gone. If
// the move would cost more than was agreed, this fails with its whole cost.
pub fn Save.give_up<R: Owned>(edit self, move: pure fn(edit Island) -> R, agreed: Consent) -> R?
    fails Loss {
  claim (succeeds and result is none) == (old @island is none or old @landing != agreed.landing)
  claim if fails or result is none { identical(self, old self) }
  claim if old @island is some(was) and @island is some(now) {
    losses.costs_only(agreed.loss, was, now) and every gene: Gene {
      if was.has_gene(gene) and not was.herbarium.has(gene) {
        now.has_gene(gene) or agreed.loss.names(gene)
      }
    }
  }

  // Nobody is asked again about what they've agreed to.
  claim if fails cost { not agreed.loss.covers(cost) }

  if not @honors(agreed) { return none }
  here = try @island
  var trial = copy here
  outcome = move(edit trial)
  cost = losses.between(here, trial)
  if not agreed.loss.covers(cost) { fail cost }
  @island = trial
  some(outcome)
}

// Spare seeds have no unpressed form, so scattering them never needs a warning.
pub fn Save.scatter_spares(edit self, seeds: [Id], agreed: Consent) {
  claim if old @landing == agreed.landing and old @island is some(was) {
    @island is some(now) and every seed: Id {
      now.tin.has(seed)
        == (was.tin.has(seed) and not (seeds.has(seed) and prospects.spare_seeds(was).has(seed)))
    }
  } else {
    identical(self, old self)
  }

  if @honors(agreed) and edit @island is some(here) {
    chosen = Set.of(seeds)
    here.scatter(prospects.spare_seeds(here).filter(seed => chosen.has(seed)))
  }
}

// Returns false if the bundle was packed on another island, or is no longer what would be packed.
pub fn Save.post_bundle(edit self, bundle: Bundle, agreed: Consent) -> Bool {
  claim result
    == (old @landing == agreed.landing
      and old @island is some(was)
      and bundles.bundle_for(was, bundle.friend) == bundle)
  claim result or identical(self, old self)
  claim if result and old @island is some(was) and @island is some(now) {
    bundles.is_posted(bundle.friend, bundle.contents, was, now)
      and bundles.keeps_every_need(was, now)
  }

  @honors(agreed) and edit @island is some(here) and bundles.post(edit here, bundle)
}

// Another island's log may have the very same rows.
pub fn Save.remove_rows(edit self, rows: [LogRow], agreed: Consent) {
  claim if old @landing == agreed.landing and old @island is some(was) {
    @island is some(now) and now.is_tidied(rows, was)
  } else {
    identical(self, old self)
  }

  if @honors(agreed) and edit @island is some(here) { here.remove_rows(rows) }
}

pub fn Save.abandon(edit self, agreed: Consent) {
  claim if old @landing == agreed.landing { @island is none } else { identical(self, old self) }

  if @honors(agreed) { @island = none }
}
