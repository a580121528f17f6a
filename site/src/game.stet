// The island that's saved in this browser, and the moves that the page makes on it.
import storage
import ./navigation
import ./older_save
import ./rules/answers
import ./rules/board { Pinning }
import ./rules/bundles { Bundle }
import ./rules/genes { Gene, Luck }
import ./rules/island { Bed, Island, LogRow, Postable }
import ./rules/isles { Isle }
import ./rules/parcel { Parcel }
import ./rules/register { Id }
import ./rules/saves { Consent, Save }
import ./rules/wants { WantList }

const save_key = "seed-barrel"

var area = older_save.carry_over(save_key)

// A popup may be about something that another tab has just used up.
live save = storage.slot(
  save_key,
  Save(),
  area: @area,
  shows_notice: false,
  on.outside_change: navigation.close_popup(),
)

// This is none until the player has settled somewhere.
pub live current = @save.value.island
pub live is_unreadable = @save.is_unreadable
pub live is_unsaved = @save.has_failed

// A tab that's been frozen may have missed what another has saved.
pub fn catch_up() { @save.read_again() }

// Returns a go-ahead for the island that's on the screen.
pub fn consent() -> Consent { @save.value.consent() }

pub fn honors(agreed: Consent) -> Bool { @save.value.honors(agreed) }

// Every change goes through here. It's made to the newest save, which another tab may have written.
fn update<R: Owned, E>(change: pure fn(edit Save) -> R fails E) -> R fails E {
  @save.change(change)
}

pub fn settle(home: Isle) {
  chance = luck()
  update(it => it.settle(home, chance))
}

// Returns false if there's an island here that the player hasn't agreed to lose.
pub fn restore(copied: Island, agreed: Consent?) -> Bool {
  chance = luck()
  update(it => it.restore(copied, agreed, chance))
}

pub fn abandon(agreed: Consent) { update(it => it.abandon(agreed)) }

fn play<R: Owned>(move: pure fn(edit Island) -> R) -> R? { update(it => it.play(move)) }

// This fails with the move's Loss, if that's more than was agreed.
fn give_up<R: Owned>(move: pure fn(edit Island) -> R, agreed: Consent) -> R? {
  update(it => it.give_up(move, agreed))
}

pub fn sow(bed: Bed, seed: Id) { _ = play(here => here.sow(bed, seed)) }

pub fn water(bed: Bed) { _ = play(here => here.water(bed)) }

pub fn pollinate(bed: Bed, father: Id) { _ = play(here => here.pollinate(bed, father)) }

pub fn harvest(bed: Bed) -> List<Id> {
  lucks = [luck(), luck(), luck()]
  play(here => here.harvest(bed, lucks)) else []
}

pub fn dig_up(bed: Bed, plant: Id, agreed: Consent) {
  _ = give_up(here => here.dig_up(bed, plant), agreed)
}

pub fn scatter(seeds: [Id], agreed: Consent) { _ = give_up(here => here.scatter(seeds), agreed) }

pub fn scatter_spares(seeds: [Id], agreed: Consent) {
  update(it => it.scatter_spares(seeds, agreed))
}

pub fn post(item: Postable, friend: Isle?, agreed: Consent) -> Parcel? {
  try give_up(here => answers.post(edit here, item, friend), agreed)
}

// Returns false if another tab has changed islands, or changed what would be packed.
pub fn post_bundle(bundle: Bundle, agreed: Consent) -> Bool {
  update(it => it.post_bundle(bundle, agreed))
}

// Returns none if the parcel has been opened before.
pub fn open(arrival: Parcel) -> Id? { try play(here => here.open(arrival)) }

pub fn remove_rows(rows: [LogRow], agreed: Consent) { update(it => it.remove_rows(rows, agreed)) }

pub fn pin(list: WantList) -> Pinning? { play(here => here.pin(list)) }

pub fn take_down(list: WantList) { _ = play(here => here.take_down(list)) }

// Returns none if the sailor won't make this trade.
pub fn trade(payment: Id, offered: Parcel, agreed: Consent) -> Id? {
  try give_up(here => here.trade(payment, offered), agreed)
}

fn luck() -> Luck { Random.below(genes.luck_count) }

// Returns the forms that have bloomed for the first time.
pub fn sleep() -> List<Gene> {
  play(here => {
    known = here.herbarium.pressings.size
    here.sleep()
    here.herbarium.pressings[known..].map(pressing => pressing.gene)
  }) else []
}
