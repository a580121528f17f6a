// One player's island, and the rules that every move keeps. The moves are in its parts, in island/.
// One that isn't possible changes nothing, since another tab may have got there first.
import json { Json }
import ./board { Board, Pinning }
import ./genes { Feature, Gene, Genome, Luck }
import ./herbarium { Herbarium }
import ./isles { Isle }
import ./ledger { Entry, Ledger }
import ./parcel { Kind, Parcel }
import ./plants { Plant }
import ./register { Id, Passport, Register, wild_count, wild_seeds }
import ./sailors { Visit }
import ./wants { WantList }

part island/garden
part island/lists
part island/log
part island/mail
part island/night
part island/stock
part island/trading

pub const bed_count = 8
pub const seeds_in_a_pod = 3
pub const pinches_in_a_jar = 3

pub type Day = Int where it >= 1
pub type Bed = Int where 0 <= it < bed_count

// Pollen from another island. Each cross takes a pinch.
pub data Jar is Json { key id: Id, pinches: Int }

pub type Island {
  pub readonly register: Register,
  pub readonly day: Day = 1,
  pub readonly beds: [Plant?; bed_count],
  pub readonly tin: List<Id> = [],
  pub readonly jars: List<Jar> = [],
  pub readonly herbarium: Herbarium = Herbarium(),
  pub readonly opened: Ledger = Ledger(),
  pub readonly posted: Ledger = Ledger(),
  pub readonly visit: Visit,
  pub readonly board: Board = Board(),
}
  // Everything here has a passport.
  claim every bed in @beds {
    if bed is some(plant) {
      plant.id < @register.size() and (plant.mate() else 0) < @register.size()
    }
  }
  claim every seed in @tin { seed < @register.size() }
  claim every jar in @jars {
    jar.id < @register.size() and 1 <= jar.pinches <= pinches_in_a_jar
  }
  claim every entry in @opened.entries { entry.passport < @register.size() }
  claim every entry in @posted.entries { entry.passport < @register.size() }
  // Each form in the herbarium was pressed from a plant that shows it.
  claim every pressing in @herbarium.pressings {
    pressing.plant < @register.size()
      and @register.passports[pressing.plant].genome.shows(pressing.gene)
  }
  // A form is only marked sent by a parcel that's in the log.
  claim every pin in @board.pins {
    every sent in pin.sent { @posted.has_row_for(sent) }
  }
  // No move makes the island forget a parcel that it has opened or posted, or a form that it has
  // pressed.
  claim every method {
    @opened.remembers(old @opened)
      and @posted.remembers(old @posted)
      and (old @herbarium.pressings).is_prefix_of(@herbarium.pressings)
  }
  // A row stays in the log until it's removed.
  claim every method except [remove_rows] {
    @opened.keeps_rows_of(old @opened) and @posted.keeps_rows_of(old @posted)
  }
  // A plant stays in its bed until it's dug up, and keeps the pollen that it took until its
  // harvest.
  claim every method except [sow, dig_up] {
    every bed in 0..bed_count { @beds[bed]?.id == (old @beds)[bed]?.id }
  }
  claim every method except [pollinate, harvest, dig_up] {
    every bed in 0..bed_count { @beds[bed]?.mate() == (old @beds)[bed]?.mate() }
  }
  // Only opening a parcel or trading brings anything from over the sea.
  claim every method except [open, trade] {
    every id in old @register.size()..@register.size() {
      @register.passports[id].origin is :bred(_, _)
    }
  }
  // What's been used up never comes back, so a parcel can't be had a second time.
  claim every method {
    every id in 0..old @register.size() {
      if @has_in_stock(id) { (old self).has_in_stock(id) }
    }
  }
  // Only these moves touch the tin, the jars, the sailor, what's been opened or the want lists.
  claim every method except [sow, harvest, scatter, post_seed, open, trade] { @tin == old @tin }
  claim every method except [pollinate, open] { @jars == old @jars }
  claim every method except [trade, sleep] { @visit == old @visit }
  claim every method except [open, remove_rows] { @opened == old @opened }
  claim every method except [pin, take_down, mark_sent, remove_rows] { @board == old @board }
  // Only a night's sleep passes a day, brings a plant into flower or presses a form.
  claim every method except [sleep, press_blooms] {
    @day == old @day and @herbarium == old @herbarium and every gene: Gene {
      if @is_blooming(gene) { (old self).is_blooming(gene) }
    }
  }

pub Island is Json

// An island begins with its wild plants in flower.
pub fn Island.new(home: Isle) -> Island {
  claim result.register == Register(home) and result.tin.is_empty() and result.jars.is_empty()
  claim result.opened.entries.is_empty()
  claim every gene: Gene { result.herbarium.has(gene) == result.is_blooming(gene) }

  var island = Island {
    register: Register(home),
    beds: [none; bed_count],
    visit: sailors.visit_on(home, 1),
  }

  for id in 0..wild_count { island.beds[id] = Plant { id, stage: :blooming } }
  island.press_blooms()
  island
}

pub fn Island.home(self) -> Isle { @register.home }

pub fn Island.passport(self, id: Id) -> read Passport { @register.passports[id] }

pub fn Island.genome(self, id: Id) -> Genome { @register.passports[id].genome }
