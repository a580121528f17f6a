// What has gone through an island's mail barrel in one direction. The log has a row for each entry
// that hasn't been removed. The others are kept, so that no parcel opens twice and no code is given
// to a second seed.
import json { Json }
import ./parcel { Parcel }
import ./register { Id }

// `returns` counts how often a row has come back, which tells it from the one that was removed.
pub data Entry {
  parcel: Parcel,
  passport: Id,
  day: Int,
  is_removed: Bool = false,
  returns: Int = 0,
}

pub Entry is Json { omits_defaults = true }

pub type Ledger { pub readonly entries: List<Entry> = [] }
  // No parcel is entered twice, and none is ever forgotten.
  // allow(slow-guard): a person types or copies a code for each entry, so there are few.
  claim every later in 0..@entries.size {
    every earlier in 0..later { @entries[earlier].parcel != @entries[later].parcel }
  }
  claim every method { @remembers(old self) }
  claim every method except [remove] { @keeps_rows_of(old self) }

pub Ledger is Json

pub fn Ledger.new() -> Ledger { Ledger {} }

pub spec fn Ledger.remembers(self, earlier: Ledger) -> Bool {
  every was in earlier.entries {
    any now in @entries { now.parcel == was.parcel and now.passport == was.passport }
  }
}

pub spec fn Ledger.keeps_rows_of(self, earlier: Ledger) -> Bool {
  earlier.entries_in_log().is_prefix_of(@entries_in_log())
}

// The latest comes last.
pub fn Ledger.entries_in_log(self) -> List<Entry> { @entries.filter(entry => not entry.is_removed) }

pub fn Ledger.find(self, parcel: Parcel) -> Entry? {
  @entries.first_where(entry => entry.parcel == parcel)
}

// Whether this parcel has ever been entered.
pub fn Ledger.has(self, parcel: Parcel) -> Bool {
  claim result == any entry in @entries { entry.parcel == parcel }

  @entries.any(entry => entry.parcel == parcel)
}

pub fn Ledger.has_row_for(self, parcel: Parcel) -> Bool {
  claim result == any entry in @entries_in_log() { entry.parcel == parcel }

  @entries.any(entry => entry.parcel == parcel and not entry.is_removed)
}

// Whether this parcel has been entered with some other passport.
pub fn Ledger.is_anothers(self, parcel: Parcel, passport: Id) -> Bool {
  @entries.any(entry => entry.parcel == parcel and entry.passport != passport)
}

// A parcel whose row was removed gets it back, as the latest.
pub fn Ledger.enter(edit self, parcel: Parcel, passport: Id, day: Int) {
  claim match (old self).find(parcel) {
    none => @entries == old @entries + [Entry { parcel, passport, day }]
    some(was) if was.is_removed => @entries_in_log()
      == (old self).entries_in_log()
        + [Entry { ..was, day, is_removed: false, returns: was.returns + 1 }]
    else => identical(self, old self)
  }

  claim every other: Parcel {
    @has(other) == (other == parcel or (old self).has(other))
      and @has_row_for(other) == (other == parcel or (old self).has_row_for(other))
  }

  at = @entries.find_where(entry => entry.parcel == parcel) else {
    @entries.push(Entry { parcel, passport, day })
    return
  }

  if not @entries[at].is_removed { return }
  was = @entries.remove(at)
  @entries.push(Entry { ..was, day, is_removed: false, returns: was.returns + 1 })
}

pub fn Ledger.remove(edit self, going: [Entry]) {
  claim @entries_in_log() == (old self).entries_in_log().filter(it => not going.has(it))

  chosen = Set.of(going)
  var entries = List<Entry>()
  for at, entry in @entries {
    invariant entries.filter(it => not it.is_removed)
      == @entries[..at].filter(it => not it.is_removed).filter(it => not going.has(it))

    entries.push(Entry { ..entry, is_removed: entry.is_removed or chosen.has(entry) })
  }

  @entries = entries
}
