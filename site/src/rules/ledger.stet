// What has gone through an island's mail barrel in one direction.
import json { Json }
import ./parcel { Parcel }
import ./register { Id }

pub data Entry is Json { parcel: Parcel, passport: Id, day: Int }

pub type Ledger { pub readonly entries: List<Entry> = [] }
  // No parcel is entered twice, and no entry is ever lost.
  // allow(slow-guard): a person types or copies a code for each entry, so there are few.
  claim every later in 0..@entries.size {
    every earlier in 0..later { @entries[earlier].parcel != @entries[later].parcel }
  }
  claim every method { (old @entries).is_prefix_of(@entries) }

pub Ledger is Json

pub fn Ledger.new() -> Ledger { Ledger {} }

pub fn Ledger.find(self, parcel: Parcel) -> Entry? {
  @entries.first_where(entry => entry.parcel == parcel)
}

pub fn Ledger.has(self, parcel: Parcel) -> Bool {
  claim result == any entry in @entries { entry.parcel == parcel }

  @entries.any(entry => entry.parcel == parcel)
}

// Whether this parcel has been entered with some other passport.
pub fn Ledger.is_anothers(self, parcel: Parcel, passport: Id) -> Bool {
  @entries.any(entry => entry.parcel == parcel and entry.passport != passport)
}

pub fn Ledger.enter(edit self, entry: Entry) {
  claim @entries == if (old self).has(entry.parcel) { old @entries } else { old @entries + [entry] }

  if not @has(entry.parcel) { @entries.push(entry) }
}
