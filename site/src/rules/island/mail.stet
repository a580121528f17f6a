// Posting parcels, and opening them.
part of island

// A flower's pollen, or a seed that's wild or in the tin.
pub data Postable { kind: Kind, id: Id }

pub fn Postable.is_in_tin(self) -> Bool { @kind == :seed and @id >= wild_count }

// Leaves a flower's pollen in the barrel. The same flower always makes the same parcel.
pub fn Island.post_pollen(edit self, flower: Id) -> Parcel? {
  claim if result is some(sent) { sent.genome == @genome(flower) and sent.kind == :pollen }
  claim if result is some(sent) { @register.is_packed_in(flower, sent) }
  claim (result is not none) == (old self).is_in_flower(flower)
  claim if result is some(sent) { @posted.has_row_for(sent) }

  if not @is_in_flower(flower) { return none }
  @post(flower, :pollen)
}

// Moves a seed from the tin to the barrel.
pub fn Island.post_seed(edit self, seed: Id) -> Parcel? {
  claim if result is some(sent) { sent.genome == @genome(seed) and sent.kind == :seed }
  claim if result is some(sent) { @register.is_packed_in(seed, sent) }
  claim (result is not none) == (seed < wild_count or (old @tin).has(seed))
  claim @tin == (old @tin).filter(other => other != seed)

  // The seed has gone, so its code has to be in the log.
  claim if result is some(sent) { @posted.has_row_for(sent) }

  if not @has_seed(seed) { return none }
  @tin.retain(other => other != seed)
  @post(seed, :seed)
}

// Serial numbers come round again, and a friend couldn't open both of two twins that shared one. So
// the later to be posted takes the next that's free.
fn Island.post(edit self, id: Id, kind: Kind) -> Parcel {
  require id < @register.size()

  var sent = @register.pack(id, kind)
  for _ in 0..parcel.serial_count {
    if not @posted.is_anothers(sent, id) { break }
    sent.serial = (sent.serial + 1) % parcel.serial_count
  }

  @posted.enter(sent, id, @day)
  sent
}

// Takes in a parcel from the barrel. Returns its passport, or none if it has been opened before.
pub fn Island.open(edit self, arrival: Parcel) -> Id? {
  claim (result is none) == (old @opened).has(arrival)
  claim if result is none { identical(self, old self) }
  claim @opened.has(arrival)
  claim every other: Parcel {
    other == arrival or @opened.has(other) == (old @opened).has(other)
  }

  claim if result is some(id) { id == old @register.size() and @register.size() == id + 1 }
  claim if result is some(id) { @is_passport_for(id, arrival) }

  claim if result is some(id) {
    @genome(id) == arrival.genome and match arrival.kind {
      :seed => @tin == old @tin + [id] and @jars == old @jars
      :pollen => @jars == old @jars + [Jar { id, pinches: pinches_in_a_jar }] and @tin == old @tin
    }
  }

  if @opened.has(arrival) { return none }
  id = @register.admit(arrival)
  match arrival.kind {
    :seed => @tin.push(id)
    :pollen => @jars.push(Jar { id, pinches: pinches_in_a_jar })
  }

  @opened.enter(arrival, id, @day)
  id
}

// Whatever comes by sea has its parcel's sender, generation and islands, and then home.
spec fn Island.is_passport_for(self, id: Id, arrival: Parcel) -> Bool {
  @passport(id).origin == :arrived(arrival.kind, arrival.route[arrival.route.size - 1])
    and @passport(id).generation == arrival.generation
    and @passport(id).route == arrival.route.filter(stop => stop != @home()) + [@home()]
}
