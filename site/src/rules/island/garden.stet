// The beds and the tin: sowing, watering, crossing, harvesting, digging up and scattering.
part of island

pub fn Island.empty_bed(self) -> Bed? { @beds.find_where(bed => bed is none) }

pub fn Island.is_in_flower(self, id: Id) -> Bool {
  @beds.any(bed => bed is some(plant) and plant.id == id and plant.is_in_flower())
}

// Returns the plants that are in flower. A wild one may be in several beds, but is listed once.
pub fn Island.flowers(self) -> List<Id> {
  claim every id: Id { result.has(id) == @is_in_flower(id) }

  var flowers = List<Id>()
  for bed in @beds {
    if bed is some(plant) and plant.is_in_flower() and not flowers.has(plant.id) {
      flowers.push(plant.id)
    }
  }

  flowers
}

// Wild seed never runs out, so no mistake can leave an island with nothing to grow.
pub fn Island.has_seed(self, seed: Id) -> Bool { seed < wild_count or @tin.has(seed) }

pub fn Island.sow(edit self, bed: Bed, seed: Id) {
  claim if old @beds[bed] is none and (seed < wild_count or (old @tin).has(seed)) {
    @beds[bed] == Plant { id: seed, stage: :seedling }
      and @tin == (old @tin).filter(other => other != seed)
  } else {
    identical(self, old self)
  }

  claim @has_same_beds_but(bed, old @beds)

  if @beds[bed] is not none or not @has_seed(seed) { return }
  @tin.retain(other => other != seed)
  @beds[bed] = Plant { id: seed, stage: :seedling }
}

spec fn Island.has_same_beds_but(self, changed: Bed, before: [Plant?; bed_count]) -> Bool {
  every bed in 0..bed_count { bed == changed or @beds[bed] == before[bed] }
}

pub fn Island.water(edit self, bed: Bed) {
  if @beds[bed] is some(plant) and plant.stage == :dry_bud {
    @beds[bed] = Plant { id: plant.id, stage: :watered_bud }
  }
}

// A flower can take its own pollen, which is how a hidden gene is brought out.
pub fn Island.pollinate(edit self, bed: Bed, father: Id) {
  claim if old @beds[bed]?.stage == :blooming and (old self).has_pollen_of(father) {
    @beds[bed]?.stage == :pollinated(father) and @jars == with_a_pinch_less(old @jars, father)
  } else {
    identical(self, old self)
  }

  claim @has_same_beds_but(bed, old @beds)

  mother = @beds[bed] else return
  if mother.stage != :blooming { return }
  if @jars.find_where(jar => jar.id == father) is some(at) {
    if @jars[at].pinches == 1 { _ = @jars.remove(at) } else { @jars[at].pinches -= 1 }
  } else if not @is_in_flower(father) {
    return
  }

  @beds[bed] = Plant { id: mother.id, stage: :pollinated(father) }
}

spec fn with_a_pinch_less(jars: [Jar], id: Id) -> [Jar] {
  at = jars.find_where(jar => jar.id == id) else return jars
  if jars[at].pinches <= 1 { return jars.without(at) }
  jars.with_item_at(at, Jar { id, pinches: jars[at].pinches - 1 })
}

spec fn Island.has_pollen_of(self, father: Id) -> Bool {
  (any jar in @jars { jar.id == father }) or any bed in @beds {
    bed is some(plant) and plant.id == father and plant.is_in_flower()
  }
}

// Puts a ripe pod's seeds in the tin, and returns them.
pub fn Island.harvest(edit self, bed: Bed, lucks: [Luck; seeds_in_a_pod]) -> List<Id> {
  // Their parents are the plant in this bed and the pollen that it took, and the pod is used up.
  claim if old @beds[bed] is some(Plant { id: mother, stage: :ripe(father) }) {
    result.size == seeds_in_a_pod
      and @beds[bed]?.stage == :blooming
      and every seed in result { @register.passports[seed].origin == :bred(mother, father) }
  } else {
    result.is_empty() and identical(self, old self)
  }

  claim @register.size() == old @register.size() + result.size
  claim every i, seed in result { seed == old @register.size() + i }
  claim @tin == old @tin + result and @has_same_beds_but(bed, old @beds)

  mother = @beds[bed] else return []
  :ripe(father) = mother.stage else return []

  var seeds = List<Id>()
  for luck in lucks { seeds.push(@register.breed(mother.id, father, luck)) }
  @tin.extend(seeds)
  @beds[bed] = Plant { id: mother.id, stage: :blooming }
  seeds
}

pub fn Island.dig_up(edit self, bed: Bed, id: Id) {
  claim if old @beds[bed]?.id == id { @beds[bed] is none } else { identical(self, old self) }
  claim @has_same_beds_but(bed, old @beds)

  if @beds[bed]?.id == id { @beds[bed] = none }
}

pub fn Island.scatter(edit self, seeds: [Id]) {
  claim @tin == (old @tin).filter(seed => not seeds.has(seed))

  @tin.retain(seed => not seeds.has(seed))
}
