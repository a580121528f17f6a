import ./code
import ./plants { Stage }
import ./samples { new_island, parcel_of }

fn stage_in(island: Island, bed: Bed) -> Stage? { island.beds[bed]?.stage }

// Crosses the plant in this bed, and harvests the pod the next morning.
fn breed(edit island: Island, bed: Bed, father: Id, luck: Luck) -> List<Id> {
  island.pollinate(bed, father)
  island.sleep()
  island.harvest(bed, [luck; seeds_in_a_pod])
}

test "a seed is a bud after a night, and blooms the night after it's watered" {
  var island = new_island()
  island.sow(5, 0)
  island.water(5)
  expect stage_in(island, 5) == :seedling
  for _ in 0..3 { island.sleep() }
  expect stage_in(island, 5) == :dry_bud
  island.water(5)
  island.sleep()
  expect stage_in(island, 5) == :blooming and island.day == 5
}

test "a pod ripens overnight, and is harvested once" {
  var island = new_island()
  island.pollinate(0, 1)
  expect island.harvest(0, [0, 1, 2]) == []
  island.sleep()
  expect island.harvest(0, [0, 1, 2]) == [3, 4, 5] and island.harvest(0, [0, 1, 2]) == []
  expect island.tin == [3, 4, 5] and island.passport(5).origin == :bred(0, 1)
}

test "a seed is sown once, and never on top of a plant" {
  var island = new_island()
  _ = breed(edit island, 0, 1, 0)
  island.sow(0, 3)
  expect island.beds[0]?.id == 0 and island.tin == [3, 4, 5]
  island.sow(6, 3)
  island.sow(7, 3)
  expect island.beds[6]?.id == 3 and island.beds[7] is none and island.tin == [4, 5]
}

test "only a flower gives or takes pollen" {
  var island = new_island()
  _ = breed(edit island, 0, 1, 0)
  island.sow(6, 3)
  before = copy island
  island.pollinate(6, 0)
  island.pollinate(0, 3)
  island.pollinate(0, 4)
  island.dig_up(6, 4)
  expect island == before
}

test "a hidden form is pressed when it blooms, and stays when the plant is dug up" {
  var island = new_island()
  [rare] = island.herbarium.needed_in(island.genome(2)) else panic("one wild gene is hidden")
  seeds = breed(edit island, 2, 2, 4095)
  island.sow(3, seeds[0])
  island.sleep()
  island.water(3)
  expect island.herbarium.pressings.size == 8
  island.sleep()
  island.dig_up(3, seeds[0])
  expect island.herbarium.pressings[8..] == [herbarium.Pressing { gene: rare, plant: 3, day: 4 }]
}

test "a seed's code gives a friend the same genes, once" {
  var ours = new_island(), theirs = Island(Isle.numbered(77))
  seed = breed(edit ours, 0, 2, 2730)[1]
  written = code.write(ours.post_seed(seed) else panic("it's in the tin"))
  expect ours.tin == [3, 5] and ours.post_seed(seed) is none

  expect theirs.open(samples.parcel_in(written)) == 3 and theirs.genome(3) == ours.genome(seed)
  expect theirs.passport(3).route == [ours.home(), theirs.home()]
  theirs.sow(4, 3)
  theirs.sleep()
  before = copy theirs
  expect theirs.open(samples.parcel_in(written.lower_ascii())) is none and theirs == before
}

test "the first swap in README.md works on every new island" {
  set_time_limit(240s)
  gift = samples.parcel_in(samples.flame)
  for number in 0..isles.isle_count {
    var island = Island(Isle.numbered(number))
    pressed = island.herbarium.pressings.size
    expect island.open(gift) == 3 and island.empty_bed() == 3
    island.sow(3, 3)
    island.sleep()
    island.water(3)
    island.sleep()
    expect island.herbarium.pressings.size > pressed
    sent = island.post_pollen(3) else panic("it's in flower")
    expect code.write(sent).starts_with("PPEM-3925-254J")
  }
}

test "twin seeds have codes of their own, and a flower's pollen always has the same one" {
  var island = new_island()
  _ = breed(edit island, 0, 1, 0)
  expect island.genome(3) == island.genome(4) and island.post_seed(3) != island.post_seed(4)
  first = island.post_pollen(0)
  island.sleep()
  expect island.post_pollen(0) == first and island.posted.entries.size == 3
  expect island.post_pollen(5) is none
}

test "twins have codes of their own even once the serial numbers have come round" {
  var ours = new_island(), theirs = Island(Isle.numbered(77))
  while ours.register.size() <= 964 { _ = breed(edit ours, 0, 0, 0) }
  sent = [3, 4, 964].map(seed => ours.post_seed(seed) else panic("it's in the tin"))
  expect sent.map(twin => twin.serial) == [3, 4, 5]
  expect sent.map(twin => theirs.open(twin)) == [3, 4, 5]
}

test "a jar of pollen makes three crosses" {
  var island = new_island()
  jar = island.open(parcel_of(:pollen, "55 55 55 55 55 55", [1])) else panic("it's new")
  island.sow(7, jar)
  island.pollinate(7, jar)
  expect island.beds[7] is none and island.jars == [Jar { id: jar, pinches: 3 }]
  harvests = [0, 1, 2, 3].map(_ => breed(edit island, 0, jar, 0).size)
  expect harvests == [3, 3, 3, 0] and island.jars == []
}

test "a sailor stays three days, takes a home-bred seed, and then has a wish" {
  var island = new_island()
  offer = island.offer() else panic("there's cargo")
  gift = island.open(parcel_of(:seed, "00 00 00 00 00 00", [1])) else panic("it's new")
  expect island.trade(0, offer) is none and island.trade(gift, offer) is none

  seeds = breed(edit island, 0, 1, 0)
  offered = island.offer() else panic("there's cargo")
  expect island.trade(seeds[0], offered) == 7 and island.trade(seeds[1], offered) is none
  expect island.tin == [gift, seeds[1], seeds[2], 7] and island.visit.cargo.size == 2
  wish = island.visit.wish else panic("there's a wish after a trade")
  expect wish.feature == :color and island.herbarium.has(wish)
  expect island.would_sailor_take(seeds[1]) == island.genome(seeds[1]).shows(wish)

  first = island.visit.sailor
  island.sleep()
  expect island.visit.sailor == first and island.nights_in_port() == 1
  island.sleep()
  expect island.visit.sailor != first and island.visit.cargo.size == 3 and island.visit.wish is none
}

test "a seed that only hides the wished-for color is refused, and the last wish is for a petal" {
  // No. 1 is Orchid and No. 2 is Coral, so their seeds show Coral and hide Orchid.
  var island = new_island()
  (orchid, hiding) = (breed(edit island, 0, 0, 0), breed(edit island, 0, 1, 0))
  wish = Gene { feature: :color, rank: 4 }
  while island.visit.wish != wish {
    for _ in 0..3 { island.sleep() }
    payment = breed(edit island, 1, 1, 0)[0]
    _ = island.trade(payment, island.offer() else panic("there's cargo"))
  }

  offer = island.offer() else panic("there's cargo")
  expect island.genome(hiding[0]).carries(wish) and island.trade(hiding[0], offer) is none
  expect island.trade(orchid[0], offer) is not none and island.visit.wish?.feature == :petal
}

test "the offer moves on when a friend sends its genes, and comes back when they're lost" {
  var island = new_island()
  first = island.offer() else panic("there's cargo")
  gift = island.open(first) else panic("it's new")
  expect island.offer() != first
  island.scatter([gift])
  expect island.offer() == first
}
