// One player's island, and all that can be done there. A move that isn't possible changes nothing,
// since another tab may have got there first.
import json { Json }
import ./board { Board, Pinning }
import ./genes { Feature, Gene, Genome, Luck }
import ./herbarium { Herbarium }
import ./isles { Isle }
import ./ledger { Entry, Ledger }
import ./parcel { Kind, Parcel }
import ./plants { Plant }
import ./register { Id, Passport, Register, wild_count }
import ./sailors { Visit }
import ./wants { WantList }

pub const bed_count = 8
pub const seeds_in_a_pod = 3
pub const pinches_in_a_jar = 3

pub type Day = Int where it >= 1
pub type Bed = Int where 0 <= it < bed_count

// Pollen from another island. Each cross takes a pinch.
pub data Jar is Json { key id: Id, pinches: Int }

pub table Deed | label: Str {
  opened       | "Opened"
  posted       | "Posted"
}

pub data LogRow { deed: Deed, entry: Entry }

// Such a seed exists only as its code.
pub fn LogRow.is_seed_from_tin(self) -> Bool {
  @deed == :posted and @entry.parcel.kind == :seed and @entry.passport >= wild_count
}

pub type Island {
  pub readonly register: Register,
  pub readonly day: Day = 1,
  pub readonly beds: [Plant?; bed_count],
  pub readonly tin: List<Id> = [],
  pub readonly jars: List<Jar> = [],
  pub readonly herbarium: Herbarium = Herbarium(),
  pub readonly opened: Ledger = Ledger(),
  pub readonly posted: Ledger = Ledger(),
  pub readonly visit: Visit,
  pub readonly board: Board = Board(),
}
  // Everything here has a passport.
  claim every bed in @beds {
    if bed is some(plant) {
      plant.id < @register.size() and (plant.mate() else 0) < @register.size()
    }
  }
  claim every seed in @tin { seed < @register.size() }
  claim every jar in @jars {
    jar.id < @register.size() and 1 <= jar.pinches <= pinches_in_a_jar
  }
  claim every entry in @opened.entries { entry.passport < @register.size() }
  claim every entry in @posted.entries { entry.passport < @register.size() }
  // Each form in the herbarium was pressed from a plant that shows it.
  claim every pressing in @herbarium.pressings {
    pressing.plant < @register.size()
      and @register.passports[pressing.plant].genome.shows(pressing.gene)
  }
  // A form is only marked sent by a parcel that's in the log.
  claim every pin in @board.pins {
    every sent in pin.sent { @posted.has_row_for(sent) }
  }
  // No move makes the island forget a parcel that it has opened or posted, or a form that it has
  // pressed.
  claim every method {
    @opened.remembers(old @opened)
      and @posted.remembers(old @posted)
      and (old @herbarium.pressings).is_prefix_of(@herbarium.pressings)
  }
  // A row stays in the log until it's removed.
  claim every method except [remove_rows] {
    @opened.keeps_rows_of(old @opened) and @posted.keeps_rows_of(old @posted)
  }
  // A plant stays in its bed until it's dug up, and keeps the pollen that it took until its
  // harvest.
  claim every method except [sow, dig_up] {
    every bed in 0..bed_count { @beds[bed]?.id == (old @beds)[bed]?.id }
  }
  claim every method except [pollinate, harvest, dig_up] {
    every bed in 0..bed_count { @beds[bed]?.mate() == (old @beds)[bed]?.mate() }
  }
  // Only opening a parcel or trading brings anything from over the sea.
  claim every method except [open, trade] {
    every id in old @register.size()..@register.size() {
      @register.passports[id].origin is :bred(_, _)
    }
  }
  // What's been used up never comes back, so a parcel can't be had a second time.
  claim every method {
    every id in 0..old @register.size() {
      if @has_in_stock(id) { (old self).has_in_stock(id) }
    }
  }
  // Only these moves touch the tin, the jars, the sailor, what's been opened or the want lists.
  claim every method except [sow, harvest, scatter, post_seed, open, trade] { @tin == old @tin }
  claim every method except [pollinate, open] { @jars == old @jars }
  claim every method except [trade, sleep] { @visit == old @visit }
  claim every method except [open, remove_rows] { @opened == old @opened }
  claim every method except [pin, take_down, mark_sent, remove_rows] { @board == old @board }
  // Only a night's sleep passes a day, brings a plant into flower or presses a form.
  claim every method except [sleep, press_blooms] {
    @day == old @day and @herbarium == old @herbarium and every gene: Gene {
      if @is_blooming(gene) { (old self).is_blooming(gene) }
    }
  }

pub Island is Json

// An island begins with its wild plants in flower.
pub fn Island.new(home: Isle) -> Island {
  claim result.register == Register(home) and result.tin.is_empty() and result.jars.is_empty()
  claim result.opened.entries.is_empty()
  claim every gene: Gene { result.herbarium.has(gene) == result.is_blooming(gene) }

  var island = Island {
    register: Register(home),
    beds: [none; bed_count],
    visit: sailors.visit_on(home, 1),
  }

  for id in 0..wild_count { island.beds[id] = Plant { id, stage: :blooming } }
  island.press_blooms()
  island
}

pub fn Island.home(self) -> Isle { @register.home }

pub fn Island.passport(self, id: Id) -> read Passport { @register.passports[id] }

pub fn Island.genome(self, id: Id) -> Genome { @register.passports[id].genome }

pub fn Island.empty_bed(self) -> Bed? { @beds.find_where(bed => bed is none) }

pub fn Island.is_in_flower(self, id: Id) -> Bool {
  @beds.any(bed => bed is some(plant) and plant.id == id and plant.is_in_flower())
}

// Returns the plants that are in flower. A wild one may be in several beds, but is listed once.
pub fn Island.flowers(self) -> List<Id> {
  claim every id: Id { result.has(id) == @is_in_flower(id) }

  var flowers = List<Id>()
  for bed in @beds {
    if bed is some(plant) and plant.is_in_flower() and not flowers.has(plant.id) {
      flowers.push(plant.id)
    }
  }

  flowers
}

// Wild seed never runs out, so no mistake can leave an island with nothing to grow.
pub fn Island.has_seed(self, seed: Id) -> Bool { seed < wild_count or @tin.has(seed) }

pub fn Island.sow(edit self, bed: Bed, seed: Id) {
  claim if old @beds[bed] is none and (seed < wild_count or (old @tin).has(seed)) {
    @beds[bed] == Plant { id: seed, stage: :seedling }
      and @tin == (old @tin).filter(other => other != seed)
  } else {
    identical(self, old self)
  }

  claim @has_same_beds_but(bed, old @beds)

  if @beds[bed] is not none or not @has_seed(seed) { return }
  @tin.retain(other => other != seed)
  @beds[bed] = Plant { id: seed, stage: :seedling }
}

spec fn Island.has_same_beds_but(self, changed: Bed, before: [Plant?; bed_count]) -> Bool {
  every bed in 0..bed_count { bed == changed or @beds[bed] == before[bed] }
}

pub fn Island.water(edit self, bed: Bed) {
  if @beds[bed] is some(plant) and plant.stage == :dry_bud {
    @beds[bed] = Plant { id: plant.id, stage: :watered_bud }
  }
}

// A flower can take its own pollen, which is how a hidden gene is brought out.
pub fn Island.pollinate(edit self, bed: Bed, father: Id) {
  claim if old @beds[bed]?.stage == :blooming and (old self).has_pollen_of(father) {
    @beds[bed]?.stage == :pollinated(father) and @jars == with_a_pinch_less(old @jars, father)
  } else {
    identical(self, old self)
  }

  claim @has_same_beds_but(bed, old @beds)

  mother = @beds[bed] else return
  if mother.stage != :blooming { return }
  if @jars.find_where(jar => jar.id == father) is some(at) {
    if @jars[at].pinches == 1 { _ = @jars.remove(at) } else { @jars[at].pinches -= 1 }
  } else if not @is_in_flower(father) {
    return
  }

  @beds[bed] = Plant { id: mother.id, stage: :pollinated(father) }
}

spec fn with_a_pinch_less(jars: [Jar], id: Id) -> [Jar] {
  at = jars.find_where(jar => jar.id == id) else return jars
  if jars[at].pinches <= 1 { return jars.without(at) }
  jars.with_item_at(at, Jar { id, pinches: jars[at].pinches - 1 })
}

spec fn Island.has_pollen_of(self, father: Id) -> Bool {
  (any jar in @jars { jar.id == father }) or any bed in @beds {
    bed is some(plant) and plant.id == father and plant.is_in_flower()
  }
}

// Puts a ripe pod's seeds in the tin, and returns them.
pub fn Island.harvest(edit self, bed: Bed, lucks: [Luck; seeds_in_a_pod]) -> List<Id> {
  // Their parents are the plant in this bed and the pollen that it took, and the pod is used up.
  claim if old @beds[bed] is some(Plant { id: mother, stage: :ripe(father) }) {
    result.size == seeds_in_a_pod
      and @beds[bed]?.stage == :blooming
      and every seed in result { @register.passports[seed].origin == :bred(mother, father) }
  } else {
    result.is_empty() and identical(self, old self)
  }

  claim @register.size() == old @register.size() + result.size
  claim every i, seed in result { seed == old @register.size() + i }
  claim @tin == old @tin + result and @has_same_beds_but(bed, old @beds)

  mother = @beds[bed] else return []
  :ripe(father) = mother.stage else return []

  var seeds = List<Id>()
  for luck in lucks { seeds.push(@register.breed(mother.id, father, luck)) }
  @tin.extend(seeds)
  @beds[bed] = Plant { id: mother.id, stage: :blooming }
  seeds
}

pub fn Island.dig_up(edit self, bed: Bed, id: Id) {
  claim if old @beds[bed]?.id == id { @beds[bed] is none } else { identical(self, old self) }
  claim @has_same_beds_but(bed, old @beds)

  if @beds[bed]?.id == id { @beds[bed] = none }
}

pub fn Island.scatter(edit self, seeds: [Id]) {
  claim @tin == (old @tin).filter(seed => not seeds.has(seed))

  @tin.retain(seed => not seeds.has(seed))
}

// Leaves a flower's pollen in the barrel. The same flower always makes the same parcel.
pub fn Island.post_pollen(edit self, flower: Id) -> Parcel? {
  claim if result is some(sent) { sent.genome == @genome(flower) and sent.kind == :pollen }
  claim if result is some(sent) { @register.is_packed_in(flower, sent) }
  claim (result is not none) == (old self).is_in_flower(flower)
  claim if result is some(sent) { @posted.has_row_for(sent) }

  if not @is_in_flower(flower) { return none }
  @post(flower, :pollen)
}

// Moves a seed from the tin to the barrel.
pub fn Island.post_seed(edit self, seed: Id) -> Parcel? {
  claim if result is some(sent) { sent.genome == @genome(seed) and sent.kind == :seed }
  claim if result is some(sent) { @register.is_packed_in(seed, sent) }
  claim (result is not none) == (seed < wild_count or (old @tin).has(seed))
  claim @tin == (old @tin).filter(other => other != seed)

  // The seed has gone, so its code has to be in the log.
  claim if result is some(sent) { @posted.has_row_for(sent) }

  if not @has_seed(seed) { return none }
  @tin.retain(other => other != seed)
  @post(seed, :seed)
}

// Serial numbers come round again, and a friend couldn't open both of two twins that shared one. So
// the later to be posted takes the next that's free.
fn Island.post(edit self, id: Id, kind: Kind) -> Parcel {
  require id < @register.size()

  var sent = @register.pack(id, kind)
  for _ in 0..parcel.serial_count {
    if not @posted.is_anothers(sent, id) { break }
    sent.serial = (sent.serial + 1) % parcel.serial_count
  }

  @posted.enter(sent, id, @day)
  sent
}

// Takes in a parcel from the barrel. Returns its passport, or none if it has been opened before.
pub fn Island.open(edit self, arrival: Parcel) -> Id? {
  claim (result is none) == (old @opened).has(arrival)
  claim if result is none { identical(self, old self) }
  claim @opened.has(arrival)
  claim every other: Parcel {
    other == arrival or @opened.has(other) == (old @opened).has(other)
  }

  claim if result is some(id) { id == old @register.size() and @register.size() == id + 1 }
  claim if result is some(id) { @is_passport_for(id, arrival) }

  claim if result is some(id) {
    @genome(id) == arrival.genome and match arrival.kind {
      :seed => @tin == old @tin + [id] and @jars == old @jars
      :pollen => @jars == old @jars + [Jar { id, pinches: pinches_in_a_jar }] and @tin == old @tin
    }
  }

  if @opened.has(arrival) { return none }
  id = @register.admit(arrival)
  match arrival.kind {
    :seed => @tin.push(id)
    :pollen => @jars.push(Jar { id, pinches: pinches_in_a_jar })
  }

  @opened.enter(arrival, id, @day)
  id
}

// Whatever comes by sea has its parcel's sender, generation and islands, and then home.
spec fn Island.is_passport_for(self, id: Id, arrival: Parcel) -> Bool {
  @passport(id).origin == :arrived(arrival.kind, arrival.route[arrival.route.size - 1])
    and @passport(id).generation == arrival.generation
    and @passport(id).route == arrival.route.filter(stop => stop != @home()) + [@home()]
}

pub fn Island.pin(edit self, list: WantList) -> Pinning {
  // A want list gives nothing: no gene, no passport and no line in the log.
  claim identical(self, Island { ..old self, board: @board })

  claim result == match (old @board).find(list.isle) {
    _ if list.isle == @home() => Pinning.own_island
    some(was) if was.list == list => :same_again
    some(was) if was.list.day > list.day => :earlier
    else => :pinned
  }

  claim if result == :pinned {
    @board.find(list.isle) is some(now) and now.list == list and now.sent.is_empty()
  } else {
    identical(self, old self)
  }

  claim @has_same_pins_but(list.isle, old @board)

  if list.isle == @home() { :own_island } else { @board.pin(list) }
}

// If another tab has just pinned a newer list from that friend, that one stays up.
pub fn Island.take_down(edit self, list: WantList) {
  claim @board.pins == (old @board.pins).filter(pin => pin.list != list)
  claim identical(self, Island { ..old self, board: @board })

  @board.take_down(list)
}

pub fn Island.mark_sent(edit self, friend: Isle, sent: Parcel) {
  claim identical(self, Island { ..old self, board: @board })
  claim @has_same_pins_but(friend, old @board)
  claim match (old @board).find(friend) {
    some(was) if @posted.has_row_for(sent) => @board.find(friend) is some(now)
      and now.list == was.list
      and every other: Parcel {
        now.sent.has(other) == (other == sent or was.sent.has(other))
      }
    else => identical(self, old self)
  }

  if @posted.has_row_for(sent) { @board.mark_sent(friend, sent) }
}

pub spec fn Island.has_same_pins_but(self, changed: Isle, before: Board) -> Bool {
  every friend: Isle {
    friend == changed or @board.find(friend) == before.find(friend)
  }
}

// Returns what's been opened and then what's been posted, each with the latest first.
pub fn Island.log(self) -> List<LogRow> {
  claim every row: LogRow { result.has(row) == @is_in_log(row) }

  @opened.rows().reversed().map(entry => LogRow { deed: :opened, entry })
    + @posted.rows().reversed().map(entry => LogRow { deed: :posted, entry })
}

pub spec fn Island.is_in_log(self, row: LogRow) -> Bool {
  if row.deed == :opened { @opened.rows().has(row.entry) } else { @posted.rows().has(row.entry) }
}

// A mark needs its parcel to be in the log, so a posted row takes its marks with it.
pub fn Island.remove_rows(edit self, rows: [LogRow]) {
  claim @is_tidied(rows, old self)

  @opened.remove(entries_of(rows, :opened))
  @posted.remove(entries_of(rows, :posted))
  @board.keep_marks_in(@posted)
}

fn entries_of(rows: [LogRow], deed: Deed) -> List<Entry> {
  claim every entry: Entry { result.has(entry) == rows.has(LogRow { deed, entry }) }

  rows.filter(row => row.deed == deed).map(row => row.entry)
}

// Just these rows have left the log, and just their marks have left the lists.
pub spec fn Island.is_tidied(self, rows: [LogRow], before: Island) -> Bool {
  identical(self, Island { ..before, opened: @opened, posted: @posted, board: @board })
    and (every row: LogRow {
      @is_in_log(row) == (before.is_in_log(row) and not rows.has(row))
    })
    and @board.pins.size == before.board.pins.size
    and every i, was in before.board.pins {
      @board.pins[i].list == was.list
        and @board.pins[i].sent == was.sent.filter(sent => @posted.has_row_for(sent))
    }
}

// Returns everything that's on the island: wild, in a bed or a pod, in the tin or in a jar.
pub fn Island.stock(self) -> List<Id> {
  claim every id in result { id < @register.size() }
  claim every id: Id { result.has(id) == @has_in_stock(id) }

  List.filled_by(wild_count, id => id)
    + @beds.filter_map(bed => bed?.id)
    + @beds.filter_map(bed => bed?.mate())
    + @tin
    + @jars.map(jar => jar.id)
}

pub fn Island.held(self) -> List<Genome> {
  claim every gene: Gene {
    result.any(genome => genome.carries(gene)) == @has_gene(gene)
  }

  @stock().map(id => @genome(id))
}

// Returns what `held` does, without the pollen.
pub fn Island.plants_and_seeds(self) -> List<Genome> {
  claim every gene: Gene {
    result.any(genome => genome.carries(gene)) == @has_plant_or_seed_with(gene)
  }

  ids = List.filled_by(wild_count, id => id) + @beds.filter_map(bed => bed?.id) + @tin
  ids.map(id => @genome(id))
}

// The herbarium has no form that didn't either grow wild here or come over the sea.
pub proof fn forms_are_wild_or_swapped(island: Island, gene: Gene) {
  require island.herbarium.has(gene)

  claim any source, passport in island.register.passports {
    passport.genome.carries(gene) and (source < wild_count or passport.origin is :arrived(_, _))
  }

  if island.herbarium.find(gene) is some(pressing) {
    register.genes_are_wild_or_swapped(island.register, pressing.plant, gene)
  }
}

spec fn Island.has_in_stock(self, id: Id) -> Bool {
  id < wild_count or @tin.has(id) or (any jar in @jars { jar.id == id }) or any bed in @beds {
    bed is some(plant) and (plant.id == id or plant.mate() == id)
  }
}

pub spec fn Island.has_gene(self, gene: Gene) -> Bool {
  any id, passport in @register.passports { @has_in_stock(id) and passport.genome.carries(gene) }
}

pub spec fn Island.is_plant_or_seed(self, id: Id) -> Bool {
  id < wild_count or @tin.has(id) or any bed in @beds { bed is some(plant) and plant.id == id }
}

// Pollen is no safe source, since its seeds might not inherit the gene.
pub spec fn Island.has_plant_or_seed_with(self, gene: Gene) -> Bool {
  any id, passport in @register.passports {
    @is_plant_or_seed(id) and passport.genome.carries(gene)
  }
}

// Whether this form isn't pressed, and its last plant or seed has gone since `before`.
pub spec fn Island.has_lost_last(self, gene: Gene, before: Island) -> Bool {
  not before.herbarium.has(gene)
    and before.has_plant_or_seed_with(gene)
    and not @has_plant_or_seed_with(gene)
}

// The offer is worked out afresh each time, so it follows whatever the island gains or loses.
pub fn Island.offer(self) -> Parcel? {
  claim (result is none) == @visit.cargo.is_empty()
  claim if result is some(offer) { @visit.cargo.has(offer) }
  claim if any seed in @visit.cargo { @lacks_a_gene_of(seed.genome) } {
    result is some(offer) and @lacks_a_gene_of(offer.genome)
  }

  sailors.choose_offer(@visit.cargo, @held(), @herbarium)
}

spec fn Island.lacks_a_gene_of(self, genome: Genome) -> Bool {
  any gene: Gene { genome.carries(gene) and not @has_gene(gene) }
}

// A sailor takes a home-bred seed from the tin. It has to show any wish, and not just hide it.
spec fn Island.is_fair_price(self, seed: Id) -> Bool {
  @tin.has(seed)
    and @passport(seed).origin is :bred(_, _)
    and if @visit.wish is some(wish) { @genome(seed).shown(wish.feature) == wish }
}

pub fn Island.would_sailor_take(self, seed: Id) -> Bool {
  claim result == @is_fair_price(seed)

  if not @tin.has(seed) or @passport(seed).origin is not :bred(_, _) { return false }
  @genome(seed).shows(@visit.wish else return true)
}

// Swaps a seed from the tin for the one that's on offer, and returns the new seed.
pub fn Island.trade(edit self, payment: Id, wanted: Parcel) -> Id? {
  claim (result is not none) == ((old self).offer() == wanted and (old self).is_fair_price(payment))
  claim match result {
    some(id) => @genome(id) == wanted.genome and @tin.has(id) and not @tin.has(payment)
    none => identical(self, old self)
  }

  claim if result is some(id) { @is_passport_for(id, wanted) }

  // It's one seed for one, and the sailor doesn't have that seed to trade again.
  claim if result is some(id) {
    id == old @register.size()
      and @register.size() == id + 1
      and @tin == (old @tin).filter(seed => seed != payment) + [id]
      and @visit.cargo == (old @visit.cargo).filter(seed => seed != wanted)
  }

  // The first trade leads to a wish for a color, and the next to a wish for a petal.
  claim if result is not none {
    @is_wish_for(if old @visit.wish is none { :color } else { :petal }, @visit.wish)
  }

  if @offer() != wanted or not @would_sailor_take(payment) { return none }
  @tin.retain(seed => seed != payment)
  id = @register.admit(wanted)
  @tin.push(id)
  @visit.cargo.retain(seed => seed != wanted)
  @visit.wish = @next_wish(wanted.serial)
  id
}

// A sailor only wishes for a form that has bloomed here and can be bred again.
spec fn Island.is_wish_for(self, feature: Feature, wish: Gene?) -> Bool {
  match wish {
    some(gene) => gene.feature == feature and @herbarium.has(gene) and @has_gene(gene)
    none => every gene: Gene {
      not (gene.feature == feature and @herbarium.has(gene) and @has_gene(gene))
    }
  }
}

fn Island.next_wish(self, whim: Int) -> Gene? {
  feature: Feature = if @visit.wish is none { :color } else { :petal }
  held = @held()
  forms = genes.genes_of(feature)
    .filter(gene => @herbarium.has(gene) and held.any(genome => genome.carries(gene)))
  if forms.is_empty() { none } else { forms[whim % forms.size] }
}

// Returns how many nights it is until the sailor at the jetty makes way for the next.
pub fn Island.nights_in_port(self) -> Int {
  sailors.days_in_port - (@day - 1) % sailors.days_in_port
}

pub fn Island.sleep(edit self) {
  claim @day == old @day + 1
  claim every gene: Gene {
    @herbarium.has(gene) == ((old @herbarium).has(gene) or @is_blooming(gene))
  }

  claim every pressing in @herbarium.pressings[old @herbarium.pressings.size..] {
    pressing.day == @day
  }

  // A new sailor calls every three days, and until then nothing is added to the cargo.
  claim @visit == if old @day % 3 == 0 { sailors.visit_on(@home(), @day) } else { old @visit }

  @day += 1
  if @nights_in_port() == sailors.days_in_port { @visit = sailors.visit_on(@home(), @day) }
  for bed in 0..bed_count {
    if @beds[bed] is some(plant) {
      @beds[bed] = Plant { id: plant.id, stage: plant.stage.next_morning() }
    }
  }

  @press_blooms()
}

// Whether a flower in one of the beds shows this form.
spec fn Island.is_blooming(self, gene: Gene) -> Bool {
  any bed in @beds {
    bed is some(plant) and plant.is_in_flower() and @register.passports[plant.id].genome.shows(gene)
  }
}

fn Island.press_blooms(edit self) {
  claim every gene: Gene {
    @herbarium.has(gene) == ((old @herbarium).has(gene) or @is_blooming(gene))
  }

  for bed in @beds {
    if bed is some(plant) and plant.is_in_flower() {
      @herbarium.press(plant.id, @register.passports[plant.id].genome, @day)
    }
  }
}
