import ./samples { genome, parcel_of }

test "any six sailors in a row carry every gene between them" (home: Isle, first_day: u16) {
  cargo = List
    .filled_by(6, turn => visit_on(home, 1 + first_day + turn * days_in_port))
    .flat_map(visit => visit.cargo)
  expect genes.all_genes().all(gene => cargo.any(seed => seed.genome.carries(gene)))
}

test "a gene's carrier brings it on every visit" (home: Isle, day: u16) {
  visit = visit_on(home, 1 + day)
  for gene in genes.all_genes().filter(gene => carrier_of(gene) == visit.sailor) {
    expect visit.cargo.any(seed => seed.genome.carries(gene))
  }
}

test "a sailor's cargo is three different seeds, which come from the last of their ports" (
  home: Isle,
  day: u16,
) {
  visit = visit_on(home, 1 + day)
  expect Set.of(visit.cargo).size == 3 and visit.wish is none
  expect visit.cargo.all(seed => seed.kind == :seed and seed.sender() == visit.sailor.ports()[2])
}

test "no two sailors share a port" {
  expect Set.of(Sailor.all.flat_map(sailor => sailor.ports())).size == 18
}

test "a gene that's lacking is offered even if it's hidden, and has been pressed already" {
  held = [genome("01 01 01 01 01 01")]
  (known, hiding) =
    (parcel_of(:seed, "11 11 11 11 11 11", [1]), parcel_of(:seed, "05 00 00 00 00 00", [1]))
  var collection = Herbarium()
  collection.press(0, genome("55 00 00 00 00 00"), 1)
  expect choose_offer([known, hiding], held, collection) == hiding
  expect choose_offer([hiding, known], held, collection) == hiding
  expect choose_offer([known], held, collection) == known
}

test "of two genes that are lacking, the one that the herbarium needs is offered" {
  (pressed, needed) =
    (parcel_of(:seed, "55 00 00 00 00 00", [1]), parcel_of(:seed, "44 00 00 00 00 00", [1]))
  var collection = Herbarium()
  collection.press(0, pressed.genome, 1)
  held = [genome("00 00 00 00 00 00")]
  expect choose_offer([pressed, needed], held, collection) == needed
  expect choose_offer([needed, pressed], held, collection) == needed
}
