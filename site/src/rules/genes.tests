import ./samples { genome }

test "a plant shows its lower gene, and carries both" {
  plant = genome("52 00 00 00 00 00")
  expect plant.shown(:petal).rank == 2 and plant.hidden(:petal).rank == 5
  expect genes_of(:petal).filter(gene => plant.shows(gene)).map(gene => gene.rank) == [2]
  expect genes_of(:petal).filter(gene => plant.carries(gene)).map(gene => gene.rank) == [2, 5]
}

test "two carriers show a hidden gene in one seed out of four" {
  carrier = genome("05 00 00 00 00 00")
  expect genes_of(:petal).map(gene => quarters_showing(carrier, carrier, gene))
    == [3, 0, 0, 0, 0, 1]
}

test "every feature is inherited apart from the others" {
  (mother, father) = (genome("01 01 01 01 01 01"), genome("23 23 23 23 23 23"))
  expect Set.of(List.filled_by(4096, luck => cross(mother, father, luck))).size == 4096
}

test "the odds are those of all the seeds that a cross can give" (gene: Gene) {
  (mother, father) = (genome("05 13 22 45 03 14"), genome("25 13 04 55 12 40"))
  seeds = List.filled_by(4096, luck => cross(mother, father, luck))
  expect seeds.count(seed => seed.shows(gene)) == 1024 * quarters_showing(mother, father, gene)
}
