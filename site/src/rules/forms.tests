import ./genes { Feature }
import ./samples { genome }

expect flower_name(genome("55 24 35 00 00 00")) == "Freckled Coral Flame"
expect flower_name(genome("12 34 05 00 00 00")) == "Lagoon Lance"
expect gene_name(Gene { feature: :eye, rank: 4 }) == "Nautilus eye"

test "each of the 36 genes has a name of its own" {
  expect Set.of(genes.all_genes().map(gene => Text(form_name(gene)))).size == 36
}

test "a look has the shown gene of each feature" {
  expect look_of(genome("05 15 25 35 45 55")) == Look {
    petal: :round,
    color: :saffron,
    marking: :veined,
    crown: :double,
    eye: :nautilus,
    leaf: :tendril,
  }
}

// A drawing is chosen by its case's name, so a label that moved to another row would misname it.
test "each form is drawn as the one that it's called" {
  for rank in 0..genes.rank_count {
    look = look_of(genome("{rank}{rank} ".repeat(6)))
    expect Feature.all.map(feature => form_name(Gene { feature, rank }).lower_ascii()) == [
      look.petal.name,
      look.color.name,
      look.marking.name,
      look.crown.name,
      look.eye.name,
      look.leaf.name,
    ]
  }
}
