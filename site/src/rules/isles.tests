expect Isle.numbered(0).name() == "Little Gannet Isle"
expect Isle.numbered(isle_count - 1).name() == "Lucky Mermaid Folly"
expect Isle.numbered(2 * 961 + 16 * 31 + 1).name() == "Far Kettle Skerry"

fn wild_genes(isle: Isle) -> List<genes.Gene> {
  plants = isle.wild_plants()
  genes.all_genes().filter(gene => plants.any(plant => plant.carries(gene)))
}

test "no two islands have the same name" {
  expect Set.of(List.filled_by(isle_count, n => Isle.numbered(n).name())).size == isle_count
}

test "every island begins with nine genes, and every gene is wild somewhere" {
  set_time_limit(120s)
  var found = Set<genes.Gene>()
  for number in 0..isle_count {
    wild = wild_genes(Isle.numbered(number))
    expect wild.size == 9
    for gene in wild { found.add(gene) }
  }

  expect found.size == 36
}

// This is recorded from the program. It notices a change to any island's plants, even one that
// comes from a new version of `random`.
test "every name has the wild plants that it always had" {
  set_time_limit(120s)
  var fingerprint = 0
  for number in 0..isle_count {
    for plant in Isle.numbered(number).wild_plants() {
      for pair in plant.pairs {
        fingerprint = (fingerprint * 37 + pair.shown * 6 + pair.hidden) % 1_000_000_007
      }
    }
  }

  expect fingerprint == 878028803
}

test "an island that's visited again moves to the end of a route" {
  (a, b) = (Isle.numbered(1), Isle.numbered(2))
  expect with_stop([], a) == [a] and with_stop([a], b) == [a, b] and with_stop([a, b], a) == [b, a]
}
