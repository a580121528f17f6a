import ./moves { Move, genes_on }
import ./samples { gannet, list_from }

test "after any moves, a list has just the forms that are neither here nor pressed" (
  home: Isle,
  later: List<Move>,
) {
  set_time_limit(120s)
  var here = Island(home)
  for move in later { moves.make(edit here, move) }
  present = genes_on(here)
  needed = genes.all_genes().filter(gene => not present.has(gene) and not here.herbarium.has(gene))
  expect (list_of(here)?.forms() else []) == needed
}

test "a list has its island's day, up to the last that a code has room for" {
  set_time_limit(120s)
  var here = gannet()
  for (day, listed) in [(20_000, 20_000), (29_791, 29_791), (29_792, 29_791)] {
    while here.day < day { here.sleep() }
    expect list_from(here).day == listed
  }
}
