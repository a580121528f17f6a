import ./isles { Isle }
import ./moves { Move, genes_on }
import ./parcel { Parcel }

fn needed_and_gone(before: Island, after: Island) -> List<Gene> {
  (had, has) = (genes_on(before), genes_on(after))
  genes.all_genes()
    .filter(gene => had.has(gene) and not has.has(gene) and not before.herbarium.has(gene))
}

test "a warning names just the needed forms that the island would lose" (
  home: Isle,
  gifts: [Parcel; 3],
  crosses: List<(Bed, u8)>,
  later: List<Move>,
) {
  set_time_limit(120s)
  var here = Island(home)

  // Moves alone seldom get a friend's genes into a pod, so the gifts are grown and crossed first.
  for i, gift in gifts { here.sow(3 + i, here.open(gift) else continue) }
  for _ in 0..2 { moves.make(edit here, :tend_all(0)) }
  for (bed, pick) in crosses { moves.make(edit here, :pollinate(bed, pick)) }
  for move in later { moves.make(edit here, move) }
  for bed in 0..island.bed_count {
    plant = here.beds[bed] else continue
    var after = copy here
    after.dig_up(bed, plant.id)
    expect lost_with_plant(here, bed, plant.id) == needed_and_gone(here, after)
  }

  for seed in [0, 1, 2] + here.tin {
    var after = copy here
    _ = after.post_seed(seed)
    expect lost_with_seed(here, seed) == needed_and_gone(here, after)
  }
}
