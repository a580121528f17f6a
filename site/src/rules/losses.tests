import ./isles { Isle }
import ./moves { Move, genes_in_plants_and_seeds, genes_on }
import ./parcel { Parcel }

// A slow reading of the rules.
pub fn slow_loss(before: Island, after: Island) -> Loss {
  var loss = Loss {}
  (had, has) = (genes_on(before), genes_on(after))
  (was_safe, is_safe) = (genes_in_plants_and_seeds(before), genes_in_plants_and_seeds(after))
  for gene in genes.all_genes().filter(gene => not before.herbarium.has(gene)) {
    if had.has(gene) and not has.has(gene) {
      loss.gone.push(gene)
    } else if was_safe.has(gene) and not is_safe.has(gene) {
      loss.left_in_pollen.push(gene)
    }
  }

  for bed in 0..island.bed_count {
    if before.beds[bed]?.stage is some(:pollinated(father) | :ripe(father))
        and after.beds[bed] is none {
      loss.pods.push(Pod { bed, father })
    }
  }

  loss
}

test "a warning names just the needed forms that the island would lose" (
  home: Isle,
  gifts: [Parcel; 3],
  crosses: List<(Bed, u8)>,
  later: List<Move>,
) {
  set_time_limit(120s)
  var here = Island(home)

  // Moves alone seldom get a friend's genes into a pod, so the gifts are grown and crossed first.
  for i, gift in gifts { here.sow(3 + i, here.open(gift) else continue) }
  for _ in 0..2 { moves.make(edit here, :tend_all(0)) }
  for (bed, pick) in crosses { moves.make(edit here, :pollinate(bed, pick)) }
  for move in later { moves.make(edit here, move) }
  for bed in 0..island.bed_count {
    plant = here.beds[bed] else continue
    var after = copy here
    after.dig_up(bed, plant.id)
    expect between(here, after) == slow_loss(here, after)
  }

  for seed in [0, 1, 2] + here.tin {
    var after = copy here
    _ = after.post_seed(seed)
    expect between(here, after) == slow_loss(here, after)
  }
}
