import ./art/flower { Portrait }
import ./art/parts { Parts }
import ./rules/genes { Genome, Pair }

view Page() {
  <Parts/>
  <main style.display="grid" style.grid-template-columns="repeat(12, 1fr)">
    for n in 0..48 {
      <Portrait genome={sample(n)}/>
    }
  </main>
}

fn sample(n: Int) -> Genome {
  ranks = [n, n / 6 + n, n / 2 + n / 12, n / 6, n + n / 3, n / 6 + n * 5]
  var pairs = [Pair(0, 0); 6]
  for i, rank in ranks { pairs[i] = Pair(rank % 6, 5) }
  Genome { pairs }
}
