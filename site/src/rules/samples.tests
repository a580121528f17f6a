// Values for the other tests to use.
import ./genes { Genome, Pair }

// Reads a genome such as "00 12 00 35 00 00", which has the two ranks for each feature.
pub fn genome(ranks: Str) -> Genome {
  var pairs = [Pair(0, 0); 6]
  for i, pair in ranks.words().list() { pairs[i] = Pair(Int(pair[0] - '0'), Int(pair[1] - '0')) }

  Genome { pairs }
}
