// Small cemeteries for tests.
import random
import ./lives { Life, Place, Stay, Year }

// A life with a stay for each (place, from, to), which ends when the last of them does.
pub fn life(born: Year, stays: [(Place, Year, Year)]) -> Life {
  Life {
    given_name: "Ann",
    surname: "Born{born}",
    sex: :female,
    born,
    died: stays.map(stay => stay.2).max() else born,
    stays: stays.map(((place, from, to)) => Stay { place, role: :lodger, from, to }),
  }
}

// Six lives among three places, so crowded that ties and near misses are common.
pub fn hamlet(seed: u32) -> List<Life> {
  var rng = random.new(seed)
  List.filled_by(6, _ => {
    born = 1700 + rng.below(12)
    life(born, List.filled_by(rng.below(4), _ => {
      from = born + rng.below(16)
      (u8(rng.below(3)), from, from + rng.below(9))
    }))
  })
}
