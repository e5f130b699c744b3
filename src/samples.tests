// Small cemeteries for tests.
import ./lives { Life, Place, Stay, Year }

// A life with a stay for each (place, from, to), which ends when the last of them does.
pub fn life(born: Year, stays: [(Place, Year, Year)]) -> Life {
  Life {
    given_name: "Ann",
    surname: "Born{born}",
    sex: :female,
    born,
    died: stays.map(stay => stay.2).max() else born,
    stays: stays.map(((place, from, to)) => Stay { place, role: :lodger, from, to }),
  }
}
