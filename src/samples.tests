// Small cemeteries for tests.
import random
import ./attempt { Attempt }
import ./challenge { Challenge }
import ./lives { Life, Person, Place, Stay, Year }
import ./stories { Story }
import ./telling { Scene }

// A life with a stay for each (place, from, to), which ends when the last of them does.
pub fn life(born: Year, stays: [(Place, Year, Year)]) -> Life {
  Life {
    given_name: "Ann",
    surname: "Born{born}",
    sex: :female,
    born,
    died: stays.map(stay => stay.2).max() else born,
    stays: stays.map(((place, from, to)) => Stay { place, role: :lodger, from, to }),
  }
}

// Six lives among three places, so crowded that ties and near misses are common.
pub fn hamlet(seed: u32) -> List<Life> {
  var rng = random.new(seed)
  List.filled_by(6, _ => {
    born = 1692 + rng.below(16)
    life(born, List.filled_by(rng.below(5), _ => {
      from = born + rng.below(20)
      (u8(rng.below(3)), from, from + rng.below(14))
    }))
  })
}

// Seven people who meet only in pairs, a year at a time, so that the best way on from a chain
// would often go back through it. Person 0 is the witness, and person 6 is the last at place 2.
pub fn hermits(seed: u32) -> List<Life> {
  var rng = random.new(seed), stays = List.filled(7, List<(Place, Year, Year)>())
  stays[0].push((0, 1707, 1707))
  for year in 1708..1732 {
    for _ in 0..2 { stays[rng.below(6)].push((1, year, year)) }
  }

  // Only the witness and one other ever meet the target.
  stays[0].push((2, 1740, 1740))
  stays[5].push((2, 1741, 1741))
  stays[6].push((2, 1740, 1750))
  stays.map(own => life(1700, own))
}

// A story that was seen at place 0 in 1707, and has to reach the last person at `last_of`.
pub fn story(last_of: Place) -> Story {
  Story { ..stories.all[0], event: Scene { place: 0, year: 1707 }, last_of }
}

// The story has to reach the last person at place 2. It insists that each of the marks succeeds.
pub fn attempt_among(take people: List<Life>, marks: [Person]) -> Attempt {
  var attempt =
    Attempt.new(Challenge.of(Frozen.of(people), story(2)) else panic("it has a solution"))
  for person in marks { expect attempt.mark(person) }
  attempt
}

// Every chain that can be marked in a hamlet, or none if it has no challenge.
pub fn hamlet_attempts(seed: u32) -> List<Attempt> {
  challenge = Challenge.of(Frozen.of(hamlet(seed)), story(u8(seed % 3))) else return []
  continuations(Attempt.new(challenge))
}

// The attempt, and every chain that can be marked from it.
pub fn continuations(attempt: Attempt) -> List<Attempt> {
  var found: List<Attempt> = [attempt]
  for person in 0..attempt.people().size {
    var next = copy attempt
    if next.mark(person) { found.append(continuations(next)) }
  }

  found
}

// A story can go 0, 2, 4, or the long way round by 0, 1, 2, 4. It can also go to 3, and no further.
pub fn village() -> List<Life> {
  [
    life(1690, [(0, 1700, 1750), (3, 1760, 1760)]),
    life(1701, [(0, 1701, 1720), (1, 1721, 1770)]),
    life(1730, [(0, 1745, 1750), (1, 1751, 1770), (2, 1771, 1800)]),
    life(1740, [(3, 1740, 1790)]),
    life(1780, [(2, 1790, 1850)]),
  ]
}

pub fn village_after(marks: [Person]) -> Attempt { attempt_among(village(), marks) }
