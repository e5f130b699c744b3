import ./model { fewest_people }
import ./samples { life }

const start = Link { person: 0, scene: Scene { place: 0, year: 1707 } }

fn people_in(chain: List<Link>?) -> List<Person> { (chain else []).map(link => link.person) }

test "a longer way to someone is kept if it reaches them sooner" {
  people = [
    life(1700, [(0, 1700, 1712), (1, 1760, 1760)]),
    life(1700, [(0, 1700, 1712), (2, 1715, 1715)]),

    // She can hear it from the witness in 1760, but only the long way round is in time for 1720.
    life(1700, [(2, 1715, 1715), (3, 1720, 1720), (1, 1760, 1760)]),
    life(1700, [(3, 1720, 1720)]),
  ]
  expect people_in(shortest(people, [start], 2)) == [0, 2]
  expect people_in(shortest(people, [start], 3)) == [0, 1, 2, 3]
}

test "there's no chain through a meeting that came too soon" {
  people = [
    life(1700, [(0, 1700, 1750)]),
    life(1700, [(1, 1700, 1730), (0, 1731, 1750)]),
    life(1700, [(1, 1700, 1790)]),
  ]
  expect shortest(people, [start], 2) is none
  expect shortest(people, [], 0) is none
  expect shortest(people, [start], 0) == [start]
}

test "the search agrees with trying every chain" (seed: u32) {
  people = samples.hamlet(seed)
  for target in 0..people.size {
    expect shortest(people, [start], target)?.size == fewest_people(people, [0], 1707, target)
  }
}

test "the search agrees with trying every chain, when some people may not be told" (
  seed: u32,
  picks: List<u8>,
) {
  people = samples.hamlet(seed)
  barred: List<Person> = picks.first_items(3).map(pick => Int(pick) % 6)
  for target in 0..people.size {
    expect shortest(people, [start], target, barred).map(chain => barred.size + chain.size)
      == fewest_people(people, barred + [0], 1707, target)
  }
}
