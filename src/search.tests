import ./samples { life }

const start = Link { person: 0, scene: Scene { place: 0, year: 1707 } }

fn people_in(chain: List<Link>?) -> List<Person> { (chain else []).map(link => link.person) }

test "a longer way to someone is kept if it reaches them sooner" {
  people = [
    life(1700, [(0, 1700, 1712), (1, 1760, 1760)]),
    life(1700, [(0, 1700, 1712), (2, 1715, 1715)]),

    // She can hear it from the witness in 1760, but only the long way round is in time for 1720.
    life(1700, [(2, 1715, 1715), (3, 1720, 1720), (1, 1760, 1760)]),
    life(1700, [(3, 1720, 1720)]),
  ]
  expect people_in(shortest(people, [start], 2)) == [0, 2]
  expect people_in(shortest(people, [start], 3)) == [0, 1, 2, 3]
}

test "there's no chain through a meeting that came too soon" {
  people = [
    life(1700, [(0, 1700, 1750)]),
    life(1700, [(1, 1700, 1730), (0, 1731, 1750)]),
    life(1700, [(1, 1700, 1790)]),
  ]
  expect shortest(people, [start], 2) is none
  expect shortest(people, [], 0) is none
  expect shortest(people, [start], 0) == [start]
}

// This model is from the spec's words. It tries every order of people in every year.
fn is_there(someone: Life, place: Int, year: Int) -> Bool {
  someone.stays.any(stay => stay.place == place and stay.from <= year and year <= stay.to)
}

fn fewest_people(people: [Life], told: [Person], learned: Int, target: Person) -> Int? {
  teller = told[told.size - 1]
  if teller == target { return told.size }

  var sizes = List<Int>()
  for listener, someone in people {
    if told.has(listener) { continue }
    for year in learned + 1..=someone.died {
      met = [0, 1, 2].any(
        place => is_there(people[teller], place, year) and is_there(someone, place, year)
      )
      if not met or year - someone.born < 7 { continue }
      if fewest_people(people, told + [listener], year, target) is some(size) { sizes.push(size) }
    }
  }

  sizes.min()
}

test "it agrees with trying every chain" (seed: u32) {
  people = samples.hamlet(seed)
  for target in 0..people.size {
    expect shortest(people, [start], target)?.size == fewest_people(people, [0], 1707, target)
  }
}
