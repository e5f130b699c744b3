import ./model
import ./samples { attempt_among, life, story, village_after }

fn marked(attempt: Attempt) -> List<Person> { attempt.chain.map(link => link.person) }

// Tries to mark each of the villagers, going on past any refusal, and returns who was accepted.
fn accepted(people: [Person]) -> List<Person> {
  var attempt = village_after([])
  for person in people { _ = attempt.mark(person) }
  marked(attempt)
}

test "a chain begins with a witness who was old enough" {
  expect accepted([1, 2, 3, 4]).is_empty()
  expect accepted([0]) == [0]
}

test "each person learns the story at their first chance" {
  attempt = village_after([0, 1, 2, 4])
  expect attempt.chain.map(link => link.scene.year) == [1707, 1708, 1751, 1790]
  expect attempt.is_solved()
}

test "a stranger, or someone who's in the chain, can't be marked" {
  expect accepted([0, 4, 1, 0, 1, 3]) == [0, 1]
}

test "people are taken back from the end" {
  var attempt = village_after([0, 2, 4])
  expect attempt.take_back() == 4 and not attempt.is_solved()
  expect attempt.take_back() == 2 and attempt.take_back() == 0 and attempt.take_back() is none
}

test "without one person, the others hear the story at their first chance" {
  expect village_after([0, 1, 2]).without(1) == village_after([0, 2])
  expect village_after([0, 1, 2]).without(1).chain[1].scene.year == 1745
}

test "the story may have no way past someone who's left out" {
  attempt = village_after([0, 1, 2, 4])
  expect attempt.without(0) fails Gap { teller: none, listener: 1 }
  expect attempt.without(2) fails Gap { teller: some(1), listener: 4 }
}

test "the gap may be further on, if someone now hears the story too late" {
  people = [
    life(1700, [(0, 1700, 1710), (4, 1740, 1740), (2, 1750, 1750)]),
    life(1701, [(0, 1701, 1710), (1, 1711, 1711)]),
    life(1701, [(1, 1711, 1711), (3, 1720, 1720), (4, 1740, 1740)]),
    life(1702, [(3, 1720, 1720)]),
    life(1730, [(2, 1750, 1800)]),
  ]
  expect attempt_among(people, [0, 1, 2]).without(1).chain[1].scene.year == 1740
  expect attempt_among(people, [0, 1, 2, 3]).without(1) fails Gap { teller: some(2), listener: 3 }
}

// Returns whether the others can do without the person at that position.
fn check_without(attempt: Attempt, position: Size) -> Bool {
  others = marked(attempt).filter(person => person != attempt.chain[position].person)
  years = model.years_learned(attempt.people(), others)
  rest = attempt.without(position) catch gap {
    expect gap.listener == others[years.size] and gap.teller == others.get(years.size - 1)
    return false
  }

  expect marked(rest) == others and rest.chain.map(link => Int(link.scene.year)) == years
  expect rest.is_hinted == attempt.is_hinted
  true
}

test "leaving anyone out of any chain in some hamlets goes as the model says" {
  set_time_limit(120s)
  var outcomes = List<Bool>()
  for seed in 0..200 {
    for attempt in take samples.hamlet_attempts(u32(seed)) {
      var start = attempt
      if seed % 2 == 0 { start.note_hint() }
      for position in 0..start.chain.size - 1 { outcomes.push(check_without(start, position)) }
    }
  }

  expect outcomes.count(is_spare => is_spare) >= 100
  expect outcomes.count(is_spare => not is_spare) >= 100
}

test "a hint gives the best next person, or says that the chain is a dead end" {
  expect village_after([]).hint() == :next(0, 3)
  expect village_after([0]).hint() == :next(2, 3)
  expect village_after([0, 1]).hint() == :next(2, 4)
  expect village_after([0, 3]).hint() == :dead_end
  expect village_after([0, 2, 4]).hint() is none
}

test "a hint never names someone who is already in the chain" {
  people = [
    life(1700, [(0, 1700, 1750), (2, 1740, 1745)]),
    life(1701, [(0, 1701, 1720)]),
    life(1720, [(2, 1740, 1800)]),
  ]
  expect attempt_among(people, [0, 1]).hint() == :dead_end
}

// The size of the model's best solution that begins with the chain.
fn fewest_from(attempt: Attempt) -> Int? {
  (people, target) = (attempt.people(), attempt.challenge.target)
  if attempt.chain.last() is some(teller) {
    return model.fewest_people(people, marked(attempt), teller.scene.year, target)
  }

  var sizes = List<Int>()
  for person, someone in people {
    if someone.born > 1700 or not model.is_there(someone, 0, 1707) { continue }
    if model.fewest_people(people, [person], 1707, target) is some(size) { sizes.push(size) }
  }

  sizes.min()
}

fn check_hint(attempt: Attempt) {
  size = attempt.chain.size
  fewest = fewest_from(attempt)
  hint = attempt.hint()
  expect (hint == :dead_end) == (fewest is none)
  expect (hint is some(:next(_, _))) == (fewest is some(best) and best > size)
  match hint {
    none => expect fewest == size
    some(:dead_end) => expect fewest is none
    some(:next(person, total)) => {
      var next = copy attempt
      expect fewest == total and next.mark(person) and fewest_from(next) == total
    }
  }
}

test "every hint is true, for every chain that can be marked in some hamlets" {
  set_time_limit(120s)
  var hints = List<Hint?>()
  for seed in 0..200 {
    for attempt in samples.hamlet_attempts(u32(seed)) {
      check_hint(attempt)
      hints.push(attempt.hint())
    }
  }

  // The hamlets have to give plenty of each kind.
  expect hints.count(hint => hint == :dead_end) >= 20
  expect hints.count(hint => hint is some(:next(_, _))) >= 20
}

fn would_gain_by_repeating(attempt: Attempt) -> Bool {
  (people, target) = (attempt.people(), attempt.challenge.target)
  teller = attempt.chain.last() else return false
  rest = model.fewest_people(people, [teller.person], teller.scene.year, target) else return false
  fewest_from(attempt) != attempt.chain.size - 1 + rest
}

test "every hint is true, for chains that would do better by repeating someone" {
  set_time_limit(120s)
  var hints = List<Hint?>()
  for seed in 0..200 {
    challenge = Challenge.of(Frozen.of(samples.hermits(u32(seed))), story(2)) else continue
    for attempt in samples.continuations(Attempt.new(challenge)).filter(would_gain_by_repeating) {
      check_hint(attempt)
      hints.push(attempt.hint())
    }
  }

  expect hints.count(hint => hint == :dead_end) >= 20
  expect hints.count(hint => hint is some(:next(_, _))) >= 20
}

test "hints lead to the end from any chain, in as many people as they promise" (
  seed: u32,
  place: u8,
  picks: List<u8>,
) {
  challenge = Challenge.of(Frozen.of(samples.hamlet(seed)), story(place % 3)) else return
  var attempt = Attempt.new(challenge), promised: Int? = none
  for pick in picks { _ = attempt.mark(Int(pick) % 6) }
  for _ in 0..12 {
    check_hint(attempt)
    match attempt.hint() else break {
      :dead_end => expect attempt.take_back() is not none and promised is none
      :next(person, total) => {
        expect attempt.mark(person) and (promised else total) == total
        promised = total
      }
    }
  }

  expect attempt.is_solved() and (promised else attempt.chain.size) == attempt.chain.size
}
