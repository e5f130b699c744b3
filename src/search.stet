// Finds a shortest chain, by spreading the story through the cemetery one telling at a time.
//
// A plain breadth-first search would be wrong. Someone who's reached late by a short chain may be
// reached sooner by a longer one, and then has more listeners. So each round keeps, for every
// person, the chain that reaches them soonest among those that are no longer than that round.
import ./chains { ends_with, grows_from, has_no_repeats, repeat_has_shortcut }
import ./lives { Life, Person, Year }
import ./telling { Link, Scene, could_learn, was_at }

part proofs/search

const years_per_place = 2048
const scene_count = 256 * years_per_place

// Someone who could tell the story, for each place in each year.
type Tellers { by_scene: List<Person?> } where by_scene.size == scene_count

fn slot(scene: Scene) -> Size { Int(scene.place) * years_per_place + scene.year }

fn Tellers.at(self, scene: Scene) -> Person? { @by_scene[slot(scene)] }

fn Tellers.add(edit self, teller: Person, life: Life, learned: Year) {
  claim every scene: Scene {
    if was_at(life, scene) and scene.year > learned {
      @at(scene) == teller
    } else {
      @at(scene) == (old self).at(scene)
    }
  }

  for stay in life.stays {
    for year in max(stay.from, learned + 1)..stay.to + 1 {
      @by_scene[slot(Scene { place: stay.place, year })] = teller
    }
  }
}

fn find_tellers(people: [Life], chains: [List<Link>]) -> Tellers {
  require chains.size == people.size
  claim every scene: Scene {
    if result.at(scene) is some(teller) {
      teller < people.size
        and was_at(people[teller], scene)
        and knows_by(chains[teller], scene.year - 1)
    }
  }

  claim every scene: Scene {
    every teller in 0..people.size {
      if was_at(people[teller], scene) and knows_by(chains[teller], scene.year - 1) {
        result.at(scene) is not none
      }
    }
  }

  var tellers = Tellers { by_scene: List.filled(scene_count, none) }
  for person, life in people {
    if chains[person].last() is some(link) { tellers.add(person, life, link.scene.year) }
  }

  tellers
}

// Returns when and where the listener is first beside a teller, and old enough.
fn first_hearing(listener: Life, tellers: Tellers) -> Scene? {
  claim if result is some(scene) {
    could_learn(listener, scene) and tellers.at(scene) is not none
  }

  claim every scene: Scene {
    if could_learn(listener, scene) and tellers.at(scene) is not none {
      result is some(first) and first.year <= scene.year
    }
  }

  var first: Scene? = none
  for stay in listener.stays {
    for year in max(stay.from, listener.born + telling.remembering_age)..stay.to + 1 {
      scene = Scene { place: stay.place, year }
      if tellers.at(scene) is none { continue }
      if first is some(found) and found.year <= year { break }
      first = scene
    }
  }

  first
}

// Returns each person's soonest chain when one more telling is allowed. `starts` and `size` are
// only for the proof.
fn spread(
  people: [Life],
  chains: [List<Link>],
  starts: [Link],
  barred: [Person],
  size: Int,
) -> List<List<Link>> {
  proved require are_real(people, starts, barred, chains, size)
  claim are_real(people, starts, barred, result, size + 1)
  claim is_spread(people, barred, chains, result)

  tellers = find_tellers(people, chains)
  var next = List<List<Link>>()
  for person, life in people {
    invariant next.size == person
    invariant every p in 0..person { is_real(people, starts, barred, next[p], p, size + 1) }
    invariant every p in 0..person { has_heard(people, barred, chains, p, next[p]) }

    var chain = chains[person]
    if not barred.has(person)
        and first_hearing(life, tellers) is some(scene)
        and is_sooner(scene, chain) {
      teller = tellers.at(scene) else panic("a story is only heard where it's told")
      chain = chains[teller] + [Link { person, scene }]
    }

    next.push(chain)
  }

  next
}

fn is_sooner(scene: Scene, chain: [Link]) -> Bool {
  known = chain.last() else return true
  scene.year < known.scene.year
}

// Returns each person's soonest chain before any telling.
fn first_round(people: [Life], starts: [Link]) -> List<List<Link>> {
  require starts.all(start => start.person < people.size)
  claim are_real(people, starts, [], result, 1)
  claim every start in starts { knows_by(result[start.person], start.scene.year) }

  var chains = List.filled(people.size, List<Link>())
  for start in starts {
    if is_sooner(start.scene, chains[start.person]) { chains[start.person] = [start] }
  }

  chains
}

// Returns a chain with the fewest people from any of `starts` to `target`, if there's any chain.
// Chains with a listener who is `barred` don't count.
pub fn shortest(
  people: [Life],
  starts: [Link],
  target: Person,
  barred: [Person] = [],
) -> List<Link>? {
  require target < people.size and starts.all(start => start.person < people.size)
  claim if result is some(found) {
    grows_from(people, starts, barred, found) and ends_with(found, target) and has_no_repeats(found)
  }

  claim every other: List<Link> {
    if grows_from(people, starts, barred, other) and ends_with(other, target) {
      result is some(found) and found.size <= other.size
    }
  }

  var chains = first_round(people, starts), size = 1
  while chains[target].is_empty() {
    // Each person's chain keeps the rules, and has at most `size` people.
    invariant size >= 1 and are_real(people, starts, barred, chains, size)

    // No other chain of that size reaches anyone sooner.
    invariant covers(people, starts, barred, chains, size)

    // No smaller chain reaches the target, or an earlier round would have stopped.
    invariant every other: List<Link> {
      if grows_from(people, starts, barred, other) and ends_with(other, target) {
        other.size >= size
      }
    }

    next = spread(people, chains, starts, barred, size)
    proof covers_one_more(people, starts, barred, chains, next, size)
    if next == chains {
      prove every other: List<Link> {
        if grows_from(people, starts, barred, other) { is_matched(chains, other) }
      } by {
        covers_all(people, starts, barred, chains, other)
      }

      return none
    }

    chains = next
    size += 1
  }

  proof shortest_has_no_repeats(people, starts, barred, chains[target], target)
  chains[target]
}
