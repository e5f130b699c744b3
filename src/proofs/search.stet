// Why the search's chain is shortest. `chains` has a chain for each person, or an empty one for
// someone whom the story hasn't reached.
part of search

spec fn knows_by(chain: [Link], year: Int) -> Bool {
  chain.size > 0 and chain[chain.size - 1].scene.year <= year
}

spec fn is_real(
  people: [Life],
  starts: [Link],
  barred: [Person],
  chain: [Link],
  person: Int,
  max_size: Int,
) -> Bool {
  chain.size == 0
    or (grows_from(people, starts, barred, chain)
      and ends_with(chain, person)
      and chain.size <= max_size)
}

spec fn are_real(
  people: [Life],
  starts: [Link],
  barred: [Person],
  chains: [List<Link>],
  max_size: Int,
) -> Bool {
  chains.size == people.size and every person in 0..chains.size {
    is_real(people, starts, barred, chains[person], person, max_size)
  }
}

// `chain` reaches the listener no later than their chain in `before`, and no later than anyone in
// `before` could tell them, unless they're barred.
spec fn has_heard(
  people: [Life],
  barred: [Person],
  before: [List<Link>],
  listener: Int,
  chain: [Link],
) -> Bool {
  0 <= listener < people.size
    and before.size == people.size
    and (before[listener].size == 0
      or knows_by(chain, before[listener][before[listener].size - 1].scene.year))
    and every scene: Scene {
      every teller in 0..people.size {
        if not barred.has(listener)
            and knows_by(before[teller], scene.year - 1)
            and was_at(people[teller], scene)
            and could_learn(people[listener], scene) {
          knows_by(chain, scene.year)
        }
      }
    }
}

spec fn is_spread(
  people: [Life],
  barred: [Person],
  before: [List<Link>],
  after: [List<Link>],
) -> Bool {
  after.size == people.size
    and every person in 0..people.size { has_heard(people, barred, before, person, after[person]) }
}

// `chains` reaches the last person of `other` at least as soon as `other` does.
spec fn is_matched(chains: [List<Link>], other: [Link]) -> Bool {
  other.size > 0
    and other[other.size - 1].person < chains.size
    and knows_by(chains[other[other.size - 1].person], other[other.size - 1].scene.year)
}

spec fn covers(
  people: [Life],
  starts: [Link],
  barred: [Person],
  chains: [List<Link>],
  max_size: Int,
) -> Bool {
  every other: List<Link> {
    if grows_from(people, starts, barred, other) and other.size <= max_size {
      is_matched(chains, other)
    }
  }
}

// If a round matches a chain without its last link, the next round matches all of it.
proof fn match_last_link(
  people: [Life],
  starts: [Link],
  barred: [Person],
  before: [List<Link>],
  after: [List<Link>],
  other: [Link],
) {
  require is_spread(people, barred, before, after)
    and grows_from(people, starts, barred, other)
    and other.size > 1
  claim grows_from(people, starts, barred, other[..other.size - 1])
  claim if is_matched(before, other[..other.size - 1]) { is_matched(after, other) }
}

proof fn covers_one_more(
  people: [Life],
  starts: [Link],
  barred: [Person],
  before: [List<Link>],
  after: [List<Link>],
  size: Int,
) {
  require size >= 1
    and covers(people, starts, barred, before, size)
    and is_spread(people, barred, before, after)
  claim covers(people, starts, barred, after, size + 1)

  prove every other: List<Link> {
    if grows_from(people, starts, barred, other) and other.size <= size + 1 {
      is_matched(after, other)
    }
  } by {
    if other.size > 1 {
      match_last_link(people, starts, barred, before, after, other)
    }
  }
}

// Once a round changes nothing, it matches chains of every length.
proof fn covers_all(
  people: [Life],
  starts: [Link],
  barred: [Person],
  chains: [List<Link>],
  other: [Link],
) {
  require is_spread(people, barred, chains, chains)
  require every start in starts {
    start.person < chains.size and knows_by(chains[start.person], start.scene.year)
  }

  claim if grows_from(people, starts, barred, other) { is_matched(chains, other) }

  if grows_from(people, starts, barred, other) and other.size > 1 {
    covers_all(people, starts, barred, chains, other[..other.size - 1])
  }
}

// A shortest chain has nobody twice, or it would have a shortcut.
proof fn shortest_has_no_repeats(
  people: [Life],
  starts: [Link],
  barred: [Person],
  best: List<Link>,
  target: Person,
) {
  require grows_from(people, starts, barred, best) and ends_with(best, target)
  require every other: List<Link> {
    if grows_from(people, starts, barred, other) and ends_with(other, target) {
      best.size <= other.size
    }
  }

  claim has_no_repeats(best)

  prove every second in 0..best.size {
    every first in 0..second { best[first].person != best[second].person }
  } by {
    if best[first].person == best[second].person {
      repeat_has_shortcut(people, best, first, second)
      prove grows_from(people, starts, barred, chains.shortcut(best, first, second))
    }
  }
}
