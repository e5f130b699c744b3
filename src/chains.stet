// What it means for a chain to be true to the rules. Claims elsewhere are written in these terms.
import ./lives { Life, Person }
import ./telling { Link, Scene, could_learn, could_tell }

// Each person in the chain could have heard the story from the one before.
pub spec fn is_unbroken(people: [Life], chain: [Link]) -> Bool {
  (every link in chain { link.person < people.size }) and every i in 1..chain.size {
    could_tell(
      people[chain[i - 1].person],
      chain[i - 1].scene.year,
      people[chain[i].person],
      chain[i].scene,
    )
  }
}

// An unbroken chain that begins with one of `starts`, and has no listener who is `barred`.
pub spec fn grows_from(people: [Life], starts: [Link], barred: [Person], chain: [Link]) -> Bool {
  chain.size > 0
    and starts.has(chain[0])
    and is_unbroken(people, chain)
    and every i in 1..chain.size { not barred.has(chain[i].person) }
}

pub spec fn ends_with(chain: [Link], person: Int) -> Bool {
  chain.size > 0 and chain[chain.size - 1].person == person
}

// An unbroken chain whose first person saw the event.
pub spec fn is_from_witness(people: [Life], event: Scene, chain: [Link]) -> Bool {
  chain.size > 0
    and is_unbroken(people, chain)
    and chain[0].scene == event
    and could_learn(people[chain[0].person], event)
}

pub spec fn has_no_repeats(chain: [Link]) -> Bool {
  every later in 0..chain.size {
    every earlier in 0..later { chain[earlier].person != chain[later].person }
  }
}

// `shorter` has everyone in `chain` but the one at that position, in the same order.
pub spec fn leaves_out(shorter: [Link], chain: [Link], position: Int) -> Bool {
  shorter.size == chain.size - 1 and every i in 0..shorter.size {
    shorter[i].person == chain[if i < position { i } else { i + 1 }].person
  }
}

// The chain without the people after `first`, up to and including `second`.
pub spec fn shortcut(chain: [Link], first: Int, second: Int) -> [Link] {
  if 0 <= first < second < chain.size { chain[..first + 1] + chain[second + 1..] } else { chain }
}

// If someone is in a chain twice, the people in between can be left out.
pub proof fn repeat_has_shortcut(people: [Life], chain: [Link], first: Int, second: Int) {
  require is_unbroken(people, chain) and 0 <= first < second < chain.size
  require chain[first].person == chain[second].person

  spec shorter = shortcut(chain, first, second)
  claim is_unbroken(people, shorter) and ends_with(shorter, chain[chain.size - 1].person)
  claim shorter.size < chain.size and shorter[0] == chain[0]

  // They knew the story sooner the first time, so they could already tell their next listener.
  years_rise(people, chain, first, second)
}

proof fn years_rise(people: [Life], chain: [Link], first: Int, second: Int) {
  require is_unbroken(people, chain) and 0 <= first <= second < chain.size
  claim chain[first].scene.year <= chain[second].scene.year

  if first < second { years_rise(people, chain, first, second - 1) }
}
