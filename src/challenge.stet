// A story, the person that it has to reach, and the shortest way there.
import ./chains { ends_with, grows_from, has_no_repeats, is_from_witness }
import ./lives { Life, Person, Place }
import ./search
import ./stories { Story }
import ./telling { Link, Scene, could_learn }

pub type Challenge {
  pub readonly people: Frozen<List<Life>>,
  pub readonly story: Story,
  pub readonly target: Person,
  pub readonly shortest: List<Link>,
}
  // Every challenge has a solution.
  claim is_from_witness(@people.value, @story.event, @shortest) and ends_with(@shortest, @target)

  // A player can't mark anyone twice, and never needs to.
  claim has_no_repeats(@shortest)

  // No solution has fewer people.
  claim every other: List<Link> {
    if is_from_witness(@people.value, @story.event, other) and ends_with(other, @target) {
      @shortest.size <= other.size
    }
  }

  // The target is the last of their trade.
  claim is_last_at(@people.value, @story.last_of, @target)

// The person was still at the place after everyone else had left it for good.
pub spec fn is_last_at(people: [Life], place: Place, person: Person) -> Bool {
  person < people.size and any last in people[person].stays {
    last.place == place and every other, life in people {
      every stay in life.stays {
        if other != person and stay.place == place { stay.to < last.to }
      }
    }
  }
}

pub spec fn Challenge.is_solved_by(self, chain: [Link]) -> Bool {
  is_from_witness(@people.value, @story.event, chain) and ends_with(chain, @target)
}

// Returns none if the story's trade had no single last hand, or if the story can't reach them.
pub fn Challenge.of(people: Frozen<List<Life>>, story: Story) -> Challenge? {
  claim if result is some(challenge) {
    challenge.people.value == people.value and challenge.story == story
  }

  target = try last_hand(people.value, story.last_of)
  starts = witnesses(people.value, story.event)
  shortest = try search.shortest(people.value, starts, target)

  // The search began from every witness, so it has missed no solution.
  prove every other: List<Link> {
    if is_from_witness(people.value, story.event, other) {
      grows_from(people.value, starts, [], other)
    }
  }

  Challenge { people, story, target, shortest }
}

fn witnesses(people: [Life], event: Scene) -> List<Link> {
  claim every link in result {
    link.person < people.size and link.scene == event and could_learn(people[link.person], event)
  }

  claim every person in 0..people.size {
    if could_learn(people[person], event) { result.has(Link { person, scene: event }) }
  }

  var found = List<Link>()
  for person, life in people {
    if telling.is_witness(life, event) { found.push(Link { person, scene: event }) }
  }

  found
}

// Returns the one person who was still at the place after all the others had left.
fn last_hand(people: [Life], place: Place) -> Person? {
  claim every person: Person { (result == person) == is_last_at(people, place, person) }

  departures = people.map(life => departure(life, place))
  last = try departures.find_max_by(year => year)
  if departures[last] == never_there { return none }
  for other, year in departures {
    if other != last and year == departures[last] { return none }
  }

  last
}

// This is before any year.
const never_there = 0

// Returns the last year that the person spent at the place.
fn departure(life: Life, place: Place) -> Int {
  claim result == never_there
    or any stay in life.stays { stay.place == place and stay.to == result }
  claim every stay in life.stays {
    if stay.place == place { stay.to <= result }
  }

  life.stays.filter(stay => stay.place == place).map(stay => stay.to).max() else never_there
}
