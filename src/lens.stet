// The ways to narrow the scroll down to some of its lives.
import ./attempt { Attempt }
import ./clue
import ./lives { Person, Place }
import ./places { site }
import ./scroll { are_in_order }
import ./telling { Scene }

pub type Lens = everyone | listeners | met_target | place(Place)

// The lenses that Tab goes through.
pub fn Lens.next(self) -> Lens {
  match self {
    :listeners => :met_target
    :met_target => :everyone
    :everyone | :place(_) => :listeners
  }
}

// The teller is shown among their listeners, and the target among those who met them.
fn Lens.shows(self, attempt: Attempt, person: Person) -> Bool {
  match self {
    :everyone => true
    :listeners => attempt.chance_for(person) is not none or attempt.chain.last()?.person == person
    :met_target => clue.met_target(attempt, person) or attempt.challenge.target == person
    :place(place) => attempt.life(person).stays.any(stay => stay.place == place)
  }
}

// Returns the people that it shows, in order of birth.
pub fn Lens.rows(self, attempt: Attempt) -> List<Person> {
  claim are_in_order(result)

  // Nobody is hidden from the whole scroll, and no possible listener from the list of those.
  claim every person in 0..attempt.people().size {
    if self is :everyone { result.has(person) }
  }

  claim every person in 0..attempt.people().size {
    every scene: Scene {
      if self is :listeners and attempt.could_join(person, scene) { result.has(person) }
    }
  }

  // The list of listeners has nobody else but the teller.
  claim if self is :listeners {
    every person in result {
      attempt.chain.last()?.person == person
        or any scene: Scene { attempt.could_join(person, scene) }
    }
  }

  // The list of possible tellers has the target, and exactly those who have the clue.
  claim if self is :met_target {
    every person in 0..attempt.people().size {
      result.has(person) == (person == attempt.challenge.target or clue.met_target(attempt, person))
    }
  }

  var found = List<Person>()
  for person in 0..attempt.people().size {
    if @shows(attempt, person) { found.push(person) }
  }

  found
}

pub fn Lens.title(self, attempt: Attempt) -> Text {
  match self {
    :everyone => "Everyone"
    :listeners => if attempt.chain.last() is some(teller) {
      "{attempt.life(teller.person).given_name} and possible listeners"
    } else {
      "The witnesses"
    }
    :met_target => "{attempt.life(attempt.challenge.target).given_name} and possible tellers"
    :place(place) => "{site(place).name}, {site(place).quarter.title}"
  }
}
