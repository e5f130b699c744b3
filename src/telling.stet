// The rule of the game: who saw an event, and when a story can pass from one person to another.
import ./lives { Life, Person, Place, Year }

pub const remembering_age = 7

// A place in a year, such as where a story happened or was told.
pub data Scene { place: Place, year: Year }

// One person in a chain, with where and when they learned the story.
pub data Link { person: Person, scene: Scene }

// Why a story can't pass between two people.
pub type Obstacle =
  | lives_apart
  | never_met
  | before_learning(Scene)  // This is the last time that they met.
  | too_young(Scene)        // So is this.

pub spec fn was_at(life: Life, scene: Scene) -> Bool {
  any stay in life.stays {
    stay.place == scene.place and stay.from <= scene.year <= stay.to
  }
}

// The person was there, and was old enough to remember it.
pub spec fn could_learn(life: Life, scene: Scene) -> Bool {
  was_at(life, scene) and scene.year - life.born >= 7
}

pub spec fn could_tell(teller: Life, learned: Year, listener: Life, scene: Scene) -> Bool {
  was_at(teller, scene) and scene.year > learned and could_learn(listener, scene)
}

pub fn is_witness(life: Life, event: Scene) -> Bool {
  claim result == could_learn(life, event)

  event.year >= life.born + remembering_age
    and life.stays.any(stay => stay.includes(event.place, event.year))
}

// Returns the first chance that the teller had to pass the story on. No later one is better, since
// whoever learns a story sooner can tell it to all of the same people.
pub fn first_chance(teller: Life, learned: Year, listener: Life) -> Scene? {
  claim if result is some(scene) { could_tell(teller, learned, listener, scene) }
  claim every scene: Scene {
    if could_tell(teller, learned, listener, scene) {
      result is some(first) and first.year <= scene.year
    }
  }

  // The dead neither tell stories nor hear them, and nor do the unborn.
  claim if result is some(scene) {
    teller.born <= scene.year <= teller.died and listener.born < scene.year <= listener.died
  }

  not_before = max(learned + 1, listener.born + remembering_age)
  var first: Scene? = none
  for told in teller.stays {
    for heard in listener.stays {
      year = max(not_before, max(told.from, heard.from))
      if told.place != heard.place or year > told.to or year > heard.to { continue }
      if first is some(found) and found.year <= year { continue }
      first = Scene { place: told.place, year }
    }
  }

  first
}

pub spec fn met(one: Life, other: Life, scene: Scene) -> Bool {
  was_at(one, scene) and was_at(other, scene)
}

pub spec fn met_last(one: Life, other: Life, last: Scene) -> Bool {
  met(one, other, last) and every scene: Scene {
    if met(one, other, scene) { scene.year <= last.year }
  }
}

// Returns the last year that two people spent at the same place, whatever their ages.
fn last_meeting(one: Life, other: Life) -> Scene? {
  claim if result is some(last) { met(one, other, last) }
  claim every scene: Scene {
    if met(one, other, scene) { result is some(last) and scene.year <= last.year }
  }

  var last: Scene? = none
  for a in one.stays {
    for b in other.stays {
      year = min(a.to, b.to)
      if not a.overlaps(b) { continue }
      if last is some(found) and found.year >= year { continue }
      last = Scene { place: a.place, year }
    }
  }

  last
}

// Explains why `first_chance` found nothing.
pub fn obstacle(teller: Life, learned: Year, listener: Life) -> Obstacle {
  proved require every scene: Scene { not could_tell(teller, learned, listener, scene) }
  claim (result is :lives_apart)
    == (max(teller.born, listener.born) > min(teller.died, listener.died))
  claim match result {
    :lives_apart | :never_met => every scene: Scene { not met(teller, listener, scene) }
    :before_learning(last) => met_last(teller, listener, last) and last.year <= learned
    :too_young(last) => met_last(teller, listener, last) and 0 <= last.year - listener.born < 7
  }

  if teller.died < listener.born or listener.died < teller.born { return :lives_apart }
  meeting = last_meeting(teller, listener) else return :never_met
  if meeting.year <= learned { :before_learning(meeting) } else { :too_young(meeting) }
}
