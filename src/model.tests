// A slow model of the rule, from the spec's words, for the three places of `samples.hamlet`. It
// shares no code with the game.
import ./lives { Life, Person }

pub fn is_there(someone: Life, place: Int, year: Int) -> Bool {
  someone.stays.any(stay => stay.place == place and stay.from <= year and year <= stay.to)
}

pub fn years_together(one: Life, other: Life) -> List<Int> {
  var years = List<Int>()
  for year in one.born..=one.died {
    if [0, 1, 2].any(place => is_there(one, place, year) and is_there(other, place, year)) {
      years.push(year)
    }
  }

  years
}

// Tries every order of people in every year, after those who have been `told`.
pub fn fewest_people(people: [Life], told: [Person], learned: Int, target: Person) -> Int? {
  teller = told[told.size - 1]
  if teller == target { return told.size }

  var sizes = List<Int>()
  for listener, someone in people {
    if told.has(listener) { continue }
    for year in years_together(people[teller], someone) {
      if year <= learned or year - someone.born < 7 { continue }
      if fewest_people(people, told + [listener], year, target) is some(size) { sizes.push(size) }
    }
  }

  sizes.min()
}

// The year in which each person in `order` learns the story of 1707, as far as it gets.
pub fn years_learned(people: [Life], order: [Person]) -> List<Int> {
  first = order.first() else return []
  if people[first].born > 1700 or not is_there(people[first], 0, 1707) { return [] }

  var years: List<Int> = [1707]
  for index in 1..order.size {
    (teller, listener) = (people[order[index - 1]], people[order[index]])
    chances = years_together(teller, listener)
      .filter(year => year > years[index - 1] and year - listener.born >= 7)
    years.push(chances.min() else break)
  }

  years
}
