import random
import ./cemetery { Cemetery }

// The first draft of the cemetery with that number.
fn draft(number: u32) -> List<Life> { invent(random.stream(number, 0)) }

fn stays_in(life: Life, year: Int) -> List<Stay> {
  life.stays.filter(stay => stay.from <= year <= stay.to)
}

fn is_home(stay: Stay) -> Bool { site(stay.place).kind is :home | :almshouse }

// There are thousands of lives, in order of birth.
fn check_size_and_order(people: [Life]) {
  expect people.size > 3000
  expect people.map(life => life.born).is_sorted()
}

// Everyone has one home at a time, from birth or arrival until death.
fn check_homes(people: [Life]) {
  for life in people {
    arrived = if life.parents.is_empty() { life.born + adult_age } else { life.born }
    for year in life.born - 1..=life.died + 1 {
      homes = stays_in(life, year).count(is_home)
      expect homes == if arrived <= year <= life.died { 1 } else { 0 }
    }
  }
}

// Parents are a married couple, grown up and alive at the birth.
fn check_parents(people: [Life]) {
  for life in people {
    [mother, father] = life.parents else continue
    expect people[mother].spouse == father and people[father].spouse == mother
    for parent in life.parents {
      expect people[parent].born + 21 <= life.born <= people[parent].died
    }
  }
}

// Nobody is at a school or a trade while it's shut, or at two in one year.
fn check_opening_years(people: [Life]) {
  for life in people {
    for stay in life.stays {
      expect site(stay.place).is_open(stay.from) and site(stay.place).is_open(stay.to)
      expect stays_in(life, stay.from).count(other => not is_home(other)) <= 1
    }
  }
}

// Children go to school, and adults teach.
fn check_ages_at_work(people: [Life]) {
  for life in people {
    for stay in life.stays {
      expect (site(stay.place).kind is :school) == (stay.role is :pupil | :teacher)
      if stay.role is :pupil {
        expect stay.from - life.born == 6 and stay.to - life.born < 14
      }

      if stay.role is :teacher { expect stay.from - life.born >= 21 }
      if stay.role is :worker { expect stay.from - life.born >= 14 }
    }
  }
}

// Every place is used.
fn check_places_used(people: [Life]) {
  used = Set.of(people.flat_map(life => life.stays.map(stay => stay.place)))
  expect used.size == places.sites.size
}

// A memorial has eight stays at most, so a digit can name each.
fn check_stay_count(people: [Life]) { expect people.all(life => life.stays.size <= 8) }

// Hardly anyone is given the name of someone who's alive.
fn check_namesakes(people: [Life]) {
  var last_death = Map<Text, Int>(), namesakes = 0
  for life in people {
    edit died = last_death.get_or_insert(life.name(), 0)
    if died >= life.born { namesakes += 1 }
    died = max(died, life.died)
  }

  expect namesakes < 20
}

fn check_town(people: [Life]) {
  check_size_and_order(people)
  check_homes(people)
  check_parents(people)
  check_opening_years(people)
  check_ages_at_work(people)
  check_places_used(people)
  check_stay_count(people)
  check_namesakes(people)
}

// Inventing a town takes longer than checking it, so each one gets all of the checks.
test "any town is plausible" (number: u32) { check_town(draft(number)) }

test "the first town is plausible" { check_town(invent(random.new(1))) }

test "a town is plausible even if one family outgrows the names of its time" {
  check_town(draft(1763))
  check_town(Cemetery.new(644).people.value)
}

test "a seed always gives the same cemetery, and another seed doesn't" {
  people = invent(random.new(1))
  expect invent(random.new(1)) == people
  expect invent(random.new(2)) != people
}
