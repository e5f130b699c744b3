import random

fn first_cemetery() -> List<Life> { invent(random.new(1)) }

fn stays_in(life: Life, year: Int) -> List<Stay> {
  life.stays.filter(stay => stay.from <= year <= stay.to)
}

fn is_home(stay: Stay) -> Bool { site(stay.place).kind is :home | :almshouse }

test "there are thousands of lives, in order of birth" {
  cemetery = first_cemetery()
  expect cemetery.size > 3000
  expect cemetery.map(life => life.born).is_sorted()
}

test "a seed always gives the same cemetery, and another seed doesn't" {
  cemetery = first_cemetery()
  expect invent(random.new(1)) == cemetery
  expect invent(random.new(2)) != cemetery
}

test "everyone has one home at a time, from birth or arrival until death" {
  cemetery = first_cemetery()
  for life in cemetery {
    arrived = if life.parents.is_empty() { life.born + arrival_age } else { life.born }
    for year in life.born - 1..=life.died + 1 {
      homes = stays_in(life, year).count(is_home)
      expect homes == if arrived <= year <= life.died { 1 } else { 0 }
    }
  }
}

test "parents are a married couple, grown up and alive at the birth" {
  cemetery = first_cemetery()
  for life in cemetery {
    [mother, father] = life.parents else continue
    expect cemetery[mother].spouse == father and cemetery[father].spouse == mother
    for parent in life.parents {
      expect cemetery[parent].born + 21 <= life.born <= cemetery[parent].died
    }
  }
}

test "nobody is at a school or a trade while it's shut, or at two in one year" {
  cemetery = first_cemetery()
  for life in cemetery {
    for stay in life.stays {
      expect site(stay.place).is_open(stay.from) and site(stay.place).is_open(stay.to)
      expect stays_in(life, stay.from).count(other => not is_home(other)) <= 1
    }
  }
}

test "children go to school, and adults teach" {
  cemetery = first_cemetery()
  for life in cemetery {
    for stay in life.stays {
      expect (site(stay.place).kind is :school) == (stay.role is :pupil | :teacher)
      if stay.role is :pupil {
        expect stay.from - life.born == 6 and stay.to - life.born < 14
      }

      if stay.role is :teacher { expect stay.from - life.born >= 21 }
      if stay.role is :worker { expect stay.from - life.born >= 14 }
    }
  }
}

test "every place is used" {
  cemetery = first_cemetery()
  used = Set.of(cemetery.flat_map(life => life.stays.map(stay => stay.place)))
  expect used.size == places.sites.size
}

test "a memorial has eight stays at most, so a digit can name each" {
  cemetery = first_cemetery()
  expect cemetery.all(life => life.stays.size <= 8)
}

test "hardly anyone is given the name of someone who's alive" {
  cemetery = first_cemetery()
  var last_death = Map<Text, Int>(), namesakes = 0
  for life in cemetery {
    edit died = last_death.get_or_insert(life.name(), 0)
    if died >= life.born { namesakes += 1 }
    died = max(died, life.died)
  }

  expect namesakes < 20
}
