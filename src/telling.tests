import ./samples { life }

fn teller() -> Life { life(1700, [(1, 1700, 1730), (2, 1731, 1770)]) }

test "a story passes in the first year that two people share a place" {
  listener = life(1710, [(2, 1750, 1780), (1, 1725, 1726)])
  expect first_chance(teller(), 1720, listener) == Scene { place: 1, year: 1725 }
  expect first_chance(teller(), 1726, listener) == Scene { place: 2, year: 1750 }
}

test "one shared year is enough, and the year after isn't" {
  expect first_chance(teller(), 1720, life(1750, [(2, 1770, 1800)]))?.year == 1770

  too_late = life(1750, [(2, 1771, 1800)])
  expect first_chance(teller(), 1720, too_late) is none
  expect obstacle(teller(), 1720, too_late) == :never_met
}

test "a story isn't passed on in the year it was learned" {
  listener = life(1700, [(1, 1700, 1721)])
  expect first_chance(teller(), 1720, listener)?.year == 1721
  expect first_chance(teller(), 1721, listener) is none
  expect obstacle(teller(), 1721, listener) == :before_learning(Scene { place: 1, year: 1721 })
}

test "a listener has to be seven" {
  expect first_chance(teller(), 1720, life(1763, [(2, 1763, 1800)]))?.year == 1770

  infant = life(1764, [(2, 1764, 1800)])
  expect first_chance(teller(), 1720, infant) is none
  expect obstacle(teller(), 1720, infant) == :too_young(Scene { place: 2, year: 1770 })
}

test "people whose lives don't overlap never met" {
  expect obstacle(teller(), 1720, life(1771, [(2, 1771, 1800)])) == :lives_apart
  expect obstacle(teller(), 1720, life(1600, [(1, 1600, 1699)])) == :lives_apart
}

test "a witness was there that year, and was seven" {
  expect is_witness(teller(), Scene { place: 1, year: each(1707, 1730) })
  expect not is_witness(teller(), Scene { place: 1, year: each(1706, 1731) })
}
