import ./samples { life, story, village }

test "a challenge ends with the last person at its place" {
  challenge = Challenge.of(Frozen.of(village()), story(2)) else panic("it has a solution")
  expect challenge.target == 4
  expect challenge.shortest.map(link => (link.person, link.scene.year))
    == [(0, 1707), (2, 1745), (4, 1790)]
}

test "there's no challenge if the story can't reach them" {
  people = village() + [life(1800, [(2, 1851, 1860)])]
  expect Challenge.of(Frozen.of(people), story(2)) is none
}

test "there's no challenge without a witness" {
  expect Challenge.of(Frozen.of(copy village()[1..]), story(2)) is none
}

test "nobody is called the last if another stayed as long, or if nobody came" {
  expect last_hand(village(), 1) is none
  expect last_hand(village(), 9) is none
}
