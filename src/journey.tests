import ./samples { attempt_among, story, village, village_after }

test "a journey gives each telling's year, place and ages" {
  var people = village()
  for person, name in ["Ann", "Ada", "Ivy", "Amy", "Joan"] { people[person].given_name = name }
  attempt = attempt_among(people, [0, 1, 2, 4])
  told = chapters(attempt.challenge, attempt.chain)
  expect told.map(chapter => chapter.heading)
    == ["1707, Quay School", "1708, Quay School", "1751, The Ferry", "1790, The Boatyard"]
  expect told[0].text == "Ann Born1690, a teacher aged 17, saw it happen."
  expect told[1].text.starts_with("The next year, Ann told Ada Born1701")
  expect told[2].text
    == "After 43 years, Ada told Ivy Born1730, a lodger in the house. Ada was 50, and Ivy was 21."
  expect ending(attempt.challenge, attempt.chain)
    == "Joan died in 1850. The story had stayed within living memory for 143 years."
}

test "only a shortest chain keeps the story from turning into a legend" {
  tale = story(2)
  best = village_after([0, 2, 4])
  expect chapters(best.challenge, best.chain).map(chapter => chapter.quote)
    == [tale.as_seen, tale.as_retold, tale.as_kept]
  expect comparison(best.challenge, best.chain).contains("No chain is shorter")

  longer = village_after([0, 1, 2, 4])
  expect chapters(longer.challenge, longer.chain).map(chapter => chapter.quote)
    == [tale.as_seen, none, tale.as_retold, tale.as_legend]
  expect comparison(longer.challenge, longer.chain)
    .starts_with("Your chain has 4 people, and the shortest has 3. With 1 more telling,")
}

test "family are named as family" {
  var people = village()
  people[1].parents = [0, 3]
  people[2].parents = [1, 3]
  people[4].parents = [1, 3]
  people[4].sex = :male
  scene = Scene { place: 0, year: 1745 }
  for (teller, person, kin) in [
    (0, 1, "daughter"),
    (1, 0, "mother"),
    (0, 4, "grandson"),
    (2, 4, "brother"),
    (4, 0, "nothing"),
  ] {
    expect (kinship(people, teller, Link { person, scene }) else "nothing") == kin
  }
}

test "a couple aren't called married before they are" {
  var people = village()
  people[0].spouse = 1
  people[0].stays[1].role = :householder
  expect kinship(people, 0, Link { person: 1, scene: Scene { place: 0, year: 1759 } })
    == "future wife"
  expect kinship(people, 0, Link { person: 1, scene: Scene { place: 0, year: 1760 } }) == "wife"
}

test "a teller and a listener with one given name can be told apart" {
  var people = village()
  people[0].given_name = "Ada"
  attempt = attempt_among(people, [0, 1, 2, 4])
  told = chapters(attempt.challenge, attempt.chain)
  expect told[2].text.ends_with("Ann Born1701 was 50, and Ann Born1730 was 21.")
  expect told[1].text.ends_with("Ada was 18, and Ann Born1701 was 7.")
}

test "in any journey, a given name stands alone only if it means one person" (
  seed: u32,
  picks: [u8; 6],
) {
  names = ["Ada", "Ivy", "Joan"]
  var people = samples.hamlet(seed)
  for person, pick in picks { people[person].given_name = names[pick % 3] }
  for attempt in samples.hamlet_attempts(seed) {
    if not attempt.is_solved() { continue }
    renamed = Challenge.of(Frozen.of(people), attempt.challenge.story) else panic("it was solved")
    text = chapters(renamed, attempt.chain).map(chapter => copy chapter.text).join(" ")
      + ending(renamed, attempt.chain)
    for name in names {
      bearers = attempt.chain.count(link => people[link.person].given_name == name)

      // Anyone else is named in full once, when they come in.
      expect text.count("{name} Born") == if bearers > 1 { text.count(name) } else { bearers }
    }
  }
}
