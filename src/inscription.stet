// The words on a memorial.
import ./lives { Life, Person, Stay }
import ./places { site }

// The homes come first, and then the school and the trades.
pub fn listed_stays(life: Life) -> List<Stay> {
  claim is_permutation(result, life.stays)

  life.stays.sorted_by(stay => not stay.is_home())
}

pub fn heading(life: Life) -> Text {
  home = life.stays.filter(stay => stay.is_home()).max_by(stay => stay.to - stay.from)
  quarter = if home is some(stay) { " of {site(stay.place).quarter.title}" } else { "" }
  "{life.name()}{quarter}, {life.born}–{life.died}"
}

pub fn stay_line(stay: Stay) -> Text {
  role = match stay.role {
    :child => "born here"
    :householder => "own home"
    :lodger => "lodger"
    :elder => "old age"
    :pupil => "pupil"
    :teacher | :worker => site(stay.place).job
  }

  "{stay.from}–{stay.to} {site(stay.place).name}, {role}"
}

pub fn family(people: [Life], life: Life) -> Text {
  var text = if life.parents is [mother, father] {
    child = if life.sex is :female { "Daughter" } else { "Son" }
    "{child} of {people[mother].given_name} and {people[father].given_name}."
  } else {
    "Born in another parish."
  }

  if life.spouse is some(spouse) { text.add("\nMarried {people[spouse].name()}.") }
  text
}

const epitaphs = [
  "Never late but this once",
  "Gone to see about the weather",
  "A good neighbor in a hard winter",
  "Knew every bird by its song",
  "The kettle was always on",
  "Owed nothing to anyone",
  "Home on the evening tide",
  "Could mend anything",
  "Sang flat, and sang anyway",
  "Left the gate as it was found",
  "Said little, and meant it",
  "The bees have been told",
  "Still has the last word",
]

pub fn epitaph(person: Person, life: Life) -> Str {
  died_as_child = life.died - life.born < lives.adult_age
  if died_as_child { "Lent, not given" } else { epitaphs[person % epitaphs.size] }
}

test "a memorial gives the homes first, and the quarter of the longest" {
  life = Life {
    given_name: "Ivy",
    surname: "Fenlow",
    sex: :female,
    born: 1900,
    died: 1970,
    stays: [
      Stay { place: places.named("2 Eel Row"), role: :child, from: 1900, to: 1924 },
      Stay { place: places.named("The Forge"), role: :worker, from: 1914, to: 1930 },
      Stay { place: places.named("9 Yew Walk"), role: :householder, from: 1925, to: 1970 },
    ],
  }

  expect heading(life) == "Ivy Fenlow of Churchtown, 1900–1970"
  expect listed_stays(life).map(stay_line) == [
    "1900–1924 2 Eel Row, born here",
    "1925–1970 9 Yew Walk, own home",
    "1914–1930 The Forge, blacksmith",
  ]
}
