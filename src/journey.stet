// Tells the story of a story: who passed it to whom, and what it became on the way.
import ./challenge { Challenge }
import ./lives { Life, Person, Role, Year }
import ./phrases { short_name }
import ./places { site }
import ./telling { Link, Scene }

// `quote` is the story in this person's words, if it has changed.
pub data Chapter { heading: Text, text: Text, quote: Text? }

// The chain has to be a solution of the challenge.
pub fn chapters(challenge: Challenge, chain: [Link]) -> List<Chapter> {
  people = challenge.people.value
  List.filled_by(chain.size, index => {
    link = chain[index]
    Chapter {
      heading: "{link.scene.year}, {site(link.scene.place).name}",
      text: if index == 0 {
        witnessing(people[link.person], link.scene)
      } else {
        passing(people, chain, chain[index - 1], link)
      },
      quote: version(challenge, index, chain.size),
    }
  })
}

fn version(challenge: Challenge, index: Size, size: Size) -> Text? {
  story = challenge.story
  if index == 0 { return story.as_seen }
  if index == size - 1 {
    return if size == challenge.shortest.size { story.as_kept } else { story.as_legend }
  }

  if index == size / 2 { story.as_retold } else { none }
}

fn witnessing(life: Life, event: Scene) -> Text {
  job = if role_at(life, event) is :pupil { "pupil" } else { site(event.place).job }
  "{life.name()}, {with_article(job)} aged {event.year - life.born}, saw it happen."
}

fn passing(people: [Life], chain: [Link], from: Link, to: Link) -> Text {
  (teller, listener, year) = (people[from.person], people[to.person], to.scene.year)
  wait = year - from.scene.year
  opening = if wait == 1 { "The next year" } else { "After {wait} years" }
  who = if kinship(people, from.person, to) is some(kin) {
    "{teller.sex.their} {kin}"
  } else {
    acquaintance(teller, listener, to.scene)
  }

  teller_name = short_name(people, chain, teller)
  listener_name = short_name(people, chain, listener)
  var text = "{opening}, {teller_name} told {listener.name()}, {who}. "
  text.add(
    "{teller_name} was {year - teller.born}, and {listener_name} was {year - listener.born}."
  )
  if teller.died == year { text.add(" It was the last year of {teller_name}'s life.") }

  text
}

fn role_at(life: Life, scene: Scene) -> Role {
  life.stays.first_where(stay => stay.includes(scene.place, scene.year))?.role
    else panic("everyone in a chain was at their scenes")
}

// Returns what the listener is to the teller, if they're family.
fn kinship(people: [Life], teller: Person, to: Link) -> Str? {
  (one, other) = (people[teller], people[to.person])
  (female, male) = if other.parents.has(teller) {
    ("daughter", "son")
  } else if one.parents.has(to.person) {
    ("mother", "father")
  } else if other.parents.any(parent => people[parent].parents.has(teller)) {
    ("granddaughter", "grandson")
  } else if not one.parents.is_empty() and one.parents == other.parents {
    ("sister", "brother")
  } else if one.spouse == to.person {
    if not has_married(one, to.scene.year) {
      return if other.sex is :female { "future wife" } else { "future husband" }
    }

    ("wife", "husband")
  } else {
    return none
  }

  if other.sex is :female { female } else { male }
}

// People set up a home of their own in the year that they marry.
fn has_married(life: Life, year: Year) -> Bool {
  life.stays.any(stay => stay.role is :householder and stay.from <= year)
}

fn acquaintance(teller: Life, listener: Life, scene: Scene) -> Text {
  match (role_at(teller, scene), role_at(listener, scene)) {
    (:pupil, :pupil) => "a schoolmate"
    (_, :pupil) => "one of {teller.sex.their} pupils"
    (_, :teacher) => "{teller.sex.their} teacher"
    (_, :worker) => "a fellow {site(scene.place).job}"
    (_, :lodger) => "a lodger in the house"
    (_, :child) if scene.year - listener.born < 16 => "a child of the house"
    (_, :child | :householder | :elder) => "who lived under the same roof"
  }
}

fn with_article(noun: Str) -> Text {
  if "aeiou".has(noun[0]) { "an {noun}" } else { "a {noun}" }
}

// A story is remembered until the last person in its chain dies, who may not be the target.
pub fn ending(challenge: Challenge, chain: [Link]) -> Text {
  people = challenge.people.value
  target = people[challenge.target]
  last = chain.map(link => people[link.person]).max_by(life => life.died)
    else panic("a solution isn't empty")
  var deaths = "{short_name(people, chain, target)} died in {target.died}"
  if last.died > target.died {
    deaths.add(", and {short_name(people, chain, last)} in {last.died}")
  }

  years = last.died - challenge.story.event.year
  "{deaths}. The story had stayed within living memory for {years} years."
}

pub fn comparison(challenge: Challenge, chain: [Link]) -> Text {
  extra = chain.size - challenge.shortest.size
  if extra == 0 {
    return "Your chain has {chain.size} people. No chain is shorter, and some truth has survived."
  }

  "Your chain has {chain.size} people, and the shortest has {challenge.shortest.size}. "
    + "With {extra.with_noun("more telling", "more tellings")}, the story has turned into a legend."
}
