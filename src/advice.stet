// The sentences below the scroll: a verdict on the selected person, a refusal to drop, or a hint.
import ./attempt { Attempt, Gap, Hint }
import ./lives { Life, Person }
import ./phrases { short_name, when_and_where }
import ./places { site }
import ./telling { Link, Scene, could_tell }
import ./window

// Says how the story could reach this person next, or why it can't.
pub fn verdict(attempt: Attempt, person: Person) -> Text {
  // A finished chain refuses everyone, and none of these reasons would be true.
  require not attempt.is_solved()

  life = attempt.life(person)
  verb = if attempt.chain.is_empty() or attempt.chain[0].person == person { "Saw" } else { "Heard" }
  if attempt.link_of(person) is some(link) {
    return "{verb} it {when_and_where(link.scene)}, and is in your chain."
  }

  event = attempt.challenge.story.event
  chance = attempt.chance_for(person)
  teller = attempt.chain.last() else {
    if chance is none { return no_witness(life, event) }
    return "Saw it {when_and_where(event)}, aged {event.year - life.born}. Enter begins with {life.sex.them}."
  }

  teller_name = attempt.life(teller.person).given_name
  scene = chance else return no_listener(attempt.life(teller.person), teller, life)
  "{teller_name} could tell {life.sex.them} {when_and_where(scene)}. Enter marks {life.sex.them}."
}

fn no_witness(life: Life, event: Scene) -> Text {
  if life.stays.any(stay => stay.includes(event.place, event.year)) {
    "Was there, but at {event.year - life.born} was too young to remember it."
  } else {
    "Not a witness. Begin with someone who was at {site(event.place).name} in {event.year}."
  }
}

fn no_listener(teller: Life, link: Link, listener: Life) -> Text {
  proved require every scene: Scene { not could_tell(teller, link.scene.year, listener, scene) }

  name = teller.given_name
  match telling.obstacle(teller, link.scene.year, listener) {
    :lives_apart => "Was never alive at the same time as {name}."
    :never_met => "Never shared a place with {name} in the same year."
    :before_learning(last) => "Last met {name} in {last.year}, but {teller.sex.they} can only tell it after {link.scene.year}."
    :too_young(last) => "Last met {name} in {last.year}, but at {last.year - listener.born} was too young to remember."
  }
}

// A refusal comes after this mark, and has to fit in what's left of the narrowest window's row.
pub const refusal_mark = " ✗ "
const refusal_columns = window.min_columns - refusal_mark.char_count()

pub fn why_needed(attempt: Attempt, person: Person, gap: Gap) -> Text {
  listener = name_in_chain(attempt, gap.listener)
  reason = if gap.teller is some(teller) {
    "{name_in_chain(attempt, teller)} couldn't tell {listener}"
  } else {
    "{listener} would be first, and isn't a witness"
  }

  // The person is selected, so theirs is the name that can make way.
  refusal = "Can't drop {name_in_chain(attempt, person)}: {reason}."
  if refusal.char_count() <= refusal_columns { return refusal }
  "Can't drop {attempt.life(person).sex.them}: {reason}."
}

fn name_in_chain(attempt: Attempt, person: Person) -> Text {
  short_name(attempt.people(), attempt.chain, attempt.life(person))
}

pub fn hint_text(attempt: Attempt, hint: Hint) -> Text {
  match hint {
    :dead_end => "This is a dead end. Press u to take the last person back."
    :next(person, total) if total == attempt.challenge.shortest.size =>
      "Try {attempt.life(person).given_name}, who is on a shortest chain."
    :next(person, total) => "Try {attempt.life(person).given_name} to finish in {total}, or step back with u to do better."
  }
}
