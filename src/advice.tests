import random
import ./challenge { Challenge }
import ./model
import ./samples { attempt_among, life, story, village }

// The village, with two more people who each just miss hearing the story from person 1.
fn larger_village_after(marks: [Person]) -> Attempt {
  others = [life(1700, [(0, 1700, 1707)]), life(1765, [(1, 1765, 1770)])]
  attempt_among(village() + others, marks)
}

test "an empty chain asks for a witness" {
  attempt = larger_village_after([])
  expect verdict(attempt, 0) == "Saw it in 1707 at Quay School, aged 17. Enter begins with her."
  expect verdict(attempt, 1) == "Was there, but at 6 was too young to remember it."
  expect verdict(attempt, 2) == "Not a witness. Begin with someone who was at Quay School in 1707."
}

test "each refusal has its reason" {
  attempt = larger_village_after([0, 1])
  expect verdict(attempt, 0) == "Saw it in 1707 at Quay School, and is in your chain."
  expect verdict(attempt, 1) == "Heard it in 1708 at Quay School, and is in your chain."
  expect verdict(attempt, 2) == "Ann could tell her in 1751 at The Ferry. Enter marks her."
  expect verdict(attempt, 3) == "Never shared a place with Ann in the same year."
  expect verdict(attempt, 4) == "Was never alive at the same time as Ann."
  expect verdict(attempt, 5) == "Last met Ann in 1707, but she can only tell it after 1708."
  expect verdict(attempt, 6) == "Last met Ann in 1770, but at 5 was too young to remember."
}

// How the verdict should begin, for someone who isn't in the chain.
fn model_verdict(teller: Life, learned: Int, listener: Life) -> Text {
  years = model.years_together(teller, listener)
  if years.first_where(year => year > learned and year >= listener.born + 7) is some(first) {
    return "Ann could tell her in {first} at "
  }

  last = years.last() else {
    if max(teller.born, listener.born) > min(teller.died, listener.died) {
      return "Was never alive"
    }

    return "Never shared a place"
  }

  if last <= learned {
    return "Last met Ann in {last}, but she can only tell it after {learned}."
  }

  "Last met Ann in {last}, but at {last - listener.born} was too young"
}

fn model_witness_verdict(someone: Life) -> Text {
  age = 1707 - someone.born
  if not model.is_there(someone, 0, 1707) { return "Not a witness." }
  if age < 7 {
    "Was there, but at {age} was too young"
  } else {
    "Saw it in 1707 at Quay School, aged {age}."
  }
}

test "every verdict is true, for every chain that can be marked in some hamlets" {
  var verdicts = List<Text>()
  for seed in 0..400 {
    for attempt in samples.hamlet_attempts(u32(seed)) {
      if attempt.is_solved() { continue }
      for person, someone in attempt.people() {
        expected = if attempt.chain.find_where(link => link.person == person) is some(index) {
          "{if index == 0 { "Saw" } else { "Heard" }} it in {attempt.chain[index].scene.year} at "
        } else if attempt.chain.last() is some(teller) {
          model_verdict(attempt.life(teller.person), teller.scene.year, someone)
        } else {
          model_witness_verdict(someone)
        }

        expect verdict(attempt, person).starts_with(expected)
        verdicts.push(expected)
      }
    }
  }

  // The hamlets have to give plenty of each kind.
  for words in [
    "aged", "Was there", "Not a witness", "could tell", "never alive", "Never shared", "only tell",
  ] {
    expect verdicts.count(text => text.contains(words)) >= 20
  }

  expect verdicts.count(text => text.contains("Last met") and text.contains("too young")) >= 20
}

fn hint_after(people: [Person]) -> Text {
  attempt = larger_village_after(people)
  hint_text(attempt, attempt.hint() else panic("it isn't solved"))
}

test hint_after {
  []        => "Try Ann, who is on a shortest chain."
  [0]       => "Try Ann, who is on a shortest chain."
  [0, 1]    => "Try Ann to finish in 4, or step back with u to do better."
  [0, 3]    => "This is a dead end. Press u to take the last person back."
  [0, 2, 1] => "This is a dead end. Press u to take the last person back."
}

// No real name is longer than these, as names.tests checks.
const given_names = ["Charlotte", "Elizabeth", "Catherine"]

fn hamlet_of_namesakes(seed: u32) -> List<Life> {
  var rng = random.new(seed), people = samples.hamlet(seed)
  for person in 0..people.size {
    people[person].given_name = given_names[rng.below(given_names.size)]
    people[person].surname = "Nettlewood{person}"
  }

  people
}

// Returns each name in the sentence, with its surname if it has one there.
fn names_in(sentence: Str) -> List<Text> {
  var names = List<Text>()
  for word in sentence.split_in(ascii_set(" ,.:")) {
    if given_names.has(word) { names.push(word) }
    if word.starts_with("Nettlewood") { names[names.size - 1].add(" {word}") }
  }

  names
}

test "a refusal to drop fits its row, and gives a surname exactly where the chain has a namesake" {
  var longest = 0, surnames = Set<Int>()
  for seed in 0..400 {
    people = hamlet_of_namesakes(u32(seed))
    challenge = Challenge.of(Frozen.of(people), story(u8(seed % 3))) else continue
    for attempt in samples.continuations(Attempt.new(challenge)) {
      order = attempt.chain.map(link => link.person)
      names = order.map(person => {
        name = people[person].given_name
        is_shared = order.any(other => other != person and people[other].given_name == name)
        if is_shared { "{name} Nettlewood{person}" } else { name }
      })

      for position in 0..order.size - 1 {
        _ = attempt.without(position) catch gap {
          refusal = why_needed(attempt, order[position], gap)
          reached = model.years_learned(people, order[..position] + order[position + 1..]).size
          at_gap = (names[..position] + names[position + 1..])[max(reached - 1, 0)..reached + 1]

          // The selected person needn't be named.
          named = names_in(refusal)
          expect named == at_gap or named == [names[position]] + at_gap
          longest = max(longest, " ✗ {refusal}".char_count())
          surnames.add(at_gap.count(name => name.contains(" ")))
          continue
        }
      }
    }
  }

  expect longest <= 80 and surnames == Set.of([0, 1, 2])
}
