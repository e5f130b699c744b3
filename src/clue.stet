// The ☆ clue to the end of a chain.
import ./attempt { Attempt }
import ./lives { Person }
import ./telling { Link, Scene, could_learn, was_at }

// This person could tell the target, if they knew in time.
pub fn met_target(attempt: Attempt, person: Person) -> Bool {
  // Someone who learns a story at seven can first tell it at eight.
  spec people = attempt.challenge.people.value
  claim result
    == (person != attempt.challenge.target and any scene: Scene {
      was_at(people[person], scene)
        and scene.year - people[person].born >= 8
        and could_learn(people[attempt.challenge.target], scene)
    })

  // The clue is never missing from the last teller of a solution.
  claim every solution: List<Link> {
    if attempt.challenge.is_solved_by(solution)
        and solution.get(solution.size - 2)?.person == person
        and person != attempt.challenge.target {
      result
    }
  }

  life = attempt.life(person)
  target = attempt.challenge.target
  person != target
    and telling.first_chance(
      life,
      min(life.born + telling.remembering_age, life.died),
      attempt.life(target),
    ) is not none
}
