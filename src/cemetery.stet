// A cemetery that's ready to play in, with a challenge for every story.
import random
import ./challenge { Challenge }
import ./lives { Life }
import ./stories
import ./town

pub type Cemetery {
  pub readonly number: u32,
  pub readonly people: Frozen<List<Life>>,
  pub readonly challenges: List<Challenge>,
}
  // Each challenge was proved on the lives that are buried here.
  claim every challenge in @challenges { challenge.people.value == @people.value }

  // Every story is set, and the first takes three people, as in the spec's question.
  claim @challenges.map(challenge => challenge.story) == stories.all
  claim @challenges.first()?.shortest.size == 3

  // The scroll and the memorials rely on these.
  claim lives.are_in_birth_order(@people.value)
  claim every life in @people.value { life.fits_screen() }

// A witness, someone who heard it from them, and the last lamplighter.
const opening_chain_size = 3

// The same number always gives the same cemetery. About half of the drafts are good enough.
pub fn Cemetery.new(number: u32) -> Cemetery {
  var draft = 0
  loop {
    people = Frozen.of(town.invent(random.stream(number, draft)))
    if set_challenges(people) is some(challenges) { return Cemetery { number, people, challenges } }
    draft += 1
  }
}

fn set_challenges(people: Frozen<List<Life>>) -> List<Challenge>? {
  claim if result is some(set) {
    (every challenge in set { challenge.people.value == people.value })
      and set.map(challenge => challenge.story) == stories.all
      and set.first()?.shortest.size == 3
  }

  var challenges = List<Challenge>()
  for story in stories.all {
    challenges.push(try Challenge.of(people, story))
    if challenges[0].shortest.size != opening_chain_size { return none }
  }

  challenges
}
