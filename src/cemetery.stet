// A cemetery that's ready to play in, with a challenge for every story.
import random
import ./challenge { Challenge }
import ./lives { Life }
import ./stories
import ./town

pub data Cemetery { number: u32, people: Frozen<List<Life>>, challenges: List<Challenge> }

// A witness, someone who heard it from them, and the last lamplighter.
const opening_chain_size = 3

// The same number always gives the same cemetery. About half of the drafts are good enough.
pub fn Cemetery.new(number: u32) -> Cemetery {
  var draft = 0
  loop {
    people = Frozen.of(town.invent(random.stream(number, draft)))
    if set_challenges(people) is some(challenges) { return Cemetery { number, people, challenges } }
    draft += 1
  }
}

fn set_challenges(people: Frozen<List<Life>>) -> List<Challenge>? {
  var challenges = List<Challenge>()
  for story in stories.all {
    challenges.push(try Challenge.of(people, story))
    if challenges[0].shortest.size != opening_chain_size { return none }
  }

  challenges
}
