// Ways of naming people and scenes, which several screens share.
import ./challenge { Challenge }
import ./lives { Life }
import ./places { site }
import ./telling { Link, Scene }

pub fn target_title(challenge: Challenge) -> Text { "the last {site(challenge.story.last_of).job}" }

pub fn when_and_where(scene: Scene) -> Text { "in {scene.year} at {site(scene.place).name}" }

// A given name is enough, unless someone else in the chain has it too.
pub fn short_name(people: [Life], chain: [Link], life: Life) -> Text {
  bearers = chain.count(link => people[link.person].given_name == life.given_name)
  if bearers > 1 { life.name() } else { life.given_name }
}
