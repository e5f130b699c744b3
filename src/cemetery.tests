import codec
import sha256
import ./places { site }

test "every story is set, and the last one crosses four centuries" {
  set_time_limit(120s)
  cemetery = Cemetery.new(each(0, 1, 2, 4_294_967_295))
  expect cemetery.challenges.map(each_one => each_one.story) == stories.all
  expect cemetery.challenges[0].shortest.size == 3

  longest = cemetery.challenges[stories.all.size - 1]
  expect cemetery.people.value[longest.target].died - longest.story.event.year >= 398
}

test "each target was the last to work at a trade that closed, and was born after the event" {
  set_time_limit(120s)
  cemetery = Cemetery.new(each(1, 42, 656, 4_294_967_295))
  people = cemetery.people.value
  for challenge in cemetery.challenges {
    (target, place) = (people[challenge.target], challenge.story.last_of)
    expect site(place).kind is :trade and site(place).closes < lives.last_year
    expect target.born > challenge.story.event.year

    job = target.stays.last_where(stay => stay.place == place) else panic("they worked there")
    expect job.role is :worker
    expect people.filter(life => life.stays.any(stay => stay.place == place and stay.to >= job.to))
      == [target]
  }
}

fn fingerprint(number: u32) -> Text {
  var hash = sha256.Sha256.new()
  cemetery = Cemetery.new(number)
  for life in cemetery.people.value {
    hash.add("{life.name()} {life.born} {life.died} {life.stays} {life.parents}\n")
  }

  codec.hex(hash.digest()[..8])
}

// A number always gives the same lives, so a change to how they're invented mustn't go unnoticed.
test fingerprint {
  1             => "86dd089275730ddb"
  4_294_967_295 => "80264dd90d184c56"
}
