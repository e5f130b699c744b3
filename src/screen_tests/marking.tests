// Marking a chain, and the ending that it leads to.
import random
import /src/key_codes { down, end, up }
import /src/screen_text { unwrapped }
import /src/search
import ./player { Player, matthew, nora, thomas }

test "Enter marks a witness, and u takes them back" {
  var player = Player.new()
  expect player.press("").contains("Who saw it, in 1852 at Quay School?")
  expect player.press("\r").contains("{player.selected().given_name} 1852 → ?")
  expect player.press("u").contains("0 marked, shortest 3")
}

test "a refusal is shown until the next key" {
  var player = Player.new()
  expect player.press("t\r").contains("✗ Not a witness.") and player.app.attempt().chain.is_empty()
  expect not player.press(down).contains("✗")
}

test "marking the shortest chain ends with its journey" {
  var player = Player.new((80, 60))
  challenge = copy player.app.attempt().challenge
  player.mark(player.names_in(challenge.shortest))
  screen = player.press("")
  expect screen.contains("The Great Flood has reached") and screen.contains("No chain is shorter")
  expect screen.contains("1852, Quay School") and screen.contains("within living memory")
  expect player.press("s").contains("The shortest journey")
  expect player.press("u").contains("2 marked") and player.app.scroll.selected() == challenge.target
}

test "a longer chain is shown beside the shortest" {
  var player = Player.new((80, 100))
  challenge = copy player.app.attempt().challenge
  _ = player.press("\r")
  chain = search.shortest(challenge.people.value, player.app.attempt().chain, challenge.target)
    else panic("the eldest witness can reach the target")
  player.mark(player.names_in(chain[1..]))
  screen = player.press("")
  expect screen.contains("Your chain has {chain.size} people, and the shortest has 3.")
  for link in chain + challenge.shortest {
    expect screen.contains(player.app.people()[link.person].name())
  }
}

test "every story can be chosen, and solved by its shortest chain" {
  var player = Player.new()
  _ = player.press("m")
  for challenge in copy player.app.cemetery.challenges {
    expect player.press("\r").contains("{challenge.story.title} must reach")
    player.mark(player.names_in(challenge.shortest))
    expect player.press("").contains("No chain is shorter")
    expect player.press("\r").contains("★ done in {challenge.shortest.size}")
  }
}

test "a chain is kept while another story is played" {
  var player = Player.new()
  expect player.press("\rm").contains("1 marked")
  expect player.press(down + "\r").contains("0 marked")
  expect player.press("m" + up + "\r").contains("1852 → ?")
}

test "no keys break the game, or let a chain skip the rules" {
  set_time_limit(120s)
  var player = Player.new(each((80, 20), (80, 24), (130, 40), (30, 9))), rng = random.new(1)
  for step in 0..1500 {
    // Random keys seldom mark anyone, so now and then it follows a hint.
    if step % 20 == 0 { _ = player.press("h\r") }
    events = player.session.active_events().filter(event => event != :key(:char('q'), :plain))
    player.session.send_event(events[rng.below(events.size)])
    _ = player.press("")
    attempt = player.app.attempt()
    for index in 1..attempt.chain.size {
      (told, heard) = (attempt.chain[index - 1], attempt.chain[index])
      expect heard.scene.year > told.scene.year
        and heard.scene.year >= attempt.life(heard.person).born + 7
      for person in [told.person, heard.person] {
        expect attempt.life(person).stays
          .any(stay => stay.includes(heard.scene.place, heard.scene.year))
      }
    }
  }
}

test "a long chain loses its first names if they don't fit, and the last story leads to the first" {
  var player = Player.new()
  screen = player.press("m{end}\r{"h\r".repeat(7)}")
  expect screen.contains("The Stranger's Pear Tree must reach")
  expect screen.lines()[1].starts_with(" … Percy 1856 → Judith 1879 → Tamsin 1930 → ?")
  expect player.resize((120, 24)).lines()[1].starts_with(" Tobias 1603 → Ursula 1621")

  _ = player.press("h\r")
  journey = unwrapped(player.resize((120, 100)))
  expect journey.contains("Ursula Kestcott, a child of the house")
  expect journey.contains("Percy Kestden, a fellow shepherd")
  expect journey.contains("It was the last year of Enoch's life.")
  expect player.press("\r\r").contains("The Great Flood must reach")
}

test "a journey tells a schoolmate from a teacher's pupil" {
  var player = Player.new()
  _ = player.finish_with([thomas, matthew, nora])
  journey = unwrapped(player.resize((80, 100)))
  expect journey.contains("Matthew Dunwood, a schoolmate")
  expect journey.contains("Nora Kestwell, one of his pupils")
}
