// That the menu has room for all that it says.
import /src/app { App }
import /src/key_codes { down }
import /src/lives { Person }
import /src/places
import /src/screen_text { menu_row, unwrapped }
import /src/stories
import ./player { Player }

// Marks whoever could hear the story soonest, of those who would have twenty years to pass it on.
// If there's nobody left to try, it takes the last person back.
fn dawdle(edit app: App, edit tried: Set<Person>) {
  attempt = app.attempt()
  (person, _) = List
      .filled_by(attempt.people().size, person => person)
      .filter_map(person => attempt.chance_for(person).map(scene => (person, scene.year)))
      .filter(((person, year)) => not tried.has(person) and attempt.life(person).died >= year + 20)
      .min_by(((person, year)) => (year, -attempt.life(person).died)) else {
    expect not attempt.chain.is_empty()
    app.take_back()
    return
  }

  tried.add(person)
  app.look_through(:everyone)
  app.scroll.select(person)
  app.mark()
}

// Checks the current story's whole row, in windows of several sizes.
fn Player.check_row_at_each_size(edit self, result: Str) {
  challenge = copy @app.attempt().challenge
  year = challenge.story.event.year
  trade = "to the last {places.site(challenge.story.last_of).job}"
  for size in [(80, 20), (80, 24), (81, 21), (200, 50)] {
    @session.resize(size)
    row = menu_row(@press("m"), challenge.story.title)
    if @app.bests[@app.story] is some(best) and best.chain.size > 99 {
      expect row.ends_with(" {result}")
    } else {
      expect row == "{year} {challenge.story.title} {trade} {result}"
    }
  }
}

test "the menu has room for every story, however short the window" {
  var player = Player.new((80, each(20..=24)))
  screen = player.press("m")
  for story in stories.all { expect screen.contains(story.title) }
  expect unwrapped(screen).contains("by word of mouth?")
}

test "The Buried Bell's row has its trade in full, and a gap before the result" {
  var player = Player.new(each((80, 20), (80, 24), (200, 50)))
  (bell, trade) = ("The Buried Bell", "to the last projectionist")
  _ = player.press("m{down.repeat(6)}\r")
  var afresh = copy player
  _ = player.press("\r{"h\r".repeat(7)}")
  expect menu_row(player.press("m"), bell).ends_with("{trade} done in 8, not 7")

  afresh.mark([
    "Lettice Sandcombe 1585",
    "Mercy Goldwood 1637",
    "Isabel Caldwood 1606",
    "Dorcas Goldwood 1646",
    "Edith Blacklow 1646",
    "Hugh Bramley 1716",
    "Harriet Kestden 1798",
    "Eliza Hollcombe 1871",
    "Albert Larkcombe 1912",
    "Alfred Marlow 1942",
  ])
  expect menu_row(afresh.press("m"), bell).ends_with("{trade} done in 10, not 7")
}

test "every row of the menu has all of its words, and a gap before any result" {
  set_time_limit(120s)
  var start = Player.new(), sizes = Set<Int>()
  for story, challenge in copy start.app.cemetery.challenges {
    start.app.story = story
    shortest = challenge.shortest.size
    start.check_row_at_each_size("{shortest} people")
    var unaided = copy start, dawdler = copy start, tried = Set<Person>()
    _ = unaided.press("\r")
    unaided.mark(unaided.names_in(challenge.shortest))
    unaided.check_row_at_each_size("★ done in {shortest}")

    // Only the older stories have years enough for a hundred people.
    for marked in if challenge.story.event.year < 1700 { [0, 2, 10, 100] } else { [0, 2, 10, 20] } {
      while dawdler.app.attempt().chain.size < marked { dawdle(edit dawdler.app, edit tried) }
      if marked > 0 { dawdler.check_row_at_each_size("{marked} marked") }
      var player = copy dawdler
      _ = player.press("\r")
      while player.app.attempt().hint() is some(:next(..)) { _ = player.press("h\r") }
      size = player.app.attempt().chain.size
      player.check_row_at_each_size(
        if size == shortest { "{size} with hints" } else { "done in {size}, not {shortest}" }
      )
      sizes.add("{size}".size)
    }
  }

  expect sizes == Set.of([1, 2, 3])
}
