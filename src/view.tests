import ./key_codes { down, end, every_key, home, up }
import ./lives { Person }
import ./places
import ./screen_text { menu_row, question, unwrapped }
import ./stories
import ./screen_tests/player { Player, matthew, ways_to_each_screen }

test "a screen of any size can be drawn" {
  var player = Player.new()
  _ = player.press(each("-", "", "+"))
  for columns in [0, 1, 20, 28, 29, 60, 119, 120, 400] {
    for rows in [0, 1, 2, 3, 8, 14, 200] {
      player.session.resize((columns, rows))
      expect player.press(end).lines().size <= rows
    }
  }
}

test "the scroll lists x after u, and its first keys make way" {
  var player = Player.new()
  listed = "+- zoom  Tab narrow  Enter mark  u undo  x drop  h hint  m menu  ? help"
  expect player.press("").lines()[23].trim() == listed
  expect player.resize((81, 24)).lines()[23].trim() == "↑↓ move  {listed}"
}

test "the help covers the game until it's closed" {
  var player = Player.new()
  expect player.press("?").contains("Reading the scroll")
  expect player.press("\r").contains("0 marked")
}

test "q quits at once if everyone has been taken back" {
  var player = Player.new()
  _ = player.press("\ruq")
  expect player.session.has_quit()
}

test "q asks if there's a best, even with nobody marked" {
  var player = Player.new()
  expect player.press("h\rh\rh\ruuuq").contains(question) and player.marked().is_empty()
}

test "with someone marked, q asks first, and any answer but y only takes the question away" {
  var player = Player.new()
  expect player.press("h\rhq").contains(question)
  expect not player.press("\r").contains(question)
  expect player.marked() == [matthew] and player.selected().name() == "Nora Kestwell"
  expect not player.press("qq").contains(question) and not player.session.has_quit()
  _ = player.press("qy")
  expect player.session.has_quit()
}

test "q asks about another story's finished chain, and Esc then leaves the help open" {
  var player = Player.new()
  expect player.press("h\rh\rh\r\r\r").contains("The Elephant at the Inn must reach")
  expect player.marked().is_empty() and player.press("?q").contains(question)
  screen = player.press("\x1b")
  expect screen.contains("Reading the scroll") and not screen.contains(question)
}

test "no single key ends a game in which someone is marked, on any screen" {
  var start = Player.new()
  _ = start.press(each(ways_to_each_screen))
  for key in every_key() {
    var player = copy start
    _ = player.press(key)
    expect not player.session.has_quit()
  }
}

test "q asks first exactly when some story has someone marked" {
  var start = Player.new()
  _ = start.press("m")
  for story in 0..start.app.attempts.size {
    for (keys, is_marked) in [("", false), ("\r", true), ("\ru", false)] {
      var player = copy start
      screen = player.press("{down.repeat(story)}\r{keys}m{home}q")
      expect screen.contains(question) == is_marked
      expect player.session.has_quit() == not is_marked
    }
  }
}

test "on any screen, y or Y answers q by quitting, and any other key by changing nothing" {
  set_time_limit(120s)
  var start = Player.new((80, 20))
  before = start.press(each(ways_to_each_screen))
  for key in every_key() {
    var player = copy start

    // The question hides nothing but the last row, which lists the keys.
    asking = player.press("q")
    expect asking.lines()[..19] == before.lines()[..19]
    expect asking.lines()[19].trim() == question

    after = player.press(key)
    expect player.session.has_quit() == (key == "y" or key == "Y")
    if not player.session.has_quit() { expect after == before and player.app == start.app }
  }
}

test "after a failed save, every screen's last row says so, and has no word cut off" {
  var player = Player.new((80, 20))
  _ = player.press(each(ways_to_each_screen))
  for columns in 80..=95 {
    usual = copy player.resize((columns, 20))
    var failing = copy player
    failing.app.saving = :failed(player.app.to_save())
    warned = failing.press("")
    expect warned.lines()[..19] == usual.lines()[..19] and not usual.contains("Not saved.")

    var expected = " Not saved.  {usual.lines()[19].trim()}"
    for key in ["↑↓ move  ", "+- zoom  "] {
      if expected.char_count() > columns { expected = expected.replace(key, "") }
    }

    expect warned.lines()[19].trim_end() == expected
    expect failing.press("q").lines()[19].trim() == "Not saved.  {question}"
  }
}

test "the help explains b and saving" {
  var player = Player.new()
  expect player.press("?").contains("show your best chain")
  rest = unwrapped(player.press(end).replace("┃", ""))
  expect rest.contains("are saved as you play")
    and rest.contains("only writes over the save that it last read or wrote.")
    and rest.contains("until you take back its witness.")
}

test "the help explains x and c, on a row each" {
  var player = Player.new((80, 20))
  screen = player.press("?")
  expect screen.contains("x         drop this person from your chain, unless the others need them")
  expect screen.contains(
    "c         go to the end of your chain, then step back through it and round"
  )
}

const request = "Enlarge the window to at least 80 by 20."

test "a small window asks for a larger one, and the game waits where it was" {
  var player = Player.new()
  before = player.press("h\r")
  expect unwrapped(player.resize(each((79, 24), (80, 19), (120, 19), (60, 24), (80, 10))))
    == request
  expect unwrapped(player.press("u{down}m")) == request
  expect player.resize((80, 24)) == before
}

test "in a small window, all of the request and the question can be read, and y quits" {
  var player = Player.new()
  _ = player.press("h\r")
  expect unwrapped(player.resize((30, 10))) == request
  expect unwrapped(player.press("q")) == question
  _ = player.press("y")
  expect player.session.has_quit()
}

test "after a failed save, the question in a small window says so too" {
  var player = Player.new()
  _ = player.press("h\r")
  player.app.saving = :failed(player.app.to_save())
  expect unwrapped(player.resize((30, 10))) == request
  expect unwrapped(player.press("q")) == "Not saved. {question}"
}

// A window that's too small even for the message shows how it begins, and then an ellipsis.
fn check_message(screen: Str, message: Str, size: (Int, Int)) {
  (columns, rows) = size
  shown = screen.words().list().join("").trim_suffix("…")
  expect message.replace(" ", "").starts_with(shown)
  if columns >= message.size and rows >= 1 or columns >= 8 and rows >= 10 {
    expect unwrapped(screen) == message
  }
}

test "a window of any size either shows a bar and every stay in full, or asks to be enlarged" {
  set_time_limit(120s)
  var player = Player.new()
  _ = player.press("\r\x1b")
  player.select("George Bramley 1829")
  person = player.app.scroll.selected()
  (zoom, bar) = each(("-", "▓"), ("", "━"), ("+", "━"))
  (key, message) = each(("", request), ("q", question))
  _ = player.press(zoom + key)
  for columns in 0..=125 {
    for rows in 0..=36 {
      screen = player.resize((columns, rows))
      if columns >= 80 and rows >= 20 {
        expect screen.contains(bar) and not screen.contains(request)
        player.check_memorial(person)
      } else {
        check_message(screen, message, (columns, rows))
      }
    }
  }
}

test "every screen gives way in a small window, and no key but q does anything there" {
  set_time_limit(120s)
  var start = Player.new((80, 20))
  before = start.press(each(ways_to_each_screen))
  for size in [(79, 200), (400, 19), (30, 10), (1, 1), (0, 0)] {
    var small = copy start
    check_message(small.resize(size), request, size)
    for key in every_key() {
      var player = copy small
      if key != "q" { check_message(player.press(key), request, size) }
      check_message(player.press("q"), question, size)
      answered = player.press(key)
      expect player.session.has_quit() == (key == "y" or key == "Y")
      if player.session.has_quit() { continue }
      check_message(answered, request, size)
      expect player.resize((80, 20)) == before and player.app == start.app
    }
  }
}

test "every screen comes back as it was, through whichever small sizes the window is dragged" {
  set_time_limit(120s)
  size = each((80, 20), (80, 21), (80, 22), (130, 24))
  var player = Player.new(size)
  before = player.press(each(ways_to_each_screen))
  for columns in [0, 1, 2, 3, 4, 5, 6, 7, 8, 30, 79, 80, 200] {
    for rows in [0, 1, 2, 3, 10, 19, 20, 200] {
      if columns < 80 or rows < 20 { _ = player.resize((columns, rows)) }
    }
  }

  expect player.resize(size) == before
}

test "the menu has room for every story, however short the window" {
  var player = Player.new((80, each(20..=24)))
  screen = player.press("m")
  for story in stories.all { expect screen.contains(story.title) }
  expect unwrapped(screen).contains("by word of mouth?")
}

test "The Buried Bell's row has its trade in full, and a gap before the result" {
  var player = Player.new(each((80, 20), (80, 24), (200, 50)))
  (bell, trade) = ("The Buried Bell", "to the last projectionist")
  _ = player.press("m{down.repeat(6)}\r")
  var afresh = copy player
  _ = player.press("\r{"h\r".repeat(7)}")
  expect menu_row(player.press("m"), bell).ends_with("{trade} done in 8, not 7")

  afresh.mark([
    "Lettice Sandcombe 1585",
    "Mercy Goldwood 1637",
    "Isabel Caldwood 1606",
    "Dorcas Goldwood 1646",
    "Edith Blacklow 1646",
    "Hugh Bramley 1716",
    "Harriet Kestden 1798",
    "Eliza Hollcombe 1871",
    "Albert Larkcombe 1912",
    "Alfred Marlow 1942",
  ])
  expect menu_row(afresh.press("m"), bell).ends_with("{trade} done in 10, not 7")
}

// Marks whoever could hear the story soonest, of those who would have twenty years to pass it on.
// If there's nobody left to try, it takes the last person back.
fn dawdle(edit app: App, edit tried: Set<Person>) {
  attempt = app.attempt()
  (person, _) = List
      .filled_by(attempt.people().size, person => person)
      .filter_map(person => attempt.chance_for(person).map(scene => (person, scene.year)))
      .filter(((person, year)) => not tried.has(person) and attempt.life(person).died >= year + 20)
      .min_by(((person, year)) => (year, -attempt.life(person).died)) else {
    expect not attempt.chain.is_empty()
    app.take_back()
    return
  }

  tried.add(person)
  app.look_through(:everyone)
  app.scroll.select(person)
  app.mark()
}

// Checks the current story's whole row, in windows of several sizes.
fn Player.check_row_at_each_size(edit self, result: Str) {
  challenge = copy @app.attempt().challenge
  year = challenge.story.event.year
  trade = "to the last {places.site(challenge.story.last_of).job}"
  for size in [(80, 20), (80, 24), (81, 21), (200, 50)] {
    @session.resize(size)
    row = menu_row(@press("m"), challenge.story.title)
    if @app.bests[@app.story] is some(best) and best.chain.size > 99 {
      expect row.ends_with(" {result}")
    } else {
      expect row == "{year} {challenge.story.title} {trade} {result}"
    }
  }
}

test "every row of the menu has all of its words, and a gap before any result" {
  set_time_limit(120s)
  var start = Player.new(), sizes = Set<Int>()
  for story, challenge in copy start.app.cemetery.challenges {
    start.app.story = story
    shortest = challenge.shortest.size
    start.check_row_at_each_size("{shortest} people")
    var unaided = copy start, dawdler = copy start, tried = Set<Person>()
    _ = unaided.press("\r")
    unaided.mark(unaided.names_in(challenge.shortest))
    unaided.check_row_at_each_size("★ done in {shortest}")

    // Only the older stories have years enough for a hundred people.
    for marked in if challenge.story.event.year < 1700 { [0, 2, 10, 100] } else { [0, 2, 10, 20] } {
      while dawdler.app.attempt().chain.size < marked { dawdle(edit dawdler.app, edit tried) }
      if marked > 0 { dawdler.check_row_at_each_size("{marked} marked") }
      var player = copy dawdler
      _ = player.press("\r")
      while player.app.attempt().hint() is some(:next(..)) { _ = player.press("h\r") }
      size = player.app.attempt().chain.size
      player.check_row_at_each_size(
        if size == shortest { "{size} with hints" } else { "done in {size}, not {shortest}" }
      )
      sizes.add("{size}".size)
    }
  }

  expect sizes == Set.of([1, 2, 3])
}

test "a key that comes with a resize goes by the new size" {
  var player = Player.new((80, 20))
  _ = player.press(each(ways_to_each_screen))
  var undisturbed = copy player
  for key in [up, down, "u", "\r"] {
    player.session.resize((79, 20))
    _ = player.press(key)
    player.session.resize((80, 20))
    expect player.press(key) == undisturbed.press(key)
  }
}
