// When q asks first, and what each answer does. These games have no save.
import /src/key_codes { down, every_key, home }
import /src/screen_text { question }
import ./player { Player, matthew, ways_to_each_screen }

test "q quits at once if everyone has been taken back" {
  var player = Player.new()
  _ = player.press("\ruq")
  expect player.session.has_quit()
}

test "q asks if there's a best, even with nobody marked" {
  var player = Player.new()
  expect player.press("h\rh\rh\ruuuq").contains(question) and player.marked().is_empty()
}

test "with someone marked, q asks first, and any answer but y only takes the question away" {
  var player = Player.new()
  expect player.press("h\rhq").contains(question)
  expect not player.press("\r").contains(question)
  expect player.marked() == [matthew] and player.selected().name() == "Nora Kestwell"
  expect not player.press("qq").contains(question) and not player.session.has_quit()
  _ = player.press("qy")
  expect player.session.has_quit()
}

test "q asks about another story's finished chain, and Esc then leaves the help open" {
  var player = Player.new()
  expect player.press("h\rh\rh\r\r\r").contains("The Elephant at the Inn must reach")
  expect player.marked().is_empty() and player.press("?q").contains(question)
  screen = player.press("\x1b")
  expect screen.contains("Reading the scroll") and not screen.contains(question)
}

test "no single key ends a game in which someone is marked, on any screen" {
  var start = Player.new()
  _ = start.press(each(ways_to_each_screen))
  for key in every_key() {
    var player = copy start
    _ = player.press(key)
    expect not player.session.has_quit()
  }
}

test "with no save and no best, q asks first exactly when some story has someone marked" {
  var start = Player.new()
  _ = start.press("m")
  for story in 0..start.app.attempts.size {
    for (keys, is_marked) in [("", false), ("\r", true), ("\ru", false)] {
      var player = copy start
      screen = player.press("{down.repeat(story)}\r{keys}m{home}q")
      expect screen.contains(question) == is_marked
      expect player.session.has_quit() == not is_marked
    }
  }
}

test "on any screen, y or Y answers q by quitting, and any other key by changing nothing" {
  set_time_limit(120s)
  var start = Player.new((80, 20))
  before = start.press(each(ways_to_each_screen))
  for key in every_key() {
    var player = copy start

    // The question hides nothing but the last row, which lists the keys.
    asking = player.press("q")
    expect asking.lines()[..19] == before.lines()[..19]
    expect asking.lines()[19].trim() == question

    after = player.press(key)
    expect player.session.has_quit() == (key == "y" or key == "Y")
    if not player.session.has_quit() { expect after == before and player.app == start.app }
  }
}

test "with no save, q quits at once after a hint on an empty chain" {
  var player = Player.new()
  _ = player.press("hq")
  expect player.session.has_quit()
}
