// Which chain a story keeps as its best, and how b shows it.
import /src/key_codes { down, end }
import ./player { Player, ernest, harold, matthew, nora }

// Returns the screen that b shows, and opens the story again.
fn Player.best_ending(edit self) -> Text {
  ending = @press("mb")
  _ = @press("m\r")
  ending
}

test "the menu describes a story's best, whatever becomes of its chain" {
  var player = Player.new()
  _ = player.finish_with([matthew, ernest, nora])
  for _ in 0..4 {
    _ = player.press("u")
    expect player.flood_result() == "done in 4, not 3"
  }

  ending = player.finish_with([matthew, harold])
  expect ending.contains("Your chain  ") and ending.contains("The shortest  ")
  expect player.flood_result() == "★ done in 3"

  _ = player.press("uu")
  _ = player.finish_with([ernest, nora])
  expect player.flood_result() == "★ done in 3"
}

test "hints earn no ★, though a shorter chain with them beats a longer one without" {
  var player = Player.new()
  _ = player.finish_with([matthew, ernest, nora])
  _ = player.press("uuuh\rh\r")
  expect player.flood_result() == "3 with hints"

  _ = player.press("uuu")
  _ = player.finish_with([matthew, ernest])
  expect player.flood_result() == "★ done in 3"

  expect player.press("uuh\rh\r").contains("Your chain, with hints")
  expect player.flood_result() == "★ done in 3"
}

test "b shows the best as an ending that can only be read, and returns to the same row" {
  var player = Player.new()
  ending = player.finish_with([matthew, ernest, nora])
  menu = player.press("suuum")
  before = copy player.app
  expect menu.contains("b best")

  best = player.press("b")
  expect best.lines()[..23] == ending.lines()[..23] and not best.contains("undo")
  expect player.press("u\x7fhb") == best
  expect player.press(end).contains("1942, ")
  expect player.press("s").contains("The shortest journey") and player.press("s") == best
  expect player.press("?").contains("Reading the scroll") and player.press("?") == best
  expect player.press(each("\r", "\x1b", "m", "?m")) == menu and player.app == before
}

test "b begins with the player's own journey, and does nothing if there's no best" {
  var player = Player.new()
  expect player.press("h\rh\rh\rsmb").contains("Your chain, with hints")
  menu = player.press("m" + down + each("", "\r\rm"))
  expect player.press("b") == menu
}

test "a tie or a longer chain leaves the best as it was" {
  var player = Player.new((80, 60))
  _ = player.finish_with([matthew, ernest, nora])
  _ = player.press("uuuu")
  expect player.finish_with([matthew, nora, ernest]).contains("1962, ")
  expect player.best_ending().contains("1942, ")

  _ = player.press("uuu")
  harolds = player.finish_with([harold])
  _ = player.press("uu")
  _ = player.finish_with([ernest, nora])
  expect player.best_ending().lines()[..59] == harolds.lines()[..59]
}

test "a tie takes the place of a hinted best only if it has no hints itself" {
  var player = Player.new()
  _ = player.press("h\r")
  _ = player.finish_with([nora])
  _ = player.press("uu")
  _ = player.finish_with([ernest])
  expect player.flood_result() == "3 with hints"
  expect player.best_ending().contains("Matthew told Nora Kestwell")

  _ = player.press("uuu")
  _ = player.finish_with([matthew, ernest])
  expect player.flood_result() == "★ done in 3"
  expect player.press("mb" + end).contains("Matthew told Ernest Oakhurst")
}
