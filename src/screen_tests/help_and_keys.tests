// The help, and the list of keys in the last row.
import system { FakeDisk }
import /src/key_codes { down, end }
import /src/screen_text { question, unwrapped }
import ./player { Player, ways_to_each_screen }

with Fs, Disk, FileInfo, FileControl = FakeDisk.new()

test "the help covers the game until it's closed" {
  var player = Player.new()
  expect player.press("?").contains("Reading the scroll")
  expect player.press("\r").contains("0 marked")
}

test "the help explains b and saving" {
  var player = Player.new()
  expect player.press("?").contains("show your best chain")
  rest = unwrapped(player.press(end).replace("┃", ""))
  expect rest.contains("are saved as you play")
    and rest.contains("only writes over the save that it last read or wrote.")
    and rest.contains("until you take back its witness.")
}

test "the help explains x and c, on a row each" {
  var player = Player.new((80, 20))
  screen = player.press("?")
  expect screen.contains("x         drop this person from your chain, unless the others need them")
  expect screen.contains(
    "c         go to the end of your chain, then step back through it and round"
  )
}

test "the scroll lists x after u, and its first keys make way" {
  var player = Player.new()
  listed = "+- zoom  Tab narrow  Enter mark  u undo  x drop  h hint  m menu  ? help"
  expect player.press("").lines()[23].trim() == listed
  expect player.resize((81, 24)).lines()[23].trim() == "↑↓ move  {listed}"
}

test "after a failed save, every screen's last row says so, and has no word cut off" {
  var player = Player.new((80, 20))
  _ = player.press(each(ways_to_each_screen))
  for columns in 80..=95 {
    usual = copy player.resize((columns, 20))
    var failing = copy player
    failing.fail_to_save()
    warned = failing.press("")
    expect warned.lines()[..19] == usual.lines()[..19] and not usual.contains("Not saved.")

    var expected = " Not saved.  {usual.lines()[19].trim()}"
    for key in ["↑↓ move  ", "+- zoom  "] {
      if expected.char_count() > columns { expected = expected.replace(key, "") }
    }

    expect warned.lines()[19].trim_end() == expected
    expect failing.press("q").lines()[19].trim() == "Not saved.  {question}"
  }
}

test "Enter closes the help, and does nothing to the menu or the ending below it" {
  var player = Player.new()
  menu = player.press("m" + down)
  expect player.press("?").contains("Reading the scroll") and player.press("\r") == menu

  ending = player.press("\r" + "h\r".repeat(5))
  expect ending.contains("The Elephant at the Inn has reached")
  expect player.press("?").contains("Reading the scroll") and player.press("\r") == ending
}
