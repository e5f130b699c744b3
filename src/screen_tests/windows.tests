// Windows that are too small, and resizing.
import system { FakeDisk }
import /src/key_codes { down, end, every_key, up }
import /src/screen_text { question, unwrapped }
import ./player { Player, ways_to_each_screen }

with Fs, Disk, FileInfo, FileControl = FakeDisk.new()

const request = "Enlarge the window to at least 80 by 20."

// A window that's too small even for the message shows how it begins, and then an ellipsis.
fn check_message(screen: Str, message: Str, size: (Int, Int)) {
  (columns, rows) = size
  shown = screen.words().list().join("").trim_suffix("…")
  expect message.replace(" ", "").starts_with(shown)
  if columns >= message.size and rows >= 1 or columns >= 8 and rows >= 10 {
    expect unwrapped(screen) == message
  }
}

test "a screen of any size can be drawn" {
  var player = Player.new()
  _ = player.press(each("-", "", "+"))
  for columns in [0, 1, 20, 28, 29, 60, 119, 120, 400] {
    for rows in [0, 1, 2, 3, 8, 14, 200] {
      player.session.resize((columns, rows))
      expect player.press(end).lines().size <= rows
    }
  }
}

test "a small window asks for a larger one, and the game waits where it was" {
  var player = Player.new()
  before = player.press("h\r")
  expect unwrapped(player.resize(each((79, 24), (80, 19), (120, 19), (60, 24), (80, 10))))
    == request
  expect unwrapped(player.press("u{down}m")) == request
  expect player.resize((80, 24)) == before
}

test "in a small window, all of the request and the question can be read, and y quits" {
  var player = Player.new()
  _ = player.press("h\r")
  expect unwrapped(player.resize((30, 10))) == request
  expect unwrapped(player.press("q")) == question
  _ = player.press("y")
  expect player.session.has_quit()
}

test "after a failed save, the question in a small window says so too" {
  var player = Player.new()
  _ = player.press("h\r")
  player.fail_to_save()
  expect unwrapped(player.resize((30, 10))) == request
  expect unwrapped(player.press("q")) == "Not saved. {question}"
}

test "a window of any size either shows a bar and every stay in full, or asks to be enlarged" {
  set_time_limit(120s)
  var player = Player.new()
  _ = player.press("\r\x1b")
  player.select("George Bramley 1829")
  person = player.app.scroll.selected()
  (zoom, bar) = each(("-", "▓"), ("", "━"), ("+", "━"))
  (key, message) = each(("", request), ("q", question))
  _ = player.press(zoom + key)
  for columns in 0..=125 {
    for rows in 0..=36 {
      screen = player.resize((columns, rows))
      if columns >= 80 and rows >= 20 {
        expect screen.contains(bar) and not screen.contains(request)
        player.check_memorial(person)
      } else {
        check_message(screen, message, (columns, rows))
      }
    }
  }
}

test "every screen gives way in a small window, and no key but q does anything there" {
  set_time_limit(120s)
  var start = Player.new((80, 20))
  before = start.press(each(ways_to_each_screen))
  for size in [(79, 200), (400, 19), (30, 10), (1, 1), (0, 0)] {
    var small = copy start
    check_message(small.resize(size), request, size)
    for key in every_key() {
      var player = copy small
      if key != "q" { check_message(player.press(key), request, size) }
      check_message(player.press("q"), question, size)
      answered = player.press(key)
      expect player.session.has_quit() == (key == "y" or key == "Y")
      if player.session.has_quit() { continue }
      check_message(answered, request, size)
      expect player.resize((80, 20)) == before and player.app == start.app
    }
  }
}

test "every screen comes back as it was, through whichever small sizes the window is dragged" {
  set_time_limit(120s)
  size = each((80, 20), (80, 21), (80, 22), (130, 24))
  var player = Player.new(size)
  before = player.press(each(ways_to_each_screen))
  for columns in [0, 1, 2, 3, 4, 5, 6, 7, 8, 30, 79, 80, 200] {
    for rows in [0, 1, 2, 3, 10, 19, 20, 200] {
      if columns < 80 or rows < 20 { _ = player.resize((columns, rows)) }
    }
  }

  expect player.resize(size) == before
}

test "a key that comes with a resize goes by the new size" {
  var player = Player.new((80, 20))
  _ = player.press(each(ways_to_each_screen))
  var undisturbed = copy player
  for key in [up, down, "u", "\r"] {
    player.session.resize((79, 20))
    _ = player.press(key)
    player.session.resize((80, 20))
    expect player.press(key) == undisturbed.press(key)
  }
}
