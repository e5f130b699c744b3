// What h says, and when a chain counts as hinted.
import /src/key_codes { down, up }
import ./player { Player, matthew, thomas }

test "following the hints gives a shortest chain" {
  var player = Player.new()
  expect player.press("h")
    .contains("Try {player.selected().given_name}, who is on a shortest chain.")
  expect player.press("\rh\rh\r").contains("No chain is shorter")
}

test "in other cemeteries, hints name the right people and give every story a shortest chain" {
  set_time_limit(120s)
  var player = Player.new(cemetery: each(2, 644, 4_294_967_295))
  for challenge in copy player.app.cemetery.challenges {
    var teller: Text? = none
    for _ in challenge.shortest {
      screen = player.press("h")
      name = copy player.selected().given_name
      expect screen.contains("Try {name}, who is on a shortest chain.")

      // Any key clears the hint.
      expect player.press(" ")
        .contains(if teller is some(last) { "▸ {last} could tell" } else { "▸ Saw it" })
      _ = player.press("\r")
      teller = name
    }

    expect player.press("").contains("No chain is shorter")
    _ = player.press("\r\r")
  }
}

test "a hint says when the chain has strayed" {
  var player = Player.new()
  expect player.press("\rh").contains("or step back with u to do better")
}

test "a hint shows the way on, even if going back through the chain would be shorter" {
  var player = Player.new()
  player.mark([matthew, "Sarah Hartwell 1797"])
  screen = player.press("h")
  name = player.selected().given_name
  expect screen.contains("Try {name} to finish in 6, or step back with u to do better.")
  expect player.press("\rh\rh\rh\r").contains("Your chain has 6 people")
}

test "it's a dead end if the only listeners are already in the chain" {
  var player = Player.new()
  player.mark([thomas, "Reuben Goldwell 1796", "Sophia Crowford 1790"])
  expect player.press("h").contains("This is a dead end. Press u to take the last person back.")
  expect player.selected().name() == "Sophia Crowford"
}

test "a chain is hinted from h until its witness is taken back" {
  start = Player.new()
  for (keys, is_hinted) in [
    ("\r", false),
    ("h", true),
    ("hu", true),  // There's no witness to take back.
    ("\rh", true),
    ("h\rh\ru", true),
    ("h\rh\ruu", false),
    ("h\ru\r", false),
    ("mh\r?h?", false),  // These screens have no hints.
    ("hm" + down + "\r", false),
    ("hm" + down + "\r\rum" + up + "\r", true),
  ] {
    var player = copy start
    _ = player.press(keys)
    expect player.app.attempt().is_hinted == is_hinted
  }
}
