// Going back through a chain with c, and dropping someone from it with x.
import /src/key_codes { down, end, up }
import ./player { Player, ernest, harold, matthew, nora, thomas }

// Returns who is selected after the keys.
fn Player.reach(edit self, keys: Str) -> Text {
  _ = @press(keys)
  @selected().given_name
}

fn Player.drop_named(edit self, name: Str) -> Text {
  @select(name)
  @press("x")
}

test "c steps back through the chain and round to its end, which is where it goes from outside" {
  var player = Player.new()
  player.mark([matthew, ernest, nora])
  before = player.app.to_save()
  for name in ["Ernest", "Matthew", "Nora"] { expect player.reach("c") == name }
  expect player.reach("tc") == "Nora" and player.app.to_save() == before
}

test "c finds the eldest witness if nobody is marked, and stays on a chain of one" {
  var player = Player.new()
  eldest = player.app.scroll.selected()
  for keys in ["tc", "c"] {
    _ = player.press(keys)
    expect player.app.scroll.selected() == eldest
  }

  player.mark([matthew])
  expect player.reach("c") == "Matthew" and player.app.lens is :listeners
}

test "c widens the scroll only if the person that it selects is hidden" {
  var player = Player.new()
  player.mark([matthew, ernest, nora])
  expect player.reach("\tc") == "Ernest" and player.app.lens is :met_target
  expect player.reach("c") == "Matthew" and player.app.lens is :everyone
}

test "opening a story goes to the end of its chain, whoever in it was selected" {
  var player = Player.new()
  player.mark([matthew, ernest, nora])
  expect player.reach(each("m\r", "cm\r", "ccm\r")) == "Nora"
}

test "x drops the selected person, who stays selected among everyone" {
  var player = Player.new()
  player.mark([matthew, ernest, nora])
  screen = player.press(each("ccctcc", "\tc") + "x")
  expect screen.contains(" Matthew 1852 → Nora 1904 → ?") and screen.contains("2 marked")
  expect screen.contains("Everyone") and player.app.scroll.rows.size == player.app.people().size
  expect player.selected().name() == "Ernest Oakhurst"

  before = copy player.app
  expect player.press("x") == screen and player.app == before
}

test "after a drop, the others hear the story at their first chance" {
  var player = Player.new()
  player.mark([matthew, nora, ernest, harold])
  expect player.press("").contains(" Matthew 1852 → Nora 1904 → Ernest 1905 → Harold 1917 → ?")
  expect player.drop_named(nora).contains(" Matthew 1852 → Ernest 1903 → Harold 1917 → ?")
  expect player.drop_named(ernest).contains(" Matthew 1852 → Harold 1890 → ?")
  expect player.press("t\r" + end).contains("1962, ") and player.flood_result() == "★ done in 3"
}

test "a hinted chain stays hinted when its first person is dropped" {
  var player = Player.new()
  _ = player.press("h")
  player.mark([thomas, matthew, nora])
  expect player.press("").contains(" Thomas 1852 → Matthew 1853 → Nora 1904 → ?")
  expect player.drop_named(thomas).contains(" Matthew 1852 → Nora 1904 → ?")
  _ = player.press("t\r")
  expect player.flood_result() == "3 with hints"
}

test "on the last person, x does what u does, and so on the only one it forgets a hint" {
  var player = Player.new()
  _ = player.press("h\r")
  var undoing = copy player
  expect player.press("x") == undoing.press("u") and player.app == undoing.app

  player.mark([matthew, nora])
  undoing = copy player
  expect player.press("x") == undoing.press("u") and player.app == undoing.app

  _ = player.finish_with([nora])
  expect player.flood_result() == "★ done in 3"
}

test "x refuses to break the chain, says where it would break, and changes nothing" {
  var player = Player.new()
  player.mark([thomas, matthew, nora, ernest])

  // Another story is the last to have changed, and the scroll is narrowed.
  _ = player.press("m{down}\r\rm{up}\rcc1")
  before = copy player.app
  expect player.press("x").contains("✗ Can't drop Matthew: Thomas couldn't tell Nora.")
  expect not player.press(" ").contains("✗") and player.app == before

  _ = player.drop_named(thomas)
  expect player.app.to_save().last_changed == 0
  expect player.drop_named(matthew)
    .contains("✗ Can't drop Matthew: Nora would be first, and isn't a witness.")
  expect player.marked() == [matthew, nora, ernest]
}

test "a refusal to drop someone tells namesakes apart" {
  var player = Player.new(cemetery: 9)
  player.mark(["Abigail Bramwell 1840", "Martha Blackfield 1865", "Abigail Caldmore 1850"])
  refusal = player.press("cx").lines()[22].trim()
  expect refusal == "✗ Can't drop Martha: Abigail Bramwell couldn't tell Abigail Caldmore."
  expect player.marked().size == 3
}

test "x does nothing on the menu, the help, an ending or a best, or to someone who isn't marked" {
  var player = Player.new()
  _ = player.finish_with([matthew, ernest, nora])
  screen = player.press(each("", "uccm", "ucc?", "uccmb", "ucct\r", "ut", "uuuu"))
  before = copy player.app
  expect player.press("x") == screen and player.app == before
}

test "a refusal to drop names the selected person if that just fills the row, and not if it's over" {
  (second, refusal) = each(
    (
      "Sophia Marfield 1813",
      " ✗ Can't drop Sophia Halby: Sophia Marfield would be first, and isn't a witness.",
    ),
    (
      "Sophia Larkcombe 1814",
      " ✗ Can't drop her: Sophia Larkcombe would be first, and isn't a witness.",
    ),
  )
  var player = Player.new()
  player.mark(["Sophia Halby 1843", second])
  expect player.press("cx").lines()[22].trim_end() == refusal
}
