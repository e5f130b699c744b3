// That the selected person's memorial is shown in full.
import /src/inscription
import /src/key_codes { down, home }
import ./player { Player, matthew }

test "every memorial shows all of its stays in full" {
  set_time_limit(120s)
  var player = Player.new(each((80, 20), (120, 20), (80, 24), (120, 24)))
  _ = player.press(home)
  for person in 0..player.app.people().size {
    player.check_memorial(person)
    player.session.send_keys(down)
  }
}

test "in other cemeteries, the first, last and fullest memorials are shown in full at each zoom" {
  set_time_limit(120s)
  var player = Player.new(cemetery: each(0, 2, 42, 644, 1_000_003, 4_294_967_295))
  people = copy player.app.people()
  for person, life in people {
    if 0 < person < people.size - 1 and life.stays.size < 7 { continue }
    player.app.scroll.select(person)
    for size in [(80, 20), (120, 20), (80, 24), (119, 24), (120, 24), (200, 50)] {
      player.session.resize(size)
      for zoom in ["--", "+", "+"] {
        player.session.send_keys(zoom)
        player.check_memorial(person)
      }
    }
  }
}

test "the smallest windows show eight stays in full, at every zoom" {
  var player = Player.new(each((80, 20), (120, 20)))
  player.select("George Bramley 1829")
  expect player.selected().stays.size == 8
  player.session.send_keys(each("-", "", "+"))
  player.check_memorial(player.app.scroll.selected())
}

test "beside the scroll, eight stays are inside a frame with four sides" {
  var player = Player.new((120, 20))
  player.select("George Bramley 1829")
  stone = player.press("")
    .lines()[3..18]
    .map(line => line.char_list()[70..].map(cell => "{cell}").join(""))
  expect stone[0] == "╭{"─".repeat(48)}╮" and stone[14] == "╰{"─".repeat(48)}╯"
  for line in stone[1..14] {
    expect line.starts_with("│ ") and line.ends_with(" │") and line.char_count() == 50
  }

  for index, stay in inscription.listed_stays(player.selected()) {
    expect stone[6 + index].contains(inscription.stay_line(stay))
  }
}

test "a memorial beside the scroll has an epitaph and a family" {
  var player = Player.new((120, 35))
  player.mark([matthew])
  screen = player.press("")
  for words in ["The bees have been told", "Son of Ann and Samuel.", "Married Kezia Sandcombe."] {
    expect screen.contains(words)
  }
}

test "the target's memorial is shown once, below and with no digits, if there are 35 rows" {
  var player = Player.new((120, 35))
  player.mark([matthew])
  elsie = copy player.app.people()[player.app.attempt().challenge.target]
  heading = inscription.heading(elsie)
  (above, some(below)) = player.press("").cut_text(heading) else panic("hers is shown")
  expect heading.starts_with("Elsie Carrfield") and above.contains("Married Kezia Sandcombe.")
  for stay in elsie.stays { expect below.contains("│     {inscription.stay_line(stay)}") }

  expect not player.resize((120, 34)).contains(heading)
  _ = player.resize((120, 35))
  expect player.press("t").count(heading) == 1
}

test "someone who died at 18 was \"Lent, not given\", and someone who died at 19 wasn't" {
  var player = Player.new((120, 24))
  for (name, died, was_lent) in [
    ("Daniel Carrfield 1833", 1851, true),
    ("Hannah Hollow 1842", 1861, false),
  ] {
    player.select(name)
    expect player.selected().died == died
    expect player.press("").contains("Lent, not given") == was_lent
  }
}
