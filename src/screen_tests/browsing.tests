// Moving along the scroll, zooming, and narrowing it down.
import /src/inscription
import /src/key_codes { down, end, home, left, page_down, page_up, right, up }
import /src/places
import /src/telling
import ./player { Player, matthew }

// Returns each screen, from this one until the key moves no further.
fn Player.pages(edit self, key: Str) -> List<Text> {
  var screens: List<Text> = [@press("")]
  loop {
    position = @app.scroll.position
    screen = @press(key)
    if @app.scroll.position == position { return screens }
    screens.push(screen)
  }
}

test "the scroll runs from the first life to the last" {
  var player = Player.new()
  people = copy player.app.people()
  expect player.press(home + up).contains(people[0].name())
  expect player.press(down + right).contains("1560") and player.selected().born == 1540
  expect player.press(end).contains(people[people.size - 1].name())
}

test "zooming out shows every century, and a step then passes many lives" {
  var player = Player.new()
  screen = player.press(home + "-")
  expect ["1600", "1700", "1800", "1900", "b. 1530", "–1960"].all(text => screen.contains(text))
  _ = player.press(down)
  expect player.app.scroll.position > 100
}

test "zoomed out, a row whose people were born in one year gives that year once" {
  var player = Player.new()
  labels = player.press("h\rh\t-")
    .lines()
    .filter_map(line => { (try line.strip_prefix(" b. ")).words().first() })

  expect labels.last_items(2) == ["1939–1940", "1941"]
}

test "zooming in shows the stays of several people" {
  var player = Player.new()
  screen = player.press(home + "-+++")
  for life in player.app.people()[..2] {
    for stay in life.stays { expect screen.contains(inscription.stay_line(stay)) }
  }
}

test "zoomed in, those who died before the event aren't drawn as knowing the story" {
  var player = Player.new()
  expect player.press("?").contains("■■ knew the story")
  expect not player.press("?+" + home).contains("■")
}

test "zoomed in, PgDn goes to the first memorial that wasn't shown in full" {
  var player = Player.new()
  screen = player.press("\t+")
  expect screen.contains("Enoch Dunwood") and not screen.contains("Susan Hollow")
  _ = player.press(page_down)
  expect player.selected().name() == "Enoch Dunwood"
}

test "paging either way shows every life, and zoomed in, all of its stays" {
  set_time_limit(120s)
  var player = Player.new()
  _ = player.press(each("\r", "\r+"))
  (start, key) = each((home, page_down), (end, page_up))
  listed = player.app.scroll.rows.map(person => player.app.people()[person])
  is_zoomed_in = player.app.scroll.zoom is :memorials
  for columns in [80, 120] {
    for rows in 24..=50 {
      player.session.resize((columns, rows))
      player.session.send_keys(start)
      screens = player.pages(key)
      for life in listed {
        stays = if is_zoomed_in { life.stays.map(inscription.stay_line) } else { [] }
        expect screens.any(
          screen => screen.contains(life.name()) and stays.all(line => screen.contains(line))
        )
      }

      // A page is more than a step.
      expect screens.size <= listed.size.ceil_div(2) + 1
    }
  }
}

test "Tab narrows the scroll to the witnesses, and then to those who met the target" {
  var player = Player.new()
  expect player.press("\t").contains("The witnesses")
  event = player.app.attempt().challenge.story.event
  expect player.app.scroll.rows.map(person => player.app.people()[person])
    == player.app.people().filter(life => telling.is_witness(life, event))

  expect player.press("\t").contains("and possible tellers")
  target = copy player.app.people()[player.app.attempt().challenge.target]
  expect player.app.scroll.rows.map(person => player.app.people()[person])
    == player.app.people().filter(life => life.stays.any(stay => target.stays.any(other => {
      stay.overlaps(other) and min(stay.to, other.to) >= max(life.born + 8, target.born + 7)
    })))

  expect player.press("\t").contains("Everyone") and player.app.scroll.rows.size > 3000
}

test "after a mark, the scroll shows the teller and everyone that they could tell" {
  var player = Player.new()
  teller = copy player.selected()
  expect player.press("\r").contains("{teller.given_name} and possible listeners")
  expect player.selected() == teller
  expect player.app.scroll.rows.map(person => player.app.people()[person])
    == player.app.people()
      .filter(life => life == teller or telling.first_chance(teller, 1852, life) is not none)
  expect player.press(end).contains("could tell")
}

test "a digit shows everyone who was at that place, and t still finds the target" {
  var player = Player.new()
  witness = copy player.selected()
  place = inscription.listed_stays(witness)[0].place
  expect player.press("1").contains("{places.site(place).name}, {places.site(place).quarter.title}")
  expect player.selected() == witness
  expect player.app.scroll.rows.size
    == player.app.people().count(life => life.stays.any(stay => stay.place == place))
  expect player.press("t").contains("The Lamp Office, lamplighter")
}

test "each of eight stays has a digit, which shows exactly those who were at its place" {
  var player = Player.new(cemetery: 644)
  people = copy player.app.people()
  person = people.find_where(life => life.stays.size == 8) else panic("someone has eight stays")
  player.app.scroll.select(person)
  for index, stay in inscription.listed_stays(people[person]) {
    expect player.press("{index + 1}").contains("{index + 1} {inscription.stay_line(stay)}")
    expect player.app.scroll.rows.map(row => people[row])
      == people.filter(life => life.stays.any(other => other.place == stay.place))
  }
}

test "j, k, = and Backspace do what the arrows, + and u do, and a digit needs a stay" {
  var player = Player.new()
  player.mark([matthew])
  start = player.press("")
  for (key, name) in [
    ("k", "Sophia Halby"),
    ("j", "Matthew Dunwood"),
    ("j", "Abigail Kestwell"),
    ("k", "Matthew Dunwood"),
  ] {
    _ = player.press(key)
    expect player.selected().name() == name
  }

  var other = copy player
  expect player.selected().stays.size == 5 and player.press("6") == start
  expect player.app == other.app

  zoomed_in = player.press("=")
  expect zoomed_in != start and zoomed_in == other.press("+") and player.press("-") == start

  _ = player.press("\x1b")
  _ = player.press(left)
  expect player.selected().name() == "Charlotte Kestden" and player.selected().born == 1833

  other = copy player
  expect player.press("\x7f") == other.press("u") and player.marked().is_empty()
}
