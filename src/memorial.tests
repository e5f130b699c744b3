import ./lives { Life, Role }
import ./places
import ./samples { attempt_among, village, village_after }

type Layout = below | beside

// The smallest window, of 20 rows, leaves 15 for the scroll and the memorial.
fn shown(attempt: Attempt, person: Person, layout: Layout) -> Text {
  var session = ui.Session.new((80, 15))
  session
    .render((edit provider) => with ui.View = edit provider {
      match layout {
        :below => plaque(attempt, person)
        :beside => stone(attempt, person, is_selected: true)
      }
    })
    .text()
}

test "● marks a stay that was shared with the teller, and ☆ with the target" {
  screen = shown(village_after([0]), 2, each(Layout.all))
  expect screen.contains("● 1 1745–1750 Quay School")
  expect screen.contains("  2 1751–1770 The Ferry")
  expect screen.contains(" ☆3 1771–1800 The Boatyard")
}

test "● follows the end of the chain" {
  layout = each(Layout.all)
  expect not shown(village_after([]), 2, layout).contains("●")

  // Person 1 was at the school too, but had left by 1745.
  screen = shown(village_after([0, 1]), 2, layout)
  expect screen.contains("  1 1745–1750 Quay School") and screen.contains("● 2 1751–1770 The Ferry")
}

test "nobody shares a stay with themselves" {
  (attempt, layout) = (village_after([0, 2]), each(Layout.all))
  expect not shown(attempt, 2, layout).contains("●")
  expect shown(attempt, 4, layout).contains("● 1 1790–1850 The Boatyard")
}

test "one year together earns a mark, and the year before or after doesn't" {
  (year, marks) =
    each((1770, "  "), (1771, "● "), (1789, "● "), (1790, "●☆"), (1800, "●☆"), (1801, " ☆"))
  attempt = attempt_among(village() + [samples.life(1750, [(2, year, year)])], [0, 2])
  expect shown(attempt, 5, each(Layout.all)).contains("{marks}1 {year}–{year} The Boatyard")
}

table roles_at(kind: places.Kind) -> List<Role> {
  :home      => [:child, :lodger, :householder, :elder]
  :almshouse => [:elder]
  :school    => [:pupil, :teacher]
  :trade     => [:worker]
}

// One stay for each role at each place, with years that tell it from the others.
fn every_kind_of_stay() -> List<Stay> {
  var stays = List<Stay>()
  for place, site in places.sites {
    for role in roles_at(site.kind) {
      stays.push(Stay { place: u8(place), role, from: 1600 + stays.size % 90, to: 1690 })
    }
  }

  stays
}

// No life has more stays than these, as `Life.fits_screen` says, so this covers every cemetery.
test "the fullest memorial shows every stay in full, whatever its places" {
  layout = each(Layout.all)
  homes = every_kind_of_stay().filter(stay => stay.is_home())
  posts = every_kind_of_stay().filter(stay => not stay.is_home())
  for first in 0..homes.size - 3 {
    stays = posts[first % (posts.size - 3)..].first_items(4) + homes[first..first + 4]
    life = Life {
      given_name: "Charlotte",
      surname: "Nettlefield",
      sex: :female,
      born: 1600,
      died: 1690,
      stays,
      // She is her own family, so that theirs are the longest names too.
      parents: [5, 5],
      spouse: 5,
    }

    screen = shown(attempt_among(village() + [life], []), 5, layout)
    expect screen.contains(inscription.heading(life))
    for index, stay in stays[4..] + stays[..4] {
      expect screen.contains("{index + 1} {stay.from}–{stay.to} {places.site(stay.place).name}, ")
      expect screen.contains(inscription.stay_line(stay))
    }
  }
}
