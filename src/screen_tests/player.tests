// The tests in this folder play the game through its view, with no terminal. Each file has one
// subject, and this one has the helpers that they share.
import io
import extra/term_ui as ui
import /src/app { App }
import /src/cemetery { Cemetery }
import /src/inscription
import /src/key_codes { down, end }
import /src/lives { Life, Person }
import /src/save_file { SaveFile, SaveLock }
import /src/screen_text { flood, menu_result }
import /src/telling { Link }
import /src/view

// The tests know people by their name and year of birth. These are in cemetery 1's Great Flood.
pub const thomas = "Thomas Langwell 1841"
pub const matthew = "Matthew Dunwood 1843"
pub const harold = "Harold Penhurst 1883"
pub const ernest = "Ernest Oakhurst 1896"
pub const nora = "Nora Kestwell 1897"

// Keys that mark someone in the open story, and lead to each kind of screen.
pub const ways_to_each_screen = [
  "\r",
  "\r+" + down,
  "\r-",
  "h\rh",      // a hint
  "\rt\r",     // a refusal
  "h\rh\rcx",  // a refusal to drop someone
  "\rm" + down,
  "\rm" + down + "\r",  // another story, where nobody is marked
  "\r?" + end,
  "h\rh\rh\r" + down + down,  // partway through a journey
  "h\rh\rh\rs" + end,
  "h\rh\rh\ruuumb" + down,  // a best, with nobody marked any more
]

pub data Player { app: App, session: ui.Session, file: SaveFile? = none }

// Starts as with --no-save, and opens the first story.
pub fn Player.new(size: (Int, Int) = (80, 24), cemetery: u32 = 1) -> Player {
  var player = Player { app: App.new(Cemetery.new(cemetery)), session: ui.Session.new(size) }
  _ = player.press("\r")
  player
}

// Returns the text on the screen after the keys.
pub fn Player.press(edit self, keys: Str) -> Text {
  @session.send_keys(keys)
  @session
    .render((edit provider) => with ui.View = edit provider { view.show(edit @app, edit @file) })
    .text()
}

// Returns the text on the screen at the new size.
pub fn Player.resize(edit self, size: (Int, Int)) -> Text {
  @session.resize(size)
  @press("")
}

// Turns saving on, and has the first try fail, since its folder is gone. The test needs a fake
// disk.
pub fn Player.fail_to_save(edit self) {
  var (_, file) = save_file.load(SaveLock.acquire("saves", 1), @app.cemetery)
  io.remove_tree("saves")
  file.save_changes(@app)
  @file = file
}

pub fn Player.selected(self) -> read Life { @app.people()[@app.scroll.selected()] }

fn known_as(life: Life) -> Text { "{life.name()} {life.born}" }

pub fn Player.names_in(self, chain: [Link]) -> List<Text> {
  chain.map(link => known_as(@app.people()[link.person]))
}

pub fn Player.marked(self) -> List<Text> { @names_in(@app.attempt().chain) }

// Selects someone, as if the player had scrolled to them. It presses Esc only if they're hidden.
pub fn Player.select(edit self, name: Str) {
  person = @app.people()
      .find_where(life => name.starts_with(life.given_name) and known_as(life) == name)
    else panic("they're buried here")
  if not @app.scroll.rows.has(person) { _ = @press("\x1b") }
  @app.scroll.select(person)
}

// Marks the people one after another, and insists that each mark succeeds.
pub fn Player.mark(edit self, names: [Text]) {
  for name in names {
    @select(name)
    expect not @press("\r").contains("✗") and @marked().last() == name
  }
}

// Marks the people and then the target, and returns the ending.
pub fn Player.finish_with(edit self, names: [Text]) -> Text {
  @mark(names)
  @press("t\r")
}

// Reads the end of the Flood's row on the menu, and opens that story again.
pub fn Player.flood_result(edit self) -> Text {
  menu = @press("m")
  _ = @press("\r")
  menu_result(menu, flood)
}

// The life is taken from the challenge, since that's the one that the rules go by.
pub fn Player.check_memorial(edit self, person: Person) {
  screen = @press("")
  life = @app.attempt().life(person)
  expect @app.scroll.selected() == person
  expect screen.contains(life.name()) and screen.contains("{life.born}–{life.died}")
  if @app.scroll.zoom is not :memorials { expect screen.contains(inscription.heading(life)) }
  for stay in life.stays { expect screen.contains(inscription.stay_line(stay)) }
}
