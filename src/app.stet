// The state of the game, and what the player can do to it. This knows nothing about the terminal.
import ./attempt { Attempt }
import ./cemetery { Cemetery }
import ./lives { Life, Person }
import ./scroll { Scroll }

// A reply to the last key, which is shown until the next one.
pub type Notice = refused

pub data App {
  cemetery: Cemetery,
  // There's an attempt for each story, and `story` is the position of the current one.
  attempts: List<Attempt>,
  story: Size = 0,
  scroll: Scroll,
  notice: Notice? = none,
}

pub fn App.new(cemetery: Cemetery) -> App {
  var app = App {
    cemetery,
    attempts: cemetery.challenges.map(challenge => Attempt.new(challenge)),
    scroll: Scroll.new(cemetery.people.value),
  }

  app.go_to_teller()
  app
}

pub fn App.people(self) -> [Life] { @cemetery.people.value }

pub fn App.attempt(self) -> read Attempt { @attempts[@story] }

pub fn App.move_years(edit self, years: Int) { @scroll.move_years(@cemetery.people.value, years) }

fn App.go_to(edit self, person: Person) { @scroll.select(person) }

pub fn App.go_to_target(edit self) { @go_to(@attempt().challenge.target) }

// Selects the last person in the chain, or the eldest witness if it's empty.
pub fn App.go_to_teller(edit self) {
  if @attempt().chain.last() is some(link) { return @go_to(link.person) }
  @go_to(@everyone_who(person => @attempt().chance_for(person) is not none)[0])
}

fn App.everyone_who(self, is_wanted: fn(Person) -> Bool) -> List<Person> {
  var found = List<Person>()
  for person in 0..@people().size {
    if is_wanted(person) { found.push(person) }
  }

  found
}

pub fn App.mark(edit self) {
  if not @attempts[@story].mark(@scroll.selected()) { @notice = :refused }
}

pub fn App.take_back(edit self) {
  if @attempts[@story].take_back() is some(person) { @go_to(person) }
}
