// The state of the game, and what the player can do to it. This knows nothing about the terminal.
import ./cemetery { Cemetery }
import ./lives { Life }
import ./scroll { Scroll }

pub data App { cemetery: Cemetery, scroll: Scroll }

pub fn App.new(cemetery: Cemetery) -> App {
  App { cemetery, scroll: Scroll.new(cemetery.people.value) }
}

pub fn App.people(self) -> [Life] { @cemetery.people.value }

pub fn App.move_years(edit self, years: Int) { @scroll.move_years(@cemetery.people.value, years) }
