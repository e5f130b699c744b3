// Decides whether a key ends the game, and whether the screen gets to act on it.
import extra/tui { Event }
import ./app { App }

pub type Outcome = quits | taken | passed_on

// The terminal library ends the game when this is passed on to it.
const ctrl_c = Event.key(:char('c'), :ctrl)

// This sees every key before the screen does. `has_room` is false if the window is too small.
pub fn intercept(edit app: App, event: Event, has_room: Bool) -> Outcome {
  spec before = old app
  spec is_q = event is :key(:char('q'), :plain)
  spec is_yes = event is :key(:char('y' | 'Y'), :plain)
  spec is_safe = not before.has_unsaved()

  // A chain or a best is only lost by saying yes to the question, and only q asks it.
  claim (result is :quits) == if before.is_asking_to_quit { is_yes } else { is_q and is_safe }
  claim app.is_asking_to_quit == (is_q and not is_safe and not before.is_asking_to_quit)

  // Asking, answering and keys in a small window change nothing else. Nothing holds up Ctrl-C.
  claim (result is :passed_on)
    == (event == ctrl_c or (has_room and not is_q and not before.is_asking_to_quit))
  claim if result is :taken { app.has_same_game(before) }

  was_asking = replace(edit app.is_asking_to_quit, false)
  if event == ctrl_c { return :passed_on }
  if was_asking {
    return if event is :key(:char('y' | 'Y'), :plain) { :quits } else { :taken }
  }

  if event is :key(:char('q'), :plain) {
    if not app.has_unsaved() { return :quits }
    app.is_asking_to_quit = true
    return :taken
  }

  if not has_room { return :taken }
  app.notice = none
  :passed_on
}
