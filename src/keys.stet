// Decides whether a key ends the game, and whether the screen gets to act on it.
import extra/tui { Event }
import ./app { App }
import ./save_file { SaveFile }

pub type Outcome = quits | taken | passed_on

// The terminal library ends the game when this is passed on to it.
const ctrl_c = Event.key(:char('c'), :ctrl)

// This sees every key before the screen does. `has_room` is false if the window is too small, and
// `file` is none with --no-save.
pub fn intercept(edit app: App, edit file: SaveFile?, event: Event, has_room: Bool) -> Outcome {
  spec before = old app
  spec is_q = event is :key(:char('q'), :plain)
  spec is_yes = event is :key(:char('y' | 'Y'), :plain)

  // q either quits or asks. Nothing else asks, and nothing else quits but saying yes.
  claim if before.is_asking_to_quit or not is_q {
    (result is :quits) == (before.is_asking_to_quit and is_yes) and not app.is_asking_to_quit
  } else {
    (result is :quits) != app.is_asking_to_quit
  }

  // A chain or a best is only lost by saying yes to the question.
  claim if is_q and not before.is_asking_to_quit {
    if old file is some(opened) {
      if result is :quits {
        opened.has_kept(before) or not before.has_progress()
      } else {
        file?.status == :failed
      }
    } else {
      (result is :quits) == not before.has_chain_or_best()
    }
  }

  // Asking, answering and keys in a small window change nothing else. Nothing holds up Ctrl-C.
  claim (result is :passed_on)
    == (event == ctrl_c or (has_room and not is_q and not before.is_asking_to_quit))
  claim if result is :taken { app.has_same_game(before) }
  claim if before.is_asking_to_quit or not is_q or old file is none { identical(file, old file) }

  // No key turns saving off.
  claim (file is none) == (old file is none)

  was_asking = replace(edit app.is_asking_to_quit, false)
  if event == ctrl_c { return :passed_on }
  if was_asking {
    return if event is :key(:char('y' | 'Y'), :plain) { :quits } else { :taken }
  }

  if event is :key(:char('q'), :plain) {
    is_safe = if edit file is some(opened) {
      opened.save_to_quit(app)
    } else {
      not app.has_chain_or_best()
    }

    if is_safe { return :quits }
    app.is_asking_to_quit = true
    return :taken
  }

  if not has_room { return :taken }
  app.notice = none
  :passed_on
}
