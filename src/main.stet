// within-living-memory [CEMETERY] [--saves FOLDER | --no-save]
//
// Plays the game on the terminal until the player quits.
import cli
import io
import screen_io { ScreenIo }
import settings
import system
import terminal
import extra/term_ui as ui
import ./app { App }
import ./cemetery { Cemetery }
import ./save_file { Refusal, SaveFile, SaveLock }
import ./view

// Pass a story across four centuries, through people who could have met.
data Options {
  cemetery: u32 = 1,  // each number invents different lives
  saves: cli.File?,   // keep the saves here, and not in ~/.within-living-memory
  no_save: Bool,      // read and write no save
} where saves is none or not no_save, "--saves and --no-save can't be given together"

Options is cli.Cli {
  cemetery as "CEMETERY", saves as "--saves FOLDER", no_save as "--no-save"
}

// After it has made the folder and taken the lock, the game changes files in only one place.
claim never uses files except [files.read, SaveLock.acquire, SaveFile.write]

// All that the view may change. `file` is none with --no-save.
type State { app: App, file: SaveFile? }

// How long the program has to finish after a signal such as SIGTERM.
const time_to_stop = 5s

// Takes over the terminal, runs the view until it ends, and then puts the terminal back.
fn run_on_screen(edit state: State) -> ui.Ending {
  (ending, received) = terminal.full_screen(time_to_stop, screen => with ScreenIo = screen.io() {
    ui.run(
      edit state,
      ui.Options { uses_mouse: false, uses_alt: false },
      (edit draft, edit provider) => {
        with ui.View = edit provider { view.show(edit draft.app, edit draft.file) }

        // The view runs once more after a key, so a change is only painted when this has ended.
        if edit draft.file is some(file) { file.save_changes(draft.app) }
      },
    )
  })

  // If a signal stopped the program, it exits by that signal once main has returned.
  if received is some(signal) { Signals.exit_with_signal(signal) }
  ending
}

// Returns the exit status.
fn play(take state: State) -> u8 {
  ending = run_on_screen(edit state) catch e {
    return io.report(1, "within-living-memory: can't use the terminal: {e}")
  }

  match ending {
    :quit => 0
    :interrupted => 130  // as a shell reports Ctrl-C
  }
}

fn home_folder() -> Path {
  folder = settings.path("HOME/.within-living-memory") catch _ { none }
  folder else fail Refusal {
    reason: "the folder ~/.within-living-memory can't be made: HOME names no folder",
  }
}

fn play_with_saving(options: Options) -> u8 {
  lock = SaveLock.acquire(options.saves?.path() else home_folder(), options.cemetery)
  (app, file) = save_file.load(lock, Cemetery.new(options.cemetery))
  play(State { app, file })
}

pub fn main() -> u8 {
  options = cli.read<Options>("within-living-memory") catch e { return cli.report(e) }
  if options.no_save {
    return play(State { app: App.new(Cemetery.new(options.cemetery)), file: none })
  }

  play_with_saving(options) catch refusal {
    reason = system.unquoted_line(refusal.reason)
    io.report(1, "within-living-memory: {reason}. Use --no-save to play without saving.")
  }
}
