// within-living-memory [CEMETERY] [--saves FOLDER | --no-save]
//
// Plays the game on the terminal until the player quits.
import cli
import io
import screen_io { ScreenIo }
import settings
import system
import terminal
import extra/term_ui as ui
import ./app { App }
import ./cemetery { Cemetery }
import ./save_file { Refusal, SaveFile }
import ./view

// Pass a story across four centuries, through people who could have met.
data Options {
  cemetery: u32 = 1,  // each number invents different lives
  saves: cli.File?,   // keep the saves here, and not in ~/.within-living-memory
  no_save: Bool,      // read and write no save
} where saves is none or not no_save, "--saves and --no-save can't be given together"

Options is cli.Cli {
  cemetery as "CEMETERY", saves as "--saves FOLDER", no_save as "--no-save"
}

// After it has made the folder and taken the lock, the game changes files in only one place.
claim never uses files except [files.read, SaveFile.open, SaveFile.write]

// How long the program has to finish after a signal such as SIGTERM.
const time_to_stop = 5s

// Takes over the terminal, runs the view until it ends, and then puts the terminal back.
fn run_on_screen(edit app: App, file: SaveFile?) -> ui.Ending {
  (ending, received) = terminal.full_screen(time_to_stop, screen => with ScreenIo = screen.io() {
    ui.run(
      edit app,
      ui.Options { uses_mouse: false, uses_alt: false },
      (edit draft, edit provider) => {
        with ui.View = edit provider { view.show(edit draft, file) }

        // The view runs once more after a key, so a change is only painted when this has ended.
        if file is some(opened) { opened.save_changes(edit draft) }
      },
    )
  })

  // If a signal stopped the program, it exits by that signal once main has returned.
  if received is some(signal) { Signals.exit_with_signal(signal) }
  ending
}

// Returns the exit status.
fn play(take app: App, file: SaveFile?) -> u8 {
  ending = run_on_screen(edit app, file) catch e {
    return io.report(1, "within-living-memory: can't use the terminal: {e}")
  }

  match ending {
    :quit => 0
    :interrupted => 130  // as a shell reports Ctrl-C
  }
}

fn home_folder() -> Path {
  folder = settings.path("HOME/.within-living-memory") catch _ { none }
  folder else fail Refusal {
    reason: "the folder ~/.within-living-memory can't be made: HOME names no folder",
  }
}

fn play_with_saving(options: Options) -> u8 {
  file = SaveFile.open(options.saves?.path() else home_folder(), options.cemetery)
  app = save_file.load(file.path, Cemetery.new(options.cemetery))
  play(app, take file)
}

pub fn main() -> u8 {
  options = cli.read<Options>("within-living-memory") catch e { return cli.report(e) }
  if options.no_save { return play(App.new(Cemetery.new(options.cemetery)), none) }
  play_with_saving(options) catch refusal {
    reason = system.unquoted_line(refusal.reason)
    io.report(1, "within-living-memory: {reason}. Use --no-save to play without saving.")
  }
}
