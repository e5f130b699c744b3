// What the screen shows, and what each key does.
import extra/term_ui as ui
import ./advice
import ./app { App }
import ./attempt { Attempt }
import ./banner
import ./bars
import ./finale
import ./help
import ./ink
import ./keys
import ./memorial
import ./menu
import ./save_file { SaveFile }
import ./window { min_columns, min_rows, wide_columns }

const size_request = "Enlarge the window to at least {min_columns} by {min_rows}."

// What the game has to say, whichever screen is up.
table Alert     | text: Str {
  not_saved     | "Not saved."
  quit_question | "Quit and lose your chains? y quits, any other key goes back."
}

// This runs again after every key, so it changes the state only inside a handler.
pub fn show(edit app: App, edit file: SaveFile?) {
  ui.with_size((columns, rows) => {
    has_room = columns >= min_columns and rows >= min_rows
    ui.intercept_keys(event => {
      outcome = keys.intercept(edit app, edit file, event, has_room)
      if outcome is :quits { ui.quit() }
      outcome is not :passed_on
    })

    alerts = current_alerts(app, file)
    if has_room { current_screen(edit app, alerts) } else { covered_screen(edit app, alerts) }
  })
}

// Returns them in the order that they're shown in.
fn current_alerts(app: App, file: SaveFile?) -> List<Alert> {
  var alerts = List<Alert>()
  if file?.status == :failed { alerts.push(:not_saved) }
  if app.is_asking_to_quit { alerts.push(:quit_question) }
  alerts
}

// The screen is still laid out behind the message, or the help and the journey would forget how far
// they had been read. It's kept short, since a tall window would scroll them back.
fn covered_screen(edit app: App, alerts: [Alert]) {
  ui.column(width: :fixed(min_columns), height: :fixed(min_rows), () => {
    current_screen(edit app, alerts)
  })

  ui.overlay(:top_left, width: :fill, height: :fill, () => {
    is_asking = alerts.has(:quit_question)
    ui.text(if is_asking { alerts.map(alert => alert.text).join(" ") } else { size_request })
  })
}

// Each screen draws all but the last row, acts on its keys, and returns the list of them to go
// there.
fn current_screen(edit app: App, alerts: [Alert]) {
  usual_keys = match app.screen {
    :menu => menu_screen(edit app)
    :story if app.attempt().is_solved() => journey_screen(edit app)
    :story => scroll_screen(edit app)
    :best(best) => best_screen(edit app, best)
    :help(_) => help_screen(edit app)
  }

  last_row(alerts, usual_keys)
  if ui.is_pressed(:char('?')) { app.toggle_help() }
  if ui.is_pressed(:char('m')) { app.go_to_menu() }
}

// The last row of every screen has any alerts, and says which keys work unless there's a question.
fn last_row(alerts: [Alert], usual_keys: Str) {
  ui.row(height: :fixed(1), () => {
    for alert in alerts {
      match alert {
        :not_saved => ui.label(" {alert.text} ", style: ink.refusal)
        :quit_question => ui.label(" {alert.text}", style: ink.selected, width: :fill)
      }
    }

    if not alerts.has(:quit_question) {
      ui.with_size((columns, _) => {
        ui.label(" {keys_that_fit(usual_keys, columns - 1)}", style: ink.faint)
      })
    }
  })
}

// Two spaces separate the keys. The first are the easiest to guess, so they're left out first.
fn keys_that_fit(listed: Str, columns: Int) -> Str {
  (_, some(rest)) = listed.cut_text("  ") else return listed
  if listed.char_count() <= columns { listed } else { keys_that_fit(rest, columns) }
}

fn help_screen(edit app: App) -> Text {
  help.show()
  if ui.is_pressed(:escape) or ui.is_pressed(:enter) { app.toggle_help() }
  "↑↓ read  Esc back  q quit"
}

fn menu_screen(edit app: App) -> Text {
  menu.show(edit app)
  if ui.is_pressed(:enter) { app.open_story() }
  if ui.is_pressed(:char('b')) { app.open_best() }
  "↑↓ choose  Enter play  b best  ? help  q quit"
}

fn journey_screen(edit app: App) -> Text {
  finale.show(app.attempt(), app.tells_shortest)
  if ui.is_pressed(:enter) { app.finish_story() }
  if is_undo_pressed() { app.take_back() }
  ending_keys(edit app, "u undo  Enter next story")
}

fn best_screen(edit app: App, best: Attempt) -> Text {
  finale.show(best, app.tells_shortest)
  if ui.is_pressed(:enter) or ui.is_pressed(:escape) { app.go_to_menu() }
  ending_keys(edit app, "Esc back")
}

fn ending_keys(edit app: App, ways_out: Str) -> Text {
  other = if app.tells_shortest { "your journey" } else { "the shortest journey" }
  if ui.is_pressed(:char('s')) { app.tells_shortest = not app.tells_shortest }
  "↑↓ read  s {other}  {ways_out}  q quit"
}

fn is_undo_pressed() -> Bool { ui.is_pressed(:backspace) or ui.is_pressed(:char('u')) }

fn scroll_screen(edit app: App) -> Text {
  ui.with_size((columns, _) => {
    banner.show(app.attempt(), columns)
    lens_line(app)
    if columns >= wide_columns {
      ui.row(height: :fill, () => {
        scroll_area(edit app)
        side_panel(app)
      })
    } else {
      scroll_area(edit app)
      if app.scroll.zoom is not :memorials { memorial.plaque(app.attempt(), app.scroll.selected()) }
    }
  })

  status_line(app)
  if ui.is_pressed(:enter) { app.mark() }
  if is_undo_pressed() { app.take_back() }
  if ui.is_pressed(:char('x')) { app.drop_selected() }
  if ui.is_pressed(:tab) { app.look_through(app.lens.next()) }
  if ui.is_pressed(:escape) { app.look_through(:everyone) }
  for index, digit in "12345678".char_list() {
    if ui.is_pressed(:char(digit)) { app.look_at_stay(index + 1) }
  }

  if ui.is_pressed(:char('h')) { app.ask_for_hint() }
  if ui.is_pressed(:char('t')) { app.go_to_target() }
  if ui.is_pressed(:char('c')) { app.go_to_previous() }
  "↑↓ move  +- zoom  Tab narrow  Enter mark  u undo  x drop  h hint  m menu  ? help"
}

fn lens_line(app: App) {
  ui.row(style: ink.bar, () => {
    ui.label(" {app.lens.title(app.attempt())}", width: :fill)
    ui.label("{(app.scroll.position + 1).with_commas()} of {app.scroll.rows.size.with_commas()} ")
  })
}

// The target's memorial is kept in view too, if there's room.
fn side_panel(app: App) {
  ui.with_size(width: :fixed(memorial.stone_columns), (_, rows) => {
    (person, target) = (app.scroll.selected(), app.attempt().challenge.target)
    memorial.stone(app.attempt(), person, is_selected: true)
    ui.spacer()
    if person != target and rows >= 2 * memorial.max_stone_rows {
      memorial.stone(app.attempt(), target, is_selected: false)
    }
  })
}

fn status_line(app: App) {
  person = app.scroll.selected()
  verdict = advice.verdict(app.attempt(), person)
  match app.notice {
    some(:refused) => show_refusal(verdict)
    some(:cannot_drop(gap)) => show_refusal(advice.why_needed(app.attempt(), person, gap))
    some(:hint(hint)) => ui.label(" ? {advice.hint_text(app.attempt(), hint)}", style: ink.target)
    none if app.attempt().chance_for(person) is not none =>
      ui.label(" ▸ {verdict}", style: ink.story)
    none => ui.label("   {verdict}")
  }
}

fn show_refusal(reason: Str) {
  ui.label("{advice.refusal_mark}{reason}", style: ink.refusal)
}

fn scroll_area(edit app: App) {
  ui.with_size((_, rows) => {
    ui.canvas((edit frame) => bars.draw(edit frame, app.attempt(), app.scroll))
    movement_keys(edit app, max(rows - 1, 1))
  })
}

fn movement_keys(edit app: App, room: Size) {
  step = app.scroll.lives_per_row(room)
  if ui.is_pressed(:up) or ui.is_pressed(:char('k')) { app.scroll.move_by(-step) }
  if ui.is_pressed(:down) or ui.is_pressed(:char('j')) { app.scroll.move_by(step) }
  if ui.is_pressed(:page_up) {
    app.scroll.move_by(-bars.page_size(app.people(), app.scroll, room, :up))
  }

  if ui.is_pressed(:page_down) {
    app.scroll.move_by(bars.page_size(app.people(), app.scroll, room, :down))
  }

  if ui.is_pressed(:home) { app.scroll.move_by(-app.scroll.rows.size) }
  if ui.is_pressed(:end) { app.scroll.move_by(app.scroll.rows.size) }
  if ui.is_pressed(:left) { app.move_years(-10) }
  if ui.is_pressed(:right) { app.move_years(10) }
  if ui.is_pressed(:char('+')) or ui.is_pressed(:char('=')) { app.scroll.zoom_in() }
  if ui.is_pressed(:char('-')) { app.scroll.zoom_out() }
}
