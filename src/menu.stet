// The opening screen, where the player chooses a story.
import extra/term_ui as ui
import ./app { App }
import ./attempt { Attempt }
import ./ink
import ./phrases
import ./telling
import ./window { min_columns }

// With fewer rows, the margins above and below give way, so that the stories never have to scroll.
const rows_with_margins = 21

pub fn show(edit app: App) {
  ui.with_size((_, rows) => page(edit app, margin: if rows >= rows_with_margins { 1 } else { 0 }))
}

// The page is as wide as the narrowest window. The stories have no margins at the sides, since the
// longest trade needs all of that for a result such as "done in 99, not 10".
fn page(edit app: App, margin: Size) {
  ui.column(width: :at_most(min_columns), height: :fill, gap: 1, padding: (0, margin), () => {
    ui.column(padding: (2, 0), () => {
      ui.label("W I T H I N   L I V I N G   M E M O R Y", style: ink.story)
      ui.label(
        "Eldermouth cemetery no. {app.cemetery.number}, where {app.people().size.with_commas()} are buried",
        style: ink.faint,
      )
    })

    ui.column(
      padding: (2, 0),
      () => ui.text(
        "Carry a story from someone who saw it to someone born long after, through as few people as you can. "
          + "Teller and listener must share a home, a school or a trade in the same year. "
          + "That must be after the year the teller learned it, and the listener must be at least {telling.remembering_age}."
      ),
    )
    app.story = ui.list(
      "stories",
      app.attempts.size,
      app.story,
      index => story_row(app.attempts[index], app.bests[index]),
    )
    ui.column(padding: (2, 0), () => ui.text(question(app.attempt()), style: ink.speech))
  })
}

fn story_row(attempt: Attempt, best: Attempt?) {
  challenge = attempt.challenge
  ui.row(() => {
    ui.label("  {challenge.story.event.year}  {challenge.story.title}", width: :fixed(34))
    ui.label("to {phrases.target_title(challenge)}", width: :fill)
    status = if best is some(finished) { outcome(finished) } else { progress(attempt) }
    ui.label(" {status} ")
  })
}

fn progress(attempt: Attempt) -> Text {
  size = attempt.chain.size
  if size == 0 { "{attempt.challenge.shortest.size} people" } else { "{size} marked" }
}

fn outcome(best: Attempt) -> Text {
  (size, shortest) = (best.chain.size, best.challenge.shortest.size)
  if size != shortest { return "done in {size}, not {shortest}" }
  if best.is_hinted { "{size} with hints" } else { "★ done in {size}" }
}

fn question(attempt: Attempt) -> Text {
  challenge = attempt.challenge
  target = attempt.life(challenge.target)
  "{target.name()} was born {target.born - challenge.story.event.year} years too late to see it. "
    + "Could {target.sex.they} have heard about it by word of mouth?"
}
