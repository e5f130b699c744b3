// The top of the screen: the challenge, and the chain so far.
import extra/term_ui as ui
import extra/tui { Run }
import ./attempt { Attempt }
import ./ink
import ./phrases

pub fn show(attempt: Attempt, columns: Size) {
  challenge = attempt.challenge
  ui.styled_text(
    runs: [
      Run { text: " {challenge.story.title}", style: ink.story },
      Run { text: " must reach " },
      Run { text: "★ {attempt.life(challenge.target).name()}", style: ink.target },
      Run { text: ", {phrases.target_title(challenge)}" },
    ],
    wraps: false,
  )
  ui.row(() => {
    score = "  {attempt.chain.size} marked, shortest {challenge.shortest.size} "
    ui.label(" {chain_line(attempt, columns - score.size - 1)}", style: ink.chance, width: :fill)
    ui.label(score, style: ink.faint)
  })
}

// Leaves out the first people if they don't all fit.
fn chain_line(attempt: Attempt, room: Int) -> Text {
  if attempt.chain.is_empty() {
    return "Who saw it, {phrases.when_and_where(attempt.challenge.story.event)}?"
  }

  steps = attempt.chain.map(link => "{attempt.life(link.person).given_name} {link.scene.year} → ")
  var line = steps.join("") + "?"
  for first in 1..steps.size {
    if tui.display_width(line) <= room { break }
    line = "… " + steps[first..].join("") + "?"
  }

  line
}
