// The screen after a challenge is solved: the two chains one above the other, and then a journey.
import extra/term_ui as ui
import extra/tui { Frame }
import ./attempt { Attempt }
import ./challenge { Challenge }
import ./ink
import ./journey { Chapter }
import ./lives { Life }
import ./phrases
import ./telling { Link }
import ./timeline { Timeline }

const name_columns = 24
const prose_columns = 74

pub fn show(attempt: Attempt, tells_shortest: Bool) {
  challenge = attempt.challenge
  target = attempt.life(challenge.target)
  ui.label(
    " {challenge.story.title} has reached {target.name()}, {phrases.target_title(challenge)}",
    style: ink.story,
  )

  // Each journey has a name of its own, so that it starts at the top.
  ui.scroll("journey {tells_shortest}", () => ui.column(gap: 1, padding: (1, 1), () => {
    if tells_shortest {
      tell(challenge, "The shortest journey", challenge.shortest)
    } else {
      prose(journey.comparison(challenge, attempt.chain), ink.plain)
      var rows = attempt.chain.size + 1
      if not is_given_shortest(attempt) { rows += challenge.shortest.size + 2 }
      ui.canvas(height: :fixed(rows), (edit frame) => draw_chains(edit frame, attempt))
      tell(challenge, "The story's journey", attempt.chain)
    }
  }))
}

fn is_given_shortest(attempt: Attempt) -> Bool {
  attempt.chain.map(link => link.person) == attempt.challenge.shortest.map(link => link.person)
}

fn draw_chains(edit frame: Frame, attempt: Attempt) {
  challenge = attempt.challenge
  members = (attempt.chain + challenge.shortest).map(link => copy attempt.life(link.person))
  title = if attempt.is_hinted { "Your chain, with hints" } else { "Your chain" }

  // The title shares a row with the years, and the first may begin two columns before the bars.
  left = max(name_columns, title.size + 3)
  timeline = Timeline {
    start: members.map(life => life.born).min() else panic("a solution isn't empty"),
    end: (members.map(life => life.died).max() else panic("a solution isn't empty")) + 1,
    left,
    width: max(frame.columns - left - 1, 0),
  }

  timeline.draw_axis(edit frame)
  draw_chain(edit frame, 0, timeline, title, attempt.people(), attempt.chain)
  if is_given_shortest(attempt) { return }
  draw_chain(
    edit frame,
    attempt.chain.size + 2,
    timeline,
    "The shortest",
    attempt.people(),
    challenge.shortest,
  )
}

// Each life is lit from when they learned the story until they passed it on.
fn draw_chain(
  edit frame: Frame,
  top: Int,
  timeline: Timeline,
  title: Str,
  people: [Life],
  chain: [Link],
) {
  frame.put(0, top, title, ink.strong)
  for index, link in chain {
    (life, row) = (people[link.person], top + index + 1)
    frame.put(1, row, life.name(), ink.plain)
    timeline.draw_span(edit frame, row, life.born, life.died, "━", ink.faint)
    timeline.draw_knowing(
      edit frame,
      row,
      link.scene.year,
      chain.get(index + 1)?.scene.year else life.died,
    )
  }
}

fn tell(challenge: Challenge, title: Str, chain: [Link]) {
  ui.label(title, style: ink.strong)
  for chapter in journey.chapters(challenge, chain) { show_chapter(chapter) }
  prose(journey.ending(challenge, chain), ink.strong)
}

fn show_chapter(chapter: Chapter) {
  ui.column(() => {
    ui.label(chapter.heading, style: ink.story)
    ui.column(padding: (2, 0), () => {
      prose(chapter.text, ink.plain)
      if chapter.quote is some(quote) { prose("“{quote}”", ink.speech) }
    })
  })
}

fn prose(text: Str, style: tui.Style) {
  ui.text(text, style: style, width: :at_most(prose_columns))
}
