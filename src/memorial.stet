// Shows a memorial, either beside the scroll or below it.
import extra/term_ui as ui
import extra/tui { Style }
import ./ink
import ./inscription
import ./lives { Life, Person }

const stone_columns = 50
const home_columns = 38

// Room for the most homes that anyone has, so that the scroll above keeps its height.
const plaque_rows = 4

pub fn stone(people: [Life], person: Person) {
  life = people[person]
  ui.column(width: :fixed(stone_columns), () => {
    ui.label("╭{"─".repeat(stone_columns - 2)}╮", style: ink.faint)
    ui.column(padding: (2, 0), () => {
      ui.text(inscription.heading(life), style: ink.strong, align: :center)
      ui.text(
        "“{inscription.epitaph(person, life)}”",
        style: Style { italic: true },
        align: :center,
      )
      ui.text(inscription.family(people, life), style: ink.faint, align: :center)
      ui.label("")
      stay_lines(life, homes: true)
      stay_lines(life, homes: false)
    })

    ui.label("╰{"─".repeat(stone_columns - 2)}╯", style: ink.faint)
  })
}

pub fn plaque(life: Life) {
  ui.row(() => {
    ui.label("── ", style: ink.faint)
    ui.label("{inscription.heading(life)} ", style: ink.strong)
    ui.canvas(
      height: :fixed(1),
      (edit frame) => frame.put(0, 0, "─".repeat(frame.columns), ink.faint),
    )
  })

  ui.row(() => {
    ui.column(width: :fixed(home_columns), () => {
      stay_lines(life, homes: true)
      for _ in life.stays.count(stay => stay.is_home())..plaque_rows { ui.label("") }
    })

    ui.column(width: :fill, () => stay_lines(life, homes: false))
  })
}

fn stay_lines(life: Life, homes: Bool) {
  for stay in inscription.listed_stays(life) {
    if stay.is_home() == homes {
      ui.label(inscription.stay_line(stay), style: ink.of_role(stay.role))
    }
  }
}
