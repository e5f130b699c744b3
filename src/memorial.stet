// Shows a memorial, either beside the scroll or below it.
import extra/term_ui as ui
import extra/tui { Run, Style }
import ./attempt { Attempt }
import ./ink
import ./inscription
import ./lives { Person, Stay }
import ./telling { Scene, was_at }

pub const stone_columns = 50
pub const max_stone_rows = 15
const home_columns = 38

// Room for the most homes that anyone has, so that the scroll above keeps its height.
const plaque_rows = 4

// The digits act on the selected person, so only their stays are numbered.
pub fn stone(attempt: Attempt, person: Person, is_selected: Bool) {
  life = attempt.life(person)
  ui.panel("", width: :fixed(stone_columns), padding: (1, 0), border_style: ink.faint, () => {
    ui.text(inscription.heading(life), style: ink.strong, align: :center)
    ui.text("“{inscription.epitaph(person, life)}”", style: Style { italic: true }, align: :center)
    ui.text(inscription.family(attempt.people(), life), style: ink.faint, align: :center)
    ui.label("")
    stay_lines(attempt, person, homes: true, is_numbered: is_selected)
    stay_lines(attempt, person, homes: false, is_numbered: is_selected)
  })
}

pub fn plaque(attempt: Attempt, person: Person) {
  life = attempt.life(person)
  ui.row(() => {
    ui.label("── ", style: ink.faint)
    ui.label("{inscription.heading(life)} ", style: ink.strong)
    ui.canvas(
      height: :fixed(1),
      (edit frame) => frame.put(0, 0, "─".repeat(frame.columns), ink.faint),
    )
  })

  ui.row(() => {
    ui.column(width: :fixed(home_columns), () => {
      stay_lines(attempt, person, homes: true)
      for _ in life.stays.count(stay => stay.is_home())..plaque_rows { ui.label("") }
    })

    ui.column(width: :fill, () => stay_lines(attempt, person, homes: false))
  })
}

fn stay_lines(attempt: Attempt, person: Person, homes: Bool, is_numbered: Bool = true) {
  for index, stay in inscription.listed_stays(attempt.life(person)) {
    number: Int? = if is_numbered { index + 1 } else { none }
    if stay.is_home() == homes {
      ui.styled_text(stay_runs(attempt, person, number, stay), wraps: false)
    }
  }
}

// A stay, after its key and the marks that say whether the teller or the target was there too.
pub fn stay_runs(attempt: Attempt, person: Person, number: Int?, stay: Stay) -> List<Run> {
  with_teller =
    attempt.chain.last() is some(teller) and is_shared(attempt, person, stay, teller.person)
  with_target = is_shared(attempt, person, stay, attempt.challenge.target)
  [
    Run { text: if with_teller { "●" } else { " " }, style: ink.story },
    Run { text: if with_target { "☆" } else { " " }, style: ink.target },
    Run { text: if number is some(key) { "{key} " } else { "  " }, style: ink.faint },
    Run { text: inscription.stay_line(stay), style: ink.of_role(stay.role) },
  ]
}

fn is_shared(attempt: Attempt, person: Person, stay: Stay, other: Person) -> Bool {
  claim result
    == (person != other and any scene: Scene {
      scene.place == stay.place
        and stay.from <= scene.year <= stay.to
        and was_at(attempt.challenge.people.value[other], scene)
    })

  theirs =
    attempt.life(other).stays.first_where(each_stay => each_stay.overlaps(stay)) else return false
  prove was_at(attempt.life(other), Scene { place: stay.place, year: max(stay.from, theirs.from) })
  person != other
}
