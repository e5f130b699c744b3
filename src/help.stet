// The page that explains the marks and the keys.
import extra/term_ui as ui
import extra/tui { Run, Style }
import ./ink

const keys = [
  ("↑ ↓  j k", "move a row, or further with PgUp, PgDn, Home and End"),
  ("← →", "move ten years"),
  ("+ -", "zoom in to the memorials, or out to the centuries"),
  ("Enter  u", "add this person to your chain, or take the last one back"),
  ("x", "drop this person from your chain, unless the others need them"),
  ("Tab", "show only possible listeners, then those who met the target"),
  ("1 to 8", "show everyone who was at that place on this memorial"),
  ("Esc", "show everyone again"),
  ("c", "go to the end of your chain, then step back through it and round"),
  ("t", "go to the target"),
  ("h", "ask for a hint"),
  ("m  q", "go to the menu of stories, or quit"),
  ("b", "on the menu, show your best chain for that story"),
]

const saving = "Each story's chain and best are saved as you play, unless you gave --no-save. "
  + "They're kept in ~/.within-living-memory, or the folder given by --saves. "
  + "The game only writes over the save that it last read or wrote. "
  + "If something else has changed that file, it's left alone, and nothing is merged. "
  + "Then, as whenever saving fails, the last row warns you, and your next change tries again. "
  + "A missing save is written again. "
  + "q saves whatever the save lacks, and only asks if it can't.\n\n"
  + "Your best is your shortest finished chain, and only earns a ★ without hints. "
  + "A chain is hinted from when you press h until you take back its witness. "
  + "Dropping the witness from a longer chain leaves it hinted."

pub fn show() {
  ui.scroll("help", () => ui.column(padding: (2, 1), () => {
    ui.label("Reading the scroll", style: ink.story)
    legend([
      ("━━", ink.home, "at home"),
      ("━━", ink.school, "school"),
      ("━━", ink.trade, "trade"),
      ("╌╌", ink.faint, "elsewhere"),
      ("■■", ink.story, "knew the story"),
    ])
    legend([
      ("●", ink.story, "in your chain"),
      ("▸", ink.chance, "could be next"),
      ("◆", ink.story, "the year they'd learn it"),
    ])
    legend([
      ("★", ink.target, "the target"),
      ("☆", ink.target, "could tell the target, if they knew in time"),
    ])
    ui.text("On a memorial, ● is a place shared with the teller, and ☆ with the target.")
    ui.label("")
    ui.label("Keys", style: ink.story)
    for (key, effect) in keys {
      ui.styled_text([Run { text: key.pad_end(10), style: ink.strong }, Run { text: effect }])
    }

    ui.label("")
    ui.text(
      "Look for the old beside the young: lodgers, teachers and grandparents.",
      style: ink.speech,
    )
    ui.label("")
    ui.text(saving)
  }))
}

fn legend(entries: [(Str, Style, Str)]) {
  var runs = List<Run>()
  for (mark, style, meaning) in entries {
    runs.push(Run { text: mark, style })
    runs.push(Run { text: " {meaning}   " })
  }

  ui.styled_text(runs)
}
