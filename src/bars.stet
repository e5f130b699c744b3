// Draws the scroll of lifetimes.
import extra/tui { Frame }
import ./ink
import ./lives { Life, Person }
import ./scroll { Scroll }
import ./timeline { Timeline }

const name_columns = 26

pub fn draw(edit frame: Frame, people: [Life], scroll: Scroll) {
  if frame.rows < 2 { return }
  first = first_visible(scroll.position, scroll.rows.size, frame.rows - 1)
  visible = scroll.rows[first..].first_items(frame.rows - 1)
  timeline =
    fit_timeline(frame, name_columns, people[visible[0]], people[visible[visible.size - 1]])
  timeline.draw_axis(edit frame)
  for index, person in visible {
    draw_person(edit frame, index + 1, timeline, people[person], person == scroll.selected())
  }

  draw_scrollbar(edit frame, scroll)
}

// Keeps the selection in the middle, except near the ends.
fn first_visible(position: Size, count: Size, room: Size) -> Size {
  max(min(position - room / 2, count - room), 0)
}

// Nobody lives to a hundred. The ends are round years, so that the bars hold still as they scroll.
fn fit_timeline(frame: Frame, left: Size, eldest: Life, youngest: Life) -> Timeline {
  start = eldest.born / 10 * 10
  years = max((youngest.born + 100 - start).round_up(20), 120)
  Timeline { start, end: start + years, left, width: max(frame.columns - left - 2, 0) }
}

fn draw_person(edit frame: Frame, row: Int, timeline: Timeline, life: Life, is_selected: Bool) {
  style = if is_selected { ink.selected } else { ink.plain }
  frame.put(2, row, " {life.name()} ", style)
  timeline.draw_life(edit frame, row, life)
}

fn draw_scrollbar(edit frame: Frame, scroll: Scroll) {
  thumb = 1 + scroll.position * (frame.rows - 1) / scroll.rows.size
  for row in 1..frame.rows {
    frame.put(frame.columns - 1, row, if row == thumb { "█" } else { "│" }, ink.faint)
  }
}
