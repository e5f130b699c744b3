// Draws the scroll of lifetimes.
import extra/tui { Frame }
import ./attempt { Attempt }
import ./clue
import ./ink
import ./inscription
import ./lives { Life, Person }
import ./memorial
import ./scroll { Scroll }
import ./timeline { Timeline }

// The width of the words to the left of the bars, at each zoom.
const cohort_columns = 16
const name_columns = 26
const stay_columns = 45

const shades = ["░", "▒", "▓", "█"]

// The top row is for the years.
pub fn draw(edit frame: Frame, attempt: Attempt, scroll: Scroll) {
  if frame.rows < 2 { return }
  match scroll.zoom {
    :centuries => draw_centuries(edit frame, attempt, scroll)
    :lifetimes => draw_lifetimes(edit frame, attempt, scroll)
    :memorials => draw_memorials(edit frame, attempt, scroll)
  }

  draw_scrollbar(edit frame, scroll)
}

// The whole scroll fits on the screen. A row is shaded by how many of its people were alive.
fn draw_centuries(edit frame: Frame, attempt: Attempt, scroll: Scroll) {
  people = attempt.people()
  timeline = Timeline {
    start: lives.first_year,
    end: lives.last_year + 1,
    left: cohort_columns,
    width: max(frame.columns - cohort_columns - 2, 0),
  }

  timeline.draw_axis(edit frame)
  for index, cohort in scroll.rows.chunks(scroll.lives_per_row(frame.rows - 1)) {
    row = index + 1
    is_selected = cohort.has(scroll.selected())
    (earliest, latest) = (people[cohort[0]].born, people[cohort[cohort.size - 1]].born)
    label = if earliest == latest { " b. {earliest} " } else { " b. {earliest}–{latest} " }
    frame.put(0, row, label, if is_selected { ink.selected } else { ink.faint })
    for cell in 0..timeline.width {
      (from, to) = timeline.years_in(cell)
      alive = cohort.count(person => people[person].born <= to and from <= people[person].died)
      if alive == 0 { continue }
      shade = shades[(alive * shades.size).ceil_div(cohort.size) - 1]
      frame.put(timeline.left + cell, row, shade, if is_selected { ink.plain } else { ink.faint })
    }

    for link in attempt.chain {
      if cohort.has(link.person) {
        timeline.draw_knowing(edit frame, row, link.scene.year, people[link.person].died)
      }
    }

    target = attempt.challenge.target
    if cohort.has(target) {
      frame.put(timeline.column(people[target].died), row, "★", ink.target)
    }
  }
}

fn draw_lifetimes(edit frame: Frame, attempt: Attempt, scroll: Scroll) {
  people = attempt.people()
  first = first_visible(scroll.position, scroll.rows.size, frame.rows - 1)
  visible = scroll.rows[first..].first_items(frame.rows - 1)
  timeline =
    fit_timeline(frame, name_columns, people[visible[0]], people[visible[visible.size - 1]])
  timeline.draw_axis(edit frame)
  for index, person in visible {
    draw_person(edit frame, index + 1, timeline, attempt, person, person == scroll.selected())
  }
}

// Each stay has a row of its own. The selected person is at the top.
fn draw_memorials(edit frame: Frame, attempt: Attempt, scroll: Scroll) {
  people = attempt.people()
  var visible = List<Person>(), height = 1
  for person in scroll.rows[scroll.position..] {
    if height >= frame.rows { break }
    visible.push(person)
    height += memorial_rows(people[person])
  }

  timeline =
    fit_timeline(frame, stay_columns, people[visible[0]], people[visible[visible.size - 1]])
  timeline.draw_axis(edit frame)
  var row = 1
  for person in visible {
    life = people[person]
    draw_person(edit frame, row, timeline, attempt, person, person == scroll.selected())
    frame.put(stay_columns - 12, row, "{life.born}–{life.died}", ink.strong)
    for index, stay in inscription.listed_stays(life) {
      row += 1
      number: Int? = if person == scroll.selected() { index + 1 } else { none }
      frame.put_row(1, row, memorial.stay_runs(attempt, person, number, stay))
      timeline.draw_stay(edit frame, row, stay)
    }

    row += 2
  }
}

// There's a row for the name, one for each stay, and a gap.
fn memorial_rows(life: Life) -> Int { life.stays.size + 2 }

pub type Direction = up | down

// Returns how many lives fill the next page in that direction, with `room` rows below the years.
pub fn page_size(people: [Life], scroll: Scroll, room: Size, direction: Direction) -> Int {
  if scroll.zoom is not :memorials { return scroll.lives_per_row(room) * room }
  passed = match direction {
    :up => scroll.rows[..scroll.position].reversed()
    :down => copy scroll.rows[scroll.position..]
  }

  // The last memorial needs no gap.
  var count = 0, rows_left = room + 1
  for person in passed {
    rows_left -= memorial_rows(people[person])
    if rows_left < 0 { break }
    count += 1
  }

  max(count, 1)
}

// Keeps the selection in the middle, except near the ends.
fn first_visible(position: Size, count: Size, room: Size) -> Size {
  max(min(position - room / 2, count - room), 0)
}

// Nobody lives to a hundred. The ends are round years, so that the bars hold still as they scroll.
fn fit_timeline(frame: Frame, left: Size, eldest: Life, youngest: Life) -> Timeline {
  start = eldest.born / 10 * 10
  years = max((youngest.born + 100 - start).round_up(20), 120)
  Timeline { start, end: start + years, left, width: max(frame.columns - left - 2, 0) }
}

fn draw_person(
  edit frame: Frame,
  row: Int,
  timeline: Timeline,
  attempt: Attempt,
  person: Person,
  is_selected: Bool,
) {
  life = attempt.life(person)
  timeline.draw_life(edit frame, row, life)
  var style = ink.plain
  if attempt.link_of(person) is some(link) {
    style = ink.story
    frame.put(0, row, "●", style)
    timeline.draw_knowing(edit frame, row, link.scene.year, life.died)
  } else if attempt.chance_for(person) is some(scene) {
    style = ink.chance
    frame.put(0, row, "▸", style)
    frame.put(timeline.column(scene.year), row, "◆", ink.story)
  }

  if person == attempt.challenge.target {
    style = ink.target
    frame.put(1, row, "★", style)
  } else if clue.met_target(attempt, person) {
    frame.put(1, row, "☆", ink.target)
  }

  frame.put(2, row, " {life.name()} ", if is_selected { ink.selected } else { style })
}

fn draw_scrollbar(edit frame: Frame, scroll: Scroll) {
  thumb = 1 + scroll.position * (frame.rows - 1) / scroll.rows.size
  for row in 1..frame.rows {
    frame.put(frame.columns - 1, row, if row == thumb { "█" } else { "│" }, ink.faint)
  }
}
