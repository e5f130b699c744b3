import ./samples { village, village_after }

// Draws the people with `width` columns for the years.
fn drawn(
  attempt: Attempt,
  people: [Person],
  zoom: scroll.Zoom,
  width: Int,
  rows: Int,
) -> List<List<Char>> {
  var shown = Scroll.new(attempt.people())
  shown.show(people)
  if zoom is :centuries { shown.zoom_out() }
  if zoom is :memorials { shown.zoom_in() }
  left = match zoom {
    :centuries => cohort_columns
    :lifetimes => name_columns
    :memorials => stay_columns
  }

  var frame = Frame.new((left + width + 2, rows))
  draw(edit frame, attempt, shown)
  frame.text().lines().map(line => line.char_list())
}

// Reads the years of some marks off the axis, as a player would. A year has to be one column wide.
fn years_of(screen: [List<Char>], row: Size, marks: Str) -> List<Int> {
  label = "1700".char_list()
  start = years(0, screen[0].size - 4).first_where(at => screen[0][at..at + 4] == label)
    else panic("the axis has 1700")
  years(start - 10, screen[row].size - 2)
    .filter(column => marks.char_list().has(screen[row][column]))
    .map(column => 1700 + column - (start + 2))
}

fn years(from: Int, to: Int) -> List<Int> { List.filled_by(to - from + 1, index => from + index) }

test "each bar and ◆ stands under its own years" {
  screen = drawn(village_after([0]), [0, 1, 2, 3, 4], :lifetimes, width: 200, rows: 7)
  expect years_of(screen, 6, "·") == years(1690, 1889).filter(year => year % 10 == 0)
  for person, life in village() {
    expect years_of(screen, person + 1, "╌━■◆") == years(life.born, life.died)
  }

  expect years_of(screen, 1, "━") == years(1700, 1706)
  expect years_of(screen, 1, "■") == years(1707, 1760)
  expect years_of(screen, 5, "╌") == years(1780, 1789)
  expect years(1, 5).map(row => years_of(screen, row, "◆")) == [[], [1708], [1745], [1760], []]
  expect years(1, 5).map(row => "{screen[row][0]}{screen[row][1]}")
    == ["● ", "▸ ", "▸☆", "▸ ", " ★"]
}

test "zoomed in, each stay stands under its own years" {
  screen = drawn(village_after([]), [1], :memorials, width: 120, rows: 4)
  expect years_of(screen, 2, "━") == years(1701, 1720)
  expect years_of(screen, 3, "━") == years(1721, 1770)
}

test "zoomed in, stays have the same marks as on a memorial" {
  screen = drawn(village_after([0]), [2], :memorials, width: 120, rows: 5)
  expect years(2, 4).map(row => "{screen[row][1]}{screen[row][2]}") == ["● ", "  ", " ☆"]
}

test "zoomed out, each life and the target stand under their own years" {
  screen = drawn(village_after([0]), [0, 1, 2, 3, 4], :centuries, width: 496, rows: 6)
  for person, life in village() {
    expect years_of(screen, person + 1, "█■★") == years(life.born, life.died)
  }

  expect years_of(screen, 1, "■") == years(1707, 1760) and years_of(screen, 5, "★") == [1850]
}

test "at every zoom, ■ is drawn for just the years in which someone in the chain knew the story" {
  (zoom, width) = each((scroll.Zoom.centuries, 496), (:lifetimes, 200), (:memorials, 200))
  for attempt in samples.continuations(village_after([])) {
    screen = drawn(attempt, [0, 1, 2, 3, 4], zoom, width, rows: 21)
    lit = years(1, 20).map(row => years_of(screen, row, "■")).filter(run => not run.is_empty())

    // Zoomed out, ★ takes the target's last year.
    expect lit == attempt.chain.sorted_by(link => link.person).map(link => {
      has_star = zoom is :centuries and link.person == attempt.challenge.target
      years(link.scene.year, attempt.life(link.person).died - if has_star { 1 } else { 0 })
    })
  }
}

test "a telling in the teller's last year is still under their bar, at any width" {
  attempt = village_after([0])
  for width in 1..300 {
    screen = drawn(attempt, [0, 3], :lifetimes, width, rows: 3)
    expect screen[1][screen[2].find('◆') else panic("she could be next")] == '■'
  }
}

test "zoomed out, a life is shaded in the cells where its other marks go, at any width" {
  (unmarked, marked) = (village_after([]), village_after([0]))
  for width in 1..600 {
    shaded = drawn(unmarked, [0], :centuries, width, rows: 2)[1][..cohort_columns + width]
      .find_last_where(mark => mark == '█')
    expect drawn(marked, [0], :centuries, width, rows: 2)[1].find_last_where(mark => mark == '■')
      == shaded
  }
}
