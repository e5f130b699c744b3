// Lays years out along the columns of a frame, and draws lifetimes there as bars.
import extra/tui { Frame, Style }
import ./ink
import ./lives { Life, Stay, Year }

// The years from `start` up to `end` fill `width` columns, of which the first is `left`.
pub data Timeline { start: Int, end: Int, left: Int, width: Size } where start < end

// Returns the column in which the year begins.
pub fn Timeline.column(self, year: Int) -> Int {
  claim if @start <= year < @end and @width > 0 { @left <= result < @left + @width }

  @left + ((year - @start) * @width).floor_div(@end - @start)
}

// Returns the first and last years in a cell, which is counted from `left`.
pub fn Timeline.years_in(self, cell: Size) -> (Int, Int) {
  claim every year: Year {
    if @column(year) == @left + cell { result.0 <= year <= result.1 }
  }

  from = @start + (cell * (@end - @start)).ceil_div(@width)
  to = @start + ((cell + 1) * (@end - @start)).ceil_div(@width) - 1

  // If a year is wider than a cell, none may begin in this one.
  (min(from, to), to)
}

// Returns the first and last columns of a bar. Even one year gets a cell.
fn Timeline.span(self, from: Int, to: Int) -> (Int, Int) {
  // A mark for any of its years falls on the bar, so two people who met have bars that overlap.
  claim every year: Year {
    if from <= year <= to { result.0 <= @column(year) <= result.1 }
  }

  // It has no cell that belongs only to other years.
  claim result.0 == @column(from) and (result.1 == @column(to) or result.1 < @column(to + 1))

  (@column(from), max(@column(to), @column(to + 1) - 1))
}

pub fn Timeline.draw_span(
  self,
  edit frame: Frame,
  row: Int,
  from: Int,
  to: Int,
  glyph: Str,
  style: Style,
) {
  (first, last) = @span(from, to)
  frame.put(first, row, glyph.repeat(last - first + 1), style)
}

// School and work are drawn over the homes, which last for the whole of a life in the town.
pub fn Timeline.draw_life(self, edit frame: Frame, row: Int, life: Life) {
  @draw_span(edit frame, row, life.born, life.died, "╌", ink.faint)
  for stay in life.stays.sorted_by(stay => not stay.is_home()) { @draw_stay(edit frame, row, stay) }
}

pub fn Timeline.draw_stay(self, edit frame: Frame, row: Int, stay: Stay) {
  @draw_span(edit frame, row, stay.from, stay.to, "━", ink.of_role(stay.role))
}

// Marks the years in which someone knew the story.
pub fn Timeline.draw_knowing(self, edit frame: Frame, row: Int, from: Int, to: Int) {
  @draw_span(edit frame, row, from, to, "■", ink.story)
}

// Labels round years along the top row, with a faint line down from each.
pub fn Timeline.draw_axis(self, edit frame: Frame) {
  step = [10, 20, 50].first_where(years => years * @width >= 7 * (@end - @start)) else 100
  for mark in @start.ceil_div(step)..@end.ceil_div(step) {
    column = @column(mark * step)
    if column + 2 <= @left + @width { frame.put(column - 2, 0, "{mark * step}", ink.faint) }
    for row in 1..frame.rows { frame.put(column, row, "·", ink.faint) }
  }
}

test "a bar covers its years, and no bar is too short to see" {
  timeline = Timeline { start: 1700, end: 1720, left: 2, width: 10 }
  var frame = Frame.new((12, 2))
  timeline.draw_span(edit frame, 0, 1704, 1709, "#", ink.plain)
  timeline.draw_span(edit frame, 1, 1718, 1718, "#", ink.plain)
  expect frame.text().lines().map(line => line.trim_end()) == ["    ###", "           #"]
}
