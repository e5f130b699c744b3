// The lives that are on the scroll, and which of them is selected.
import ./lives { Life, Person }

// How much of the scroll is on the screen, from the farthest view to the closest.
pub type Zoom = centuries | lifetimes | memorials

// `rows` is in order of birth, as the cemetery is.
pub type Scroll {
  pub readonly rows: List<Person>,
  pub readonly position: Size = 0,
  pub readonly zoom: Zoom = :lifetimes,
} where position < rows.size
  claim are_in_order(@rows)

pub spec fn are_in_order(rows: [Person]) -> Bool {
  every later in 0..rows.size {
    every earlier in 0..later { rows[earlier] < rows[later] }
  }
}

pub fn Scroll.new(people: [Life]) -> Scroll {
  require not people.is_empty()

  Scroll { rows: List.filled_by(people.size, person => person) }
}

pub fn Scroll.selected(self) -> Person { @rows[@position] }

// Stops at either end.
pub fn Scroll.move_by(edit self, step: Int) {
  @position = (@position + step).clamp(0, @rows.size - 1)
}

// Moves to the nearest life that began at least that many years later, or earlier if it's negative.
pub fn Scroll.move_years(edit self, people: [Life], years: Int) {
  year = people[@selected()].born + years
  position = if years > 0 {
    @rows.partition_point(person => people[person].born < year)
  } else {
    @rows.partition_point(person => people[person].born <= year) - 1
  }

  @move_by(position - @position)
}

pub fn Scroll.zoom_in(edit self) {
  @zoom = if @zoom is :centuries { :lifetimes } else { :memorials }
}

pub fn Scroll.zoom_out(edit self) {
  @zoom = if @zoom is :memorials { :lifetimes } else { :centuries }
}

// How many lives share a row of the screen, when there's room for that many rows.
pub fn Scroll.lives_per_row(self, room: Size) -> Size {
  if @zoom is :centuries { @rows.size.ceil_div(max(room, 1)) } else { 1 }
}

// Selects the person, or else the next on the scroll to be born, or else the last.
pub fn Scroll.select(edit self, person: Person) {
  claim @rows == old @rows
  claim if @rows.has(person) { @selected() == person }

  @move_by(@rows.partition_point(row => row < person) - @position)
}

// Puts other lives on the scroll, and keeps the selection as near as it can.
pub fn Scroll.show(edit self, take rows: List<Person>) {
  require not rows.is_empty()
  proved require are_in_order(rows)
  claim @rows == old rows
  claim if @rows.has((old self).selected()) { @selected() == (old self).selected() }

  person = @selected()
  self = Scroll { rows, zoom: @zoom }
  @select(person)
}
