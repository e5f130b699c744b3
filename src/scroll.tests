import ./samples { village }

test "the selection stops at the ends" {
  var scroll = Scroll.new(village())
  scroll.move_by(-1)
  expect scroll.selected() == 0
  scroll.move_by(3)
  expect scroll.selected() == 3
  scroll.move_by(3)
  expect scroll.selected() == 4
}

test "moving by years goes at least that far, if it can" {
  people = village()
  var scroll = Scroll.new(people), years = List<Int>()
  for step in [20, 10, 10, 10, -10, -20, -20] {
    scroll.move_years(people, step)
    years.push(people[scroll.selected()].born)
  }

  expect years == [1730, 1740, 1780, 1780, 1740, 1701, 1690]
}

test "other rows keep the selection, or the nearest to it" {
  var scroll = Scroll.new(village())
  scroll.select(2)
  scroll.show([1, 2, 4])
  expect scroll.selected() == 2
  scroll.show([0, 3, 4])
  expect scroll.selected() == 3
  scroll.show([0, 1])
  expect scroll.selected() == 1
}
