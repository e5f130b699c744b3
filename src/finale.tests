import ./samples { attempt_among, village }

test "each life in a chain is lit from when they learned the story until they passed it on" {
  // The lives run from 1690 to 1850, so this gives each year a column.
  var frame = Frame.new((name_columns + 162, 10))
  draw_chains(edit frame, attempt_among(village(), [0, 1, 2, 4]))
  rows = frame.text().lines().filter_map(line => {
    cells = line.char_list()
    (first, last) = (try cells.find('■'), try cells.find_last_where(cell => cell == '■'))
    "{line[..name_columns].trim()} {1690 + first - name_columns}–{1690 + last - name_columns}"
  })

  expect rows[..4] == [
    "Ann Born1690 1707–1708",
    "Ann Born1701 1708–1751",
    "Ann Born1730 1751–1790",
    "Ann Born1780 1790–1850",
  ]
  expect rows[4..] == ["Ann Born1690 1707–1745", "Ann Born1730 1745–1790", "Ann Born1780 1790–1850"]
}

// Returns the words on the screen, as one line.
fn told(attempt: Attempt, tells_shortest: Bool = false) -> Text {
  var session = ui.Session.new((80, 80))
  frame = session.render((edit provider) => with ui.View = edit provider {
    show(attempt, tells_shortest)
  })

  frame.text().words().list().join(" ")
}

test "a story is still within living memory if a teller outlives the target" {
  var people = village()
  people[4] = samples.life(1780, [(2, 1790, 1801)])
  people[2].died = 1810
  expect told(attempt_among(people, [0, 2, 4])).contains("within living memory for 103 years.")
}
