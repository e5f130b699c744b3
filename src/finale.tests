import ./samples { attempt_among, village }

test "each life in a chain is lit from when they learned the story until they passed it on" {
  // The lives run from 1690 to 1850, so this gives each year a column.
  var frame = Frame.new((name_columns + 162, 10))
  draw_chains(edit frame, attempt_among(village(), [0, 1, 2, 4]))
  rows = frame.text().lines().filter_map(line => {
    cells = line.char_list()
    (first, last) = (try cells.find('■'), try cells.find_last_where(cell => cell == '■'))
    "{line[..name_columns].trim()} {1690 + first - name_columns}–{1690 + last - name_columns}"
  })

  expect rows[..4] == [
    "Ann Born1690 1707–1708",
    "Ann Born1701 1708–1751",
    "Ann Born1730 1751–1790",
    "Ann Born1780 1790–1850",
  ]
  expect rows[4..] == ["Ann Born1690 1707–1745", "Ann Born1730 1745–1790", "Ann Born1780 1790–1850"]
}
