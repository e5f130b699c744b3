import ./samples { attempt_among, village, village_after }
import ./screen_text { unwrapped }

test "each life in a chain is lit from when they learned the story until they passed it on" {
  // The lives run from 1690 to 1850, so this gives each year a column.
  var frame = Frame.new((name_columns + 162, 10))
  draw_chains(edit frame, village_after([0, 1, 2, 4]))
  rows = frame.text().lines().filter_map(line => {
    cells = line.char_list()
    (first, last) = (try cells.find('■'), try cells.find_last_where(cell => cell == '■'))
    "{line[..name_columns].trim()} {1690 + first - name_columns}–{1690 + last - name_columns}"
  })

  expect rows[..4] == [
    "Ann Born1690 1707–1708",
    "Ann Born1701 1708–1751",
    "Ann Born1730 1751–1790",
    "Ann Born1780 1790–1850",
  ]
  expect rows[4..] == ["Ann Born1690 1707–1745", "Ann Born1730 1745–1790", "Ann Born1780 1790–1850"]
}

// Returns the words on the screen, as one line.
fn told(attempt: Attempt, tells_shortest: Bool = false) -> Text {
  var session = ui.Session.new((80, 80))
  frame = session.render((edit provider) => with ui.View = edit provider {
    show(attempt, tells_shortest)
  })

  unwrapped(frame.text())
}

test "the very chain that's given as shortest is drawn once, as the player's" {
  text = told(village_after([0, 2, 4]))
  expect text.contains("Your chain 1700") and not text.contains("The shortest")
  expect text.words().list().count(word => word.contains("■")) == 3
  expect told(village_after([0, 1, 2, 4])).contains("The shortest")
}

test "a hinted chain says so, and its title never runs into the years" {
  var people = village()
  people[0].born = each(1660..=1690)
  var attempt = attempt_among(people, [0, 2, 4])
  expect not told(attempt).contains("with hints")
  attempt.note_hint()
  expect told(attempt).contains("Your chain, with hints 1")
}

test "a story is still within living memory if a teller outlives the target" {
  var people = village()
  people[4] = samples.life(1780, [(2, 1790, 1801)])
  people[2].died = 1810
  text = told(attempt_among(people, [0, 2, 4]))
  expect text.contains("Ann Born1780 died in 1801, and Ann Born1730 in 1810.")
  expect text.contains("within living memory for 103 years.")
}

// Counts the years after 1707 in which someone who was alive knew the story.
fn years_remembered(people: [Life], chain: [Link]) -> Int {
  List
    .filled_by(100, index => 1708 + index)
    .count(year => chain.any(link => link.scene.year <= year <= people[link.person].died))
}

test "any journey ends with the years in which someone in its chain knew the story" (seed: u32) {
  for attempt in samples.hamlet_attempts(seed) {
    if not attempt.is_solved() { continue }
    for tells_shortest in [false, true] {
      chain = if tells_shortest { attempt.challenge.shortest } else { attempt.chain }
      years = years_remembered(attempt.people(), chain)
      expect told(attempt, tells_shortest).contains("within living memory for {years} years.")
    }
  }
}
