// Reads the text of a screen. The game's words are written out again here, so that they're checked.
import ./places
import ./stories

pub const question = "Quit and lose your chains? y quits, any other key goes back."

pub const flood = "The Great Flood"
pub const elephant = "The Elephant at the Inn"

// Returns all of the words, with one space between each and the next.
pub fn unwrapped(screen: Str) -> Text { screen.words().list().join(" ") }

// Returns the words in a story's row on the menu.
pub fn menu_row(menu: Str, title: Str) -> Text {
  row = menu.lines().first_where(line => line.contains("  {title}  "))
  unwrapped(row else panic("every story has a row"))
}

// Returns the end of that row. It has to come after the whole of the trade, and a gap.
pub fn menu_result(menu: Str, title: Str) -> Text {
  story =
    stories.all.first_where(listed => listed.title == title) else panic("there's such a story")
  row = menu_row(menu, title)
  (_, result) = row.cut_text("to the last {places.site(story.last_of).job} ")
  result else panic("the trade is cut short, or has no gap after it")
}
