// The walk through the Great Flood in README.md comes out just as it's shown there.
import /src/key_codes { down, end }
import /src/screen_text { unwrapped }
import ./player { Player, matthew }

const readme: Str = embed "../../README.md"

test "the README's first story has the screen and the ending that it shows" {
  var player = Player.new((80, 24))
  expect player.press("\t").contains("1 of 12")
  _ = player.press("{down.repeat(9)}\r")
  expect player.marked() == [matthew]

  rows = player.press("\t{down}").lines().map(line => line.trim_end())
  expect rows.size == 24 and readme.contains("```text\n{rows.join("\n")}\n```")

  for (keys, words) in [
    ("\rt\r", "Your chain has 3 people. No chain is shorter, and some truth has survived."),
    (end, "The story had stayed within living memory for 131 years."),
    ("\r", "★ done in 3"),
  ] {
    expect unwrapped(player.press(keys).replace("┃", "")).contains(words)
    expect readme.contains("\"{words}\"")
  }

  _ = player.press("q")
  expect not player.session.has_quit()
  _ = player.press("y")
  expect player.session.has_quit()
}
