# Within Living Memory

Could the last lamplighter have heard about the great flood from someone who heard it from a witness?

This is a terminal game about how far back word of mouth can reach. It invents a cemetery of about 3,800 lives, and draws them as bars on a long scroll. You carry a story from someone who saw it happen to its target, who was born long after, through as few people as you can. The game then compares your chain with the shortest one, and tells the story's journey. There are eight stories, and the last crosses about four centuries.

## Starting the game

    stet build
    tmp/main                  # cemetery number 1
    tmp/main 42               # the same stories, among different lives
    tmp/main --saves FOLDER   # keep the saves there
    tmp/main --no-save        # read and write nothing

The game needs a window of at least 80 columns by 20 rows. In a smaller one it asks to be enlarged, and takes no keys but those for quitting. From 120 columns, memorials also have families and epitaphs.

## How to play

Each person's memorial lists their stays, which are the years that they spent at each home, school and trade. A chain begins with a witness. Each later person has to share a place with the one before, in a year after that one learned the story, and has to be at least seven then. They hear it at their first chance. Nobody can be in a chain twice, and it's finished as soon as you mark the target.

### A first story: the Great Flood

1. Run `tmp/main --no-save` in a window of 80 columns by 24 rows. The menu opens on The Great Flood, so press Enter.
2. Press Tab to see only the twelve people who saw the flood. Press ↓ nine times to reach Matthew Dunwood, and press Enter to mark him.
3. The scroll now shows everyone that Matthew could tell. Press Tab to see who could tell the target instead, and press ↓ once. This is the whole screen:

```text
 The Great Flood must reach ★ Elsie Carrfield, the last lamplighter
 Matthew 1852 → ?                                          1 marked, shortest 3
 Elsie and possible tellers                                             2 of 49
                                   1900           1950          2000
 ☆ Harriet Redmore         ╌╌╌╌╌━━━━━━━━━━━━━━━━━━━━·             ·            █
▸☆ Harold Penhurst              ━━◆━━━━━━━━━━━━━━━━━━━━━━━━       ·            │
 ☆ Joyce Fenby                  ━━━━━━━━━━━━━━━━━━━━━━━━━━━       ·            │
 ☆ Sidney Winhurst               ━━━━━━━━━━━━━━━━━━━━━━           ·            │
 ☆ Alfred Carrfield               ━━━━━━━━━━━━━━━━━━━━            ·            │
▸☆ Ernest Oakhurst                  ━━◆━━━━━━━━━━━━━━━━━━━        ·            │
▸☆ Nora Kestwell                    ━━◆━━━━━━━━━━━━━━━━━━━        ·            │
 ☆ Sidney Carrfield                  ·━━━━━━━━━━━━━━━━━━━━━━      ·            │
 ☆ Clara Carrfield                   ·━━━━━━━━━━━━━━━━━━━━━       ·            │
 ☆ Olive Kestden                     · ━━━━━━━━━━━━━━━━━━━━━━━━   ·            │
 ☆ Alfred Wickden                    ·     ╌╌╌╌╌╌━━━━━━━━━━━━━━━━━━            │
 ☆ Doris Carrfield                   ·      ━━━━━━━━━             ·            │
 ☆ Percy Carrfield                   ·       ━━━━━━━━━━━━━━━━━━━━━━━━          │
── Harold Penhurst of Waterside, 1883–1972 ─────────────────────────────────────
  1 1883–1905 1 Eel Row, born here    ● 3 1889–1896 Quay School, pupil
 ☆2 1906–1972 7 Ferry Lane, own home    4 1929–1954 The Boatyard, shipwright


 ▸ Matthew could tell him in 1890 at Quay School. Enter marks him.
 +- zoom  Tab narrow  Enter mark  u undo  x drop  h hint  m menu  ? help
```

Each bar is a life. A ▸ means that you could mark this person next, and the ◆ is the year in which they'd hear the story. A ☆ means that they could tell the target, if they knew in time. Harold has both. On his memorial, below the scroll, ● is the place that he shared with Matthew, and ☆ is the one that he shared with Elsie.

4. Press Enter to mark Harold. Press t to go to the target, Elsie Carrfield, and press Enter to mark her.
5. The ending says "Your chain has 3 people. No chain is shorter, and some truth has survived." Read the journey with ↓, or press End to reach its last words: "The story had stayed within living memory for 131 years."
6. Press Enter to go back to the menu, where the Flood now says "★ done in 3". Press q and then y to quit.

### The keys

| Key | What it does |
|-|-|
| ↑ ↓, k j, PgUp, PgDn, Home, End | move along the scroll |
| ← → | move ten years |
| + or =, - | zoom in to the memorials, or out to the centuries |
| Enter | mark this person |
| u, Backspace | take the last person back |
| x | drop this person from your chain |
| Tab, Esc | show only possible listeners, then those who could tell the target, or everyone again |
| 1 to 8 | show everyone who was at that place on the memorial |
| c | go to the end of your chain, then step back through it and round |
| t | go to the target |
| h, m, ?, q | ask for a hint, go to the menu, read the help, or quit |
| s | on an ending, switch between your journey and the shortest |
| b | on the menu, show that story's best chain and its journey |

### Dropping someone

If you see that you didn't need someone in an unfinished chain, reach them with c and press x. The others stay in their order, and each hears the story at their first chance again, so their years may change. The scroll then shows everyone, with that person still selected. If the others couldn't pass the story on without them, x changes nothing, and says where the chain would break. On the last person in your chain, x does just what u does.

### Hints and bests

A hint selects a good person to mark next, or says that you're at a dead end. It only considers adding to your chain, so dropping someone or taking them back may do better. You can ask for as many as you like, but a chain counts as hinted from when you press h until you take back its witness. Dropping the witness from a longer chain leaves it hinted.

Each story keeps its best, which is your finished chain with the fewest people. A tie only replaces it if the old one had hints and the new one has none. The menu says "★ done in 3" for a shortest chain without hints, "3 with hints" for one with them, and otherwise "done in 4, not 3".

## Saving and quitting

Every change to a chain or a best is saved at once, and the game opens on the story that last changed. Each cemetery has its own save, such as cemetery-1.json, in ~/.within-living-memory or the folder that `--saves` names. To start a cemetery afresh, quit and delete that file. If saving fails during play, the last row begins "Not saved.", and each later change tries again.

q saves whatever the save lacks, and quits. If it can't, it asks first, with "Not saved." in front. A game that began with no save, and in which nothing has changed, quits at once and writes none. With `--no-save`, q asks whenever there's anyone marked or any best. When q asks, y or Y quits, and any other key only takes the question away. Ctrl-C always ends the game at once, with status 130.

The game refuses to start if it can't make the folder, if another running game is using the save, or if the save is a link, is damaged, is another cemetery's, or can't be read or locked. It says why, leaves the save as it was, and ends with status 1. The folder itself may be a link.

A game only writes over the save that it last read or wrote. If something else has put different contents there, such as a backup, the game leaves them alone and says "Not saved.", and play goes on. Quit to keep what's there, or delete the file to keep your own game, since a missing save is written again.

Saving has three known limits:
- The game looks at the save just before it writes, so an outside write at that same instant can still be lost.
- If a write fails and the save can't then be read, the game counts both the old contents and the new as its own, until it can tell which it left.
- If the folder's path comes back out of a missing folder and goes on for more than one name, as in `--saves no/../f/g`, the runtime prints "Limits: denied a read…" before the game's own refusal.

## What's proved

`stet prove` shows that these hold in every cemetery. The rule that they're judged by is written out in src/telling.stet and src/chains.stet.

- **Every chain and best keeps the rules,** even one that's read from a save. Anyone that the story could pass to next is listed as a possible listener, can be marked, and hears it at their first chance.
- **Every challenge can be solved,** and no chain has fewer people than the one that's called shortest. A cemetery has all eight stories, the first takes three people, and each target was the last person at their story's workplace.
- **Marking, taking back and dropping** add or remove just the one person, and leave the other stories alone. Someone before the end of an unfinished chain is dropped exactly when the others could do without them.
- **Hints are true.** One says "dead end" exactly when nothing that you could mark would reach the target. Otherwise you can finish through the person that it selects, in the number that it gives, and no way on is shorter.
- **The clues are true.** A ☆ goes to exactly those who could tell the target if they knew in time, and a stay is marked exactly when the teller or the target shared it. The reason why a teller can't tell someone is true too.
- **A best reaches its target, and never gets worse.** A mark replaces it exactly when it finishes a chain that beats it.
- **A save brings back the same chains, hints and bests** when it's read. A change only counts as saved once it has been written, and a write only replaces a save that the game read at the start or has tried to write.
- **q doesn't lose your progress without asking.** With saving on, it only quits at once if it has just written the game, or found all of your progress in the save, or you have none. With `--no-save`, it asks if there's anyone marked or any best. Then only y, Y or Ctrl-C ends the game.
- **The lives fit the screen's limits.** Nobody reaches a hundred, or has more than four homes and four other stays.

The proofs are about what the game works out, and stop before it's put into words or drawn. They don't say that each key leads to the right action, that the game never panics, or that start-up ends. They trust the standard library to call off a write if the save has changed since the game looked.

That nobody has a stay before their birth or after their death is checked as the game runs, whenever a life changes.

## What's only tested

`stet test --scripts` tries these on examples.

- **The cemeteries.** About ten are started, and 200 drawn towns are checked for plausible lives. Two numbers are checked to keep giving the same lives.
- **The screens.** The tests read back the words, the bars and their marks, and every memorial in cemetery 1. They try every size of window up to 125 by 36.
- **The keys.** Every story is played to its end in four cemeteries, and every ASCII key is tried against quitting on each kind of screen. The walk through the Great Flood above is a test too.
- **The reasons in words.** What the game says when it refuses a mark or a drop is compared with a slow model, src/model.tests, in many small cemeteries.
- **Saving on a disk.** A simulated machine has kills, power cuts, disk errors, second games and outside changes. So it's only tested that the next start finds the save, that "Not saved." is shown when it should be, that a failed write never blocks a later one, and that q never asks needlessly. The built game is also killed and restarted, and given links and odd folders.
