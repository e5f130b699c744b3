# Notes

## Rules that must always hold
1. A story passes only between two people who were at the same place in the same year. Nobody tells it before learning it, and nobody learns it while too young to remember. That holds for every chain that the game shows, whatever a save contains.
2. If two people could have passed the story on, the game lets me mark them.
3. Every challenge that I'm offered can be solved, and no chain is shorter than the one that the game calls shortest.
4. The memorials tell the truth. At any size at which the game is shown, the selected person's has every stay that the rules go by, in full, and nobody is anywhere before birth or after death.
5. A hint says "dead end" exactly when nothing that I could mark would reach the target. Otherwise I can finish in the number that it gives, and in no fewer without stepping back.
6. A best always reaches its target, and nothing that I press makes it worse.
7. x removes nobody but the selected person, and adds and reorders nobody. If the others couldn't pass the story on without that person, it refuses, changes nothing, and names where the chain would break. c changes no chain, and neither key changes a best or another story.
8. No single key but Ctrl-C ends a game with an unsaved chain or best. With saving on, q only quits without asking if the save then holds all my progress, or I have none.
9. Neither declining to quit nor resizing the window changes a chain or my place in the game.
10. With saving on, a change that the game has shown without "Not saved." is there at the next start, however the game ended. Being killed while saving leaves the old save or the new one, whole.
11. A game never writes over a save that it refused, or that something else has changed, and it merges nothing. A missing save is written again, and a game's own failed write never blocks a later one.
12. The game refuses to start if it can't lock the save, as on a read-only disk, or in a read-only folder where that cemetery has never been played. `--no-save` still plays there.

## Other rules

### The cemetery
- A cemetery's number is from 0 to 4,294,967,295, and always gives the same lives.
- An age is the year less the year of birth, and a stay includes its first and last years.
- People keep their surnames when they marry, and only a shared surname stops a marriage. Those who were born elsewhere have no stays until they arrive at 19.
- A target worked at a trade that has closed, and was born after the event.
- The last story's four centuries run to the last death in its chain, and may be a year or two short.

### Chains and hints
- A witness is anyone of at least seven who had a stay at the event's place that year, and any of them may begin a chain.
- Shortest means fewest people, counting the witness and the target. Years don't count.
- From someone who isn't in the chain, c goes to its end, or to the eldest witness if nobody is marked. It widens the scroll only if the person that it goes to is hidden.
- A hint selects the next person on a best way on that has nobody twice, and any of several equally good people will do. At a dead end, it selects the end of the chain.
- The ☆ beside a name goes to those who, aged eight or more, shared a place with the target when the target was at least seven, whatever my chain is. The ● and ☆ beside a stay count any year together, at any age.

### Words and screens
- A story arrives with some truth in it by any shortest chain, and as a legend by a longer one. It stays within living memory until the last person in its chain dies, who may not be the target.
- A journey, or a refusal to drop, names someone in full if anyone else in the chain has their given name. The refusal says "her" or "him" for the selected person if their name wouldn't fit in 80 columns.
- An ending draws one chain if mine has the same people as the shortest, in the same order.
- Every row of the menu has a gap before its result, and no word cut short, except that the trade may be cut for a best of over 99 people.
- A hint or a refusal stays until the screen gets another key, even one that does nothing.
- PgUp and PgDn skip no bar or memorial.
- Alt and a key counts as Esc and then that key. j and k only move on the scroll.
- Where there's no room for the whole list of keys, the first of them are left out.
- A window that's made taller may scroll the help or a journey back to fill itself, and what was in view stays in view. After the help, a journey is back at its top.

### Saving
- A story changes when someone is marked, dropped or taken back, or when its chain becomes hinted. A refused mark or drop, a second hint and u on an empty chain change nothing, so an empty chain stays hinted after u.
- If a save has a finished chain that beats its best, which only an edited one can, that chain becomes the best.
- A save is judged by its exact bytes, so one that has only been respaced counts as changed, and one that's put back as it was counts as the game's own. One that can't be read isn't written over.
- With no home folder and neither option, the game refuses to start. If the disk is only full, or only the folder has become read-only, a cemetery that has been played there starts.
- The folder of saves is only made at the start. If it's taken away during play, saving fails until it's back.
- Removing a running game's lock file, or replacing its folder with a copy, lets a second game start. The first can't save while the second runs.
- A lock file that's a link is refused, as a save is. If either becomes a link during play, it's left alone and saving fails.

### Quitting
- q goes by the chains, hints and bests that the next start would find, whoever wrote them, and not by which story last changed. With saving on, even a hint on an empty chain makes it ask if that can't be saved, and so does marking someone and taking them back if there's no save.
- The question takes the place of the last row's list of keys, or of the request to enlarge the window. "Not saved." stays in front of it, and is never shown with `--no-save`.
- Declining puts the screen back as it was, with any hint or refusal. Even Ctrl-Z or a paste only takes the question away. A key that the terminal library can't read, such as the keypad's middle one, leaves it up.
- In a window that's too small, even Ctrl-Z does nothing, and a message is cut short if there's no room for all of it.
