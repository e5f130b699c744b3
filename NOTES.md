# Notes

## Open questions
- What should happen if the path goes on for more than one name after `..`, as in `--saves no/../f/g`? If no doesn't exist, the runtime still prints "Limits: denied a read…" before the refusal, and likewise for such a path in HOME or behind a link. Within its limits, the game can't tell that from `a/../f/g`, where a exists and f doesn't yet, without setting off the complaint. To be rid of it, either package.stet has to let the game read any file, or the game has to refuse to make both f and g. For now it does neither.

## Rules that must always hold
1. A story passes only between two people who were at the same place in the same year.
2. Nobody tells a story before learning it, and nobody learns one while too young to remember.
3. If two people could have passed the story on, the game lets me mark them.
4. Every challenge that I'm offered can be solved.
5. No chain is shorter than the one that the game calls shortest.
6. The memorials tell the truth: they show every stay that the rules go by, and nobody is anywhere before birth or after death.
7. No single key but Ctrl-C ends a game with an unsaved chain or best. Neither declining to quit nor resizing the window changes a chain or my place in the game.
8. A hint says "dead end" exactly when nothing that I could mark would reach the target. Otherwise I can finish in the number that it gives, and in no fewer without stepping back.
9. At any size at which the game is shown, the selected person's memorial has every stay in full.
10. With saving on, a change that the game has shown without "Not saved." is there at the next start, however the game ended. Being killed while saving leaves the old save or the new one, whole.
11. Whatever a save contains, every chain that the game shows keeps the rules of telling. A save that's refused is left as it was.
12. A best always reaches its target, and nothing that I press makes it worse.
13. x never adds or reorders anyone, and removes nobody but the selected person.
14. c changes no chain, and neither c nor x changes a best or another story.
15. The game refuses to start if it can't lock the save, as on a read-only disk, or in a read-only folder where that cemetery has never been played. `--no-save` still plays there.
16. A game never writes over a save that something else has changed, and merges nothing. A missing save is written again, and a game's own failed write never blocks a later one.
17. With saving on, q only quits without asking if the save then holds all my progress, or I have none.
18. If the others couldn't pass the story on without the selected person, x refuses, changes nothing, and names where the chain would break.

## Other rules
- A story is passed on only in a later year than it was learned, to someone who is at least seven. An age is the year less the year of birth, and a witness has to be seven too.
- Shortest means fewest people, counting the witness and the last listener. Years don't count.
- The four centuries run to the last death in the chain, so the target may hear the story well before they're over.
- Only a shared surname stops a marriage, so now and then someone marries their niece or nephew. It matters more that a cemetery's number keeps its lives.
- A stay includes its first and last years. A witness is anyone old enough who had a stay at the event's place that year, and any of them may begin a chain.
- Nobody can be in a chain twice. u takes people back from its end, and x drops one from anywhere in an unfinished chain.
- After a drop the others may hear the story sooner or later than they did, and the scroll shows everyone, with the dropped person still selected. x on the last person is u in every way, so on the only person it clears the hint.
- Where x does nothing, it still takes a hint or a refusal off the screen, as any key does.
- c steps back through the chain from someone who's in it, and round from the first to the last. From anyone else it goes to the last, or to the eldest witness if nobody is marked. It widens the scroll only if that person is hidden.
- A chain is finished as soon as the target is marked.
- A target is the one person who stayed at a closing trade after everyone else had left.
- In every cemetery, the shortest chain for the Great Flood has three people, as in the spec's question.
- A cemetery's number is from 0 to 4,294,967,295, and always gives the same lives.
- People keep their surnames when they marry. Those who were born elsewhere have no stays until they arrive at 19.
- A story arrives with some truth in it by any shortest chain, and as a legend by a longer one.
- A story stays within living memory until the last person in its chain dies, who may not be the target.
- A journey names someone in full throughout if anyone else in it has their given name. So does a refusal to drop, which says "her" or "him" for the selected person if their name wouldn't fit in 80 columns.
- Alt and a key counts as Esc and then that key.
- Hints are free. One selects the next person on a best way on that has nobody twice, and never marks anyone. Any of several equally good people will do. At a dead end, it selects the end of the chain. A hint only looks at who could be marked next, so a drop counts as stepping back.
- The ☆ beside a name doesn't depend on your chain, so that person may not be able to learn the story in time. The ● and ☆ beside a stay count any year together, at any age.
- A story changes when someone is marked, dropped or taken back, or when its chain becomes hinted. A refused mark or drop, a second hint and u on an empty chain change nothing, so an empty chain stays hinted after u.
- An ending draws one chain if mine has the same people as the shortest, in the same order.
- Every row of the menu has a gap before its result, and no word cut short, except that the trade may be cut for a best of over 99 people.
- If a save has a finished chain that beats its best, which only an edited one can, that chain becomes the best.
- q goes by the chains, hints and bests that the next start would find, whoever wrote them, and not by which story last changed. A hint that can't be saved makes it ask, even on an empty chain, except with `--no-save`.
- Marking someone and taking them back counts as a change, so q then writes a missing save, or asks if it can't.
- "Not saved." stays in front of the question about quitting, even in a window that's too small. It's never shown with `--no-save`.
- Where there's no room for the whole list of keys, the first of them are left out. At 80 columns the scroll loses "↑↓ move", and after "Not saved." it loses "+- zoom" too.
- If the disk is only full, or only the folder has become read-only, a cemetery that has been played there still starts.
- The folder of saves is only made at the start. If it's taken away during play, saving fails until it's back.
- Removing a running game's lock file, or replacing its folder with a copy, lets a second game start. The first can't save while the second runs, and rule 16 holds for both.
- A save is judged by its exact bytes, so one that has only been respaced counts as changed, and one that's put back as it was counts as the game's own. One that can't be read isn't written over.
- A lock file that's a link is refused, as a save is. If either becomes a link during play, it's left alone and saving fails.
- With no home folder and neither option, the game refuses to start.
- The question about quitting takes the place of the last row's list of keys. Declining puts the screen back as it was, with any hint or refusal. Even Ctrl-Z or a paste only takes the question away. A key that the terminal library can't read, such as the keypad's middle one, leaves it up.
- In a window that's too small, the question takes the place of the request to enlarge it, and even Ctrl-Z does nothing. Either message is cut short if there's no room for all of it.
- A window that's made taller may scroll the help or a journey back to fill itself. What was in view stays in view.
