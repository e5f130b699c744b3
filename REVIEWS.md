# Reviews

## 2027-01-08, at 95df2ad

**No bug was found.**

### What was tried
The built game was played on a terminal, and compared with a separate model of the rules.
- About 4,000 random moves in 12 cemeteries, with a kill and a restart after every 70. They included 1,186 hints, 301 drops, 605 refused drops and 188 endings. The screen and the save always agreed with the model.
- 1,502 cemeteries were invented, the slowest in about a second. Every shortest chain keeps the rules, and in 40 of them the model looked for shorter ones and found none.
- A chain of 278 people, with its ending, hints, c and x. No key took over 50 ms.
- Saves that were empty, cut short, doubled, misspelt, huge, a pipe, a folder or a link, and odd names for `--saves` and HOME. Each was read correctly, or refused with a reason.
- A write that fails, a folder taken away and put back, 40 kills while saving, other signals, Ctrl-Z, a paste, q or Ctrl-C typed ahead, and windows from 1 by 1 to 500 by 150.

A read-only folder or disk wasn't tried, since the review ran as root.

### For the owner to decide
Each of these was seen, and each could be what you want. The worst is first.

1. **Removing the lock file can lose a best without warning.** NOTES.md names this gap, but it's an exception to rules 10 and 12. Start game A, mark someone, and remove .cemetery-1.lock. Start game B, finish the Elephant at the Inn, and quit. Mark someone else in A. B's chain and best are gone from the save, and neither game said "Not saved."
2. **The game doesn't notice that its save was deleted or replaced.** Finish the Great Flood, delete cemetery-1.json, and press q. The game quits without asking, and the best is lost, though rule 7 suggests that q would ask. Likewise, a backup that's copied over the save during play is overwritten by the next change, bests and all.
3. **A save that's a link to a file in the same folder is read, but can never be written.** Every change says "Not saved.", with no reason, so that sitting's play can't be kept. A link out of the folder is refused at the start, which is kinder.
4. **A hint says "dead end" where a drop would save the chain.** NOTES.md names this gap. In cemetery 1's Great Flood, mark Matthew Dunwood, Nora Kestwell, Agnes Kestwell (born 1933) and Iris Carrfield (1933). h says "This is a dead end. Press u to take the last person back." But drop Agnes, and Iris can tell the target.
5. **A refusal to drop doesn't tell namesakes apart,** as a journey does. In cemetery 9's Great Flood, mark Abigail Bramwell (born 1840), Martha Blackfield (1865) and Abigail Caldmore (1850), and press c, x. It says "Can't drop Martha, since Abigail couldn't then tell Abigail." Another chain gave "Can't drop Harriet, since Harriet couldn't then tell Jacob.", about two Harriets.
6. **j and k only move on the scroll.** The help lists them beside ↑ and ↓, but they do nothing on the menu, the help or an ending.

## 2027-01-08, a second review, at 0586876

**One bug was found, and it's only cosmetic.**

### The bug
**The Buried Bell's row on the menu runs two words together whenever its best isn't a shortest chain.** In cemetery 1, open The Buried Bell, and press Enter to mark the selected witness. Press h and Enter seven times, and then m.
- The row should read "to the last projectionist", a gap, and "done in 8, not 7". Every other row has a gap there, and README.md gives the result as words of their own.
- It reads "to the last projectionistdone in 8, not 7", in a window of 200 columns as well as one of 80. With a best of ten people, the trade is cut short too: "to the last projectioni…done in 10, not 7".

### What was tried
This review looked where the first didn't: at moving about, what's drawn and said, file permissions and the terminal.
- About 11,000 random keys and resizes on the built game, in 16 cemeteries and all eight stories. The selection, the narrowed lists, each memorial's ● and ☆, and the middle zoom's bars and marks always agreed with a separate model.
- The journeys of 96 long chains, read from saves. The names, years, places, ages and relationships in their 2,300 tellings were right.
- The challenges of 3,000 cemeteries, for headings that don't fit and odd journeys, and every life in 60, for overlapping stays, impossible families and living namesakes.
- A read-only folder, home, save and lock file, and an unreadable save and folder, with file modes enforced. Each was played, said "Not saved." or was refused, as NOTES.md says. A read-only disk still hasn't been tried.
- A folder of saves that's renamed, linked or replaced during play, closing the terminal, odd arguments and values of TERM, about 30 unusual keys and terminal replies, and 19,000 keys in one sitting, over which memory didn't grow.

### For the owner to decide
Each of these was seen, and each could be what you want. The worst is first. The first review's six are still open.

1. **Restoring the folder of saves during play lets two games overwrite each other.** It's the first review's item 1, but nobody has to touch a hidden file. Mark someone in game A, replace the folder with a copy of itself, and mark someone else. A saves as usual, yet game B can now start. Finish the Elephant at the Inn in B, quit, and press u in A. B's best is gone, and neither game warned of it.
2. **After a failed save, nothing but another change tries again, not even q.** README.md and the help say that the next change does. Make the folder read-only, finish the Great Flood, and make the folder writable again. q still offers only to lose the chain, and y loses the best, though it could now be saved. To keep it, you have to undo the last mark, or change another story.
3. **The last story can fall just short of four centuries.** In 104 of cemeteries 0 to 2,999, its shortest journey lasts under 400 years. Cemetery 79's ends "The story had stayed within living memory for 398 years." None was shorter, and the tests allow 398.
4. **Opening the help loses your place in a journey.** On an ending, press End, ? and Esc. The journey is back at its top.
