# Reviews

## 2027-01-08, at 95df2ad

**No bug was found.**

### What was tried
The built game was played on a terminal, and compared with a separate model of the rules.
- About 4,000 random moves in 12 cemeteries, with a kill and a restart after every 70. They included 1,186 hints, 301 drops, 605 refused drops and 188 endings. The screen and the save always agreed with the model.
- 1,502 cemeteries were invented, the slowest in about a second. Every shortest chain keeps the rules, and in 40 of them the model looked for shorter ones and found none.
- A chain of 278 people, with its ending, hints, c and x. No key took over 50 ms.
- Saves that were empty, cut short, doubled, misspelt, huge, a pipe, a folder or a link, and odd names for `--saves` and HOME. Each was read correctly, or refused with a reason.
- A write that fails, a folder taken away and put back, 40 kills while saving, other signals, Ctrl-Z, a paste, q or Ctrl-C typed ahead, and windows from 1 by 1 to 500 by 150.

A read-only folder or disk wasn't tried, since the review ran as root.

### For the owner to decide
Each of these was seen, and each could be what you want. The worst is first.

1. **Removing the lock file can lose a best without warning.** NOTES.md names this gap, but it's an exception to rules 10 and 12. Start game A, mark someone, and remove .cemetery-1.lock. Start game B, finish the Elephant at the Inn, and quit. Mark someone else in A. B's chain and best are gone from the save, and neither game said "Not saved."
2. **The game doesn't notice that its save was deleted or replaced.** Finish the Great Flood, delete cemetery-1.json, and press q. The game quits without asking, and the best is lost, though rule 7 suggests that q would ask. Likewise, a backup that's copied over the save during play is overwritten by the next change, bests and all.
3. **A save that's a link to a file in the same folder is read, but can never be written.** Every change says "Not saved.", with no reason, so that sitting's play can't be kept. A link out of the folder is refused at the start, which is kinder.
4. **A hint says "dead end" where a drop would save the chain.** NOTES.md names this gap. In cemetery 1's Great Flood, mark Matthew Dunwood, Nora Kestwell, Agnes Kestwell (born 1933) and Iris Carrfield (1933). h says "This is a dead end. Press u to take the last person back." But drop Agnes, and Iris can tell the target.
5. **A refusal to drop doesn't tell namesakes apart,** as a journey does. In cemetery 9's Great Flood, mark Abigail Bramwell (born 1840), Martha Blackfield (1865) and Abigail Caldmore (1850), and press c, x. It says "Can't drop Martha, since Abigail couldn't then tell Abigail." Another chain gave "Can't drop Harriet, since Harriet couldn't then tell Jacob.", about two Harriets.
6. **j and k only move on the scroll.** The help lists them beside ↑ and ↓, but they do nothing on the menu, the help or an ending.
