# Within Living Memory

Could the last lamplighter have heard about the great flood from someone who heard it from a witness?

This is a terminal game on a scroll of about 3,800 invented lifetimes. Begin with someone who saw an event, and mark a chain of listeners until the story reaches its target. The game then sets your chain beside the shortest one, and tells the story's journey. There are eight stories, and the last crosses four centuries.

```text
 The Great Flood must reach ★ Elsie Carrfield, the last lamplighter
 Matthew 1852 → ?                                          1 marked, shortest 3
 Matthew and possible listeners                                       25 of 105
                        1840    1860     1880     1900    1920     1940
▸  Sophia Halby           ·━━━━◆━━━━━━━━━━━━━━━━━━━━━━━━━━━━━━       ·         │
●  Matthew Dunwood        ·━━━━■■■■■■■■■■■■■■■■■■■■■■■■■■■■■·        ·         │
▸  Lydia Kestden          · ━━━━━━━━━━━━━━◆━━━━━━━━━━━━━━━━ ·        ·         │
── Matthew Dunwood of Waterside, 1843–1918 ─────────────────────────────────────
  1 1843–1879 4 Quay Street, born here  3 1849–1856 Quay School, pupil
  2 1880–1918 9 Ferry Lane, own home    4 1867–1870 The Orchards, gardener
                                        5 1886–1913 Quay School, teacher
```

A teller and a listener have to share a home, a school or a trade in the same year. That has to be after the year the teller learned the story, and the listener has to be at least seven.

## Running it

    stet build
    tmp/main                  # cemetery number 1
    tmp/main 42               # the same stories, among different lives
    tmp/main --saves FOLDER   # keep the saves there
    tmp/main --no-save        # read and write nothing

It needs a window of at least 80 columns by 20 rows. A smaller one only asks to be enlarged, and takes no keys but those for quitting, while the game waits where it was. From 120 columns, memorials also have families and epitaphs.

| Key | What it does |
|-|-|
| ↑ ↓, PgUp, PgDn, Home, End | move along the scroll |
| ← → | move ten years |
| + - | zoom in to the memorials, or out to the centuries |
| Enter, u | mark this person, or take the last one back |
| x | drop this person from your chain |
| Tab, Esc | show only possible listeners or those who met the target, or everyone again |
| 1 to 8 | show everyone who was at that place on the memorial |
| c | go to the end of your chain, or from someone in it to the one before, and round from the first to the last |
| t | go to the target |
| h, m, ?, q | hint, menu of stories, help, quit |
| b | on the menu, show that story's best chain and its journey |

### Dropping someone

If you see that you didn't need someone, reach them with c and press x. The others stay in their order, and each hears the story at their first chance again, so their years may change. The scroll then shows everyone, with that person still selected. On the last person in your chain, x does just what u does.

If the others couldn't pass the story on without that person, x changes nothing, and says where the chain would break. It names someone in full if anyone else in your chain has their given name.

### Bests and hints

Each story keeps its best: your finished chain with the fewest people. A tie only replaces it if the old one had hints and the new one has none. A chain is hinted from when you press h until you take back its witness. Dropping the witness from a longer chain leaves it hinted. The menu says "★ done in 3" for a shortest chain without hints, "3 with hints" for one with them, and otherwise "done in 4, not 3".

### Saving and quitting

Every change to a chain or a best is saved at once, and the game opens on the story that last changed. Each cemetery has its own save, such as cemetery-1.json, in ~/.within-living-memory or the folder that `--saves` names. To start a cemetery afresh, quit and delete that file.

The game refuses to start, says why and ends with status 1 if it can't make the folder, if the save is a link, damaged, another cemetery's, or can't be read or locked, or if another running game is using it. The save is left as it was. The folder itself may be a link. If saving fails during play, the last row begins "Not saved.", and each later change tries again.

A game only writes over the save that it last read or wrote, judged by its contents. If something else has put different contents there, such as a backup or another game, it leaves them alone and says "Not saved.", and play goes on. It merges nothing: quit to keep what's there, or delete the file to keep your own game. A missing save is simply written again, and one of the game's own failed writes never blocks a later one.

That rule has two limits. The game looks just before it writes, so an outside write at that same instant can still be lost. And if a write fails and the save can't then be read, the game can't tell which of the two it left, so it may count both as its own until a later write succeeds.

If the folder's path comes back out of one that's missing and goes on for more than one name, as in `--saves no/../f/g`, the runtime prints "Limits: denied a read…" before the game's own refusal.

With saving on, q first looks at the save. If that doesn't hold your chains, hints and bests as they stand, q tries to save them, by the same rule. Once they're there, it quits at once. Otherwise it asks, with "Not saved." in front. A game that began with no save, and in which nothing has changed, quits at once and writes none. With `--no-save`, q asks whenever there's anyone marked or any best.

When q asks, y or Y quits, and any other key only takes the question away. Ctrl-C always ends the game at once, with status 130.

## What's proved

These hold for any cemetery. The rule that they're judged by is written out in src/telling.stet and src/chains.stet.

**Your chain**
- It always begins with a witness who was at least seven. Each later person shared a place with the one before, in a year after that one learned the story, and was at least seven then. Nobody is in it twice, and it stops at the target.
- If the story could pass to someone who isn't yet in your unfinished chain, they're listed as a possible listener, marking them succeeds, and they learn it in the earliest year possible. That list has nobody else but the teller.
- Marking adds just the selected person, and taking back removes just the last. Neither changes the challenge, or another story's chain.
- Dropping adds and reorders nobody, and removes nobody but the selected person. It changes no best and no other story, and does nothing to a finished chain.
- Someone before the end of an unfinished chain is dropped if the story could pass along all the others in their order. The dropped person stays selected, and the others hear it at their first chance. If it couldn't, the drop is refused and nothing changes.
- c selects the person before the selected one in your chain. From the first, or from someone who isn't in it, c selects the last. It changes nothing but the scroll.

**The challenges**
- A cemetery has all eight stories, and the first takes three people. Each is set among the same lives that are on the scroll.
- The target was still at their story's workplace after everyone else had left it for good.
- Every challenge has a chain that keeps the rules, from a witness to its target. Marking its people in order solves the challenge.
- No such chain has fewer people than the one that the challenge calls shortest, so yours never does.

**Hints and reasons**

A hint only considers adding to your chain as it stands. Dropping someone or taking them back may do better, even at a dead end.
- When a hint names someone, it selects them. You can mark them and finish in the number that it gives, and can't finish in fewer.
- A hint says "dead end" exactly when nothing that you could mark would reach the target. Otherwise it names someone.
- While you can still equal the shortest chain, a hint keeps you on one. It never changes a chain.
- The reason why a teller can't tell someone is true, and so is the year that it says they last met.
- The ☆ clue is given to exactly those who, aged eight or more, shared a place with the target when the target was at least seven. Whoever tells the target in a solution has it. The list of possible tellers has just those people and the target.
- A stay counts as shared with the teller (●) or the target (☆) exactly when that other person was at its place in one of its years.

**Bests**
- A best keeps the same rules as your chain, and reaches its story's target. Nothing that you do loses one, lengthens it, or swaps it for a hinted one of the same size.
- A mark replaces the best exactly when it finishes a chain that beats it. Taking people back never does.
- Asking for a hint makes an unfinished chain hinted. Marking leaves that as it is, and taking someone back clears it only if they're the witness. Dropping someone leaves it as it is, unless they were the only one.

**Saves**
- Whatever a save contains, every chain and best that's read from it keeps the rules above. Reading it writes nothing.
- What a game saves is accepted when it's read back, with the same people, years, hints and bests. That the next start finds that save, and invents the same lives for it, is only tested.
- A change only counts as saved once writing it has succeeded. That the screen waits for this, and says "Not saved." otherwise, is only tested.
- A write only replaces a save that the game counts as its own. At the start that's just the one that it read. Saving and q add nothing but what the game tries to write, and once a write succeeds, no older save counts. Which save counts after a failed write, and that the failure never blocks a later one, are only tested.

**Quitting and small windows**

These are about src/keys.stet, which decides whether a key quits, reaches the screen or is held back. That the game then does as it decided is only tested.
- With saving on, q only quits at once if it has just written the game to the save, or read the save and found every chain, hint and best there, or if you have none. If it asks, the game counts as not saved. That it only asks when it can't save is only tested.
- With `--no-save`, q asks first if there's anyone marked or any best.
- If q doesn't ask, it quits at once. If it does, the game quits only if the next key is y or Y.
- Asking and declining change nothing else in the game, but what it knows of the save, and those keys are held back from the screen. So are keys in a window that's too small.
- Ctrl-C is never held back.

**The lives**
- They're in order of birth, and nobody reaches a hundred. Nobody has more than four homes and four other stays, and a memorial's list has each stay once.
- A bar is given enough columns to cover each of its years.

### Where the proofs stop

They're about what the game works out, and stop before it's put into words or drawn. They don't cover what a screen does with a key, or which windows count as too small. Nor do they say that the game never panics, or that start-up ends: it draws towns until one has all eight stories.

They take it from the standard library that a write is called off if the save has changed since the game looked.

## What's checked as it runs

That nobody has a stay before their birth or after their death is checked whenever a life changes.

## What's only tested

- **Start-up,** in about ten cemeteries. In a few of them, that each target worked at a trade that closed and was born after the event, that the last story crosses four centuries, and that a number keeps giving the same lives.
- **That a town is plausible,** in 200 drawn towns: one home at a time, married parents, nobody at a place that's shut, and few namesakes.
- **That a memorial is drawn in full** at 80 and 120 columns, with 20 rows and with 24. That's tested for every life in cemetery 1, for the fullest in six others, and for eight stays and the longest name with every place and role.
- **Where the bars, ■, ◆, ● and ☆ are drawn,** on hand-made lives.
- **The words** of hints, refusals and the journey, and the reason why someone isn't a witness. The search, the hints and the refusals are also compared with a slow model, src/model.tests, in random cemeteries of six or seven lives. A journey's names, and the years that it ends with, are checked in such cemeteries too.
- **x and c:** that x on the last person is the same as u in every way, who a refusal to drop names, that it tells namesakes apart and fits its row, when c widens the scroll, and where it goes if nobody is marked. Drops are also compared with the slow model.
- **The keys,** including that every story can be played to its end in four cemeteries, that the scroll is narrowed again after each mark, and that PgUp and PgDn skip no bar or memorial.
- **Quitting,** with each ASCII key and the keys that move, on every kind of screen: that no single one but Ctrl-C ends a game with an unsaved chain or best, and that declining puts the screen back. So are the exit statuses.
- **Saving,** on a simulated machine: restarts after q, Ctrl-C, a kill and a power cut, the story that the game opens on, each refusal, two games at once, and a disk error or a power cut at each step of a save. So are drawn sittings in which something else deletes, restores or damages the save, before a change or before q. The built game is also killed and restarted, and given links and odd folders, to see that it refuses them in one line.
- **How bests are shown:** b, the labels of an ending, and that each row of cemetery 1's menu has all of its words and a gap before its result.
- **Resizing:** that every size up to 125 by 36 either shows a bar and eight stays in full or asks to be enlarged, and that every kind of screen comes back from a small window as it was.
