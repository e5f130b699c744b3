# Within Living Memory

Could the last lamplighter have heard about the great flood from someone who heard it from a witness?

This is a terminal game on a scroll of about 3,800 invented lifetimes. Begin with someone who saw an event, and mark a chain of listeners until the story reaches its target. The game then sets your chain beside the shortest one, and tells the story's journey. There are eight stories, and the last crosses four centuries.

```text
 The Great Flood must reach ★ Elsie Carrfield, the last lamplighter
 Matthew 1852 → ?                                          1 marked, shortest 3
 Matthew and possible listeners                                       25 of 105
                        1840    1860     1880     1900    1920     1940
▸  Sophia Halby           ·━━━━◆━━━━━━━━━━━━━━━━━━━━━━━━━━━━━        ·         │
●  Matthew Dunwood        ·━━━━■■■■■■■■■■■■■■■■■■■■■■■■■■■■■·        ·         │
▸  Lydia Kestden          · ━━━━━━━━━━━━━━◆━━━━━━━━━━━━━━━━ ·        ·         │
── Matthew Dunwood of Waterside, 1843–1918 ─────────────────────────────────────
  1 1843–1879 4 Quay Street, born here  3 1849–1856 Quay School, pupil
  2 1880–1918 9 Ferry Lane, own home    4 1867–1870 The Orchards, gardener
                                        5 1886–1913 Quay School, teacher
```

A teller and a listener have to share a home, a school or a trade in the same year. That has to be after the year the teller learned the story, and the listener has to be at least seven.

## Running it

    stet build
    tmp/main        # cemetery number 1
    tmp/main 42     # the same stories, among different lives

It's laid out for 80 columns by 24 rows or more. From 120 columns, memorials also have families and epitaphs.

| Key | What it does |
|-|-|
| ↑ ↓, PgUp, PgDn, Home, End | move along the scroll |
| ← → | move ten years |
| + - | zoom in to the memorials, or out to the centuries |
| Enter, u | mark this person, or take the last one back |
| Tab, Esc | show only possible listeners or those who met the target, or everyone again |
| 1 to 8 | show everyone who was at that place on the memorial |
| c, t | go to the end of your chain, or to the target |
| h, m, ?, q | hint, menu of stories, help, quit |

## What's proved

These hold for any cemetery. The rule that they're judged by is written out in src/telling.stet and src/chains.stet.

- Your chain always begins with a witness who was at least seven. Each later person shared a place with the one before, in a year after that one learned the story, and was at least seven then.
- If the story could pass to someone who isn't yet in your unfinished chain, marking them succeeds, and they learn it in the earliest year possible.
- Every challenge has a chain that keeps the rules, from a witness to its target.
- No such chain has fewer people than the one that the challenge calls shortest, so yours never does.

## What's only tested, or checked as it runs

- That nobody has a stay before their birth or after their death is checked whenever a life changes.
- Inventing the town is only tested. So is that inventing it ends with all eight stories set, that a target really is the last of their trade, and that the first story takes three people.
- The keys and the screens are only tested, including that they show the proved chains and every stay on a memorial, and that each shortest chain can be played through.
- Hints, the reasons given for a refusal, the ☆ clue and the words of the journey are only tested.
