# Notes

## Open questions about the spec
- **Can a story be passed on in the year it was learned?** Here it can't. Memorials give only years, so only a later year is sure to be "after the teller learned it".
- **How old is "old enough to remember"?** Here it's seven, counted as the year less the year of birth. It holds for witnesses too.
- **What makes a chain shortest?** Here it's the fewest people, counting the witness and the last listener. Years don't count.

## Rules that must always hold
1. A story passes only between two people who were at the same place in the same year.
2. Nobody tells a story before learning it, and nobody learns one while too young to remember.
3. If two people could have passed the story on, the game lets me mark them.
4. Every challenge that I'm offered can be solved.
5. No chain is shorter than the one that the game calls shortest.
6. The memorials tell the truth: they show every stay that the rules go by, and nobody is anywhere before birth or after death.
