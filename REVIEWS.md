# Reviews

## 2027-01-09, at e65e45b

I drove the page in Chromium by mouse, keys and touch. I tried adding the other person's streets twice and both ways, Undo and Redo, renaming while changing tabs, two browser tabs, Back, full and blocked storage, a copy that's cut short, and replacing the maps and getting them back. None of that lost anything unannounced. On a sheet of 2,860 pieces and ten main roads, a change took about a second. I also gave the rules some 15,000 random sketches, of merges, side streets, crossings and main roads in several strokes.

Every case below was seen on the page. Unless it says otherwise, the sheet is 1.2 km wide, the doorstep is at (600, 400), and strokes are straight and in the order given.

### Bugs, worst first

**1. Color goes straight over a closed main road, where two ends of it meet at a street.**
- Input: a Street from (600, 400) to (600, 720). A Main road from (100, 500) to (600, 500), and another from (600, 506) to (1100, 500), both allowed at 10. A Park at (600, 720), age 6.
- Right: 0 m at 6, and the Park is flagged, as it is when the second stroke starts at (600, 500). The two are drawn as one unbroken road. SPEC.md says that color never crosses before the age, and README.md that an end runs on to another main road "so that a small gap isn't a way across". README.md does allow going round an end that's on another street, but here there's no gap to be seen.
- Seen: 320 m at 6, color on both sides of the road, and no flag. With each end up to 6 off the crossroads, across and down, 166 of 300 random tries leaked. None did when the road was traced over a street that was already there.
- One stroke can do it too. Draw a Street from (600, 400) to (600, 750), and a ring of Main road that's never crossed, through (602, 604), (900, 600), (900, 200), (300, 200), (300, 600) and (593, 599). A Park at (600, 750), age 6, isn't flagged, and there are 350 m at 6.

**2. Of two equal worlds, one is called larger, and of two equal birthdays, the later is featured.** Both are on sheets 2 km wide, which is how new ones start.
- Input: Ana has a Street from (600, 400) to (1000, 400), and a Shop at its end, age 6. Ben presses "Add Ana's streets", and gets the same Shop. He then draws a Street from (800, 400) to (800, 200), which he never uses.
- Right: "At 6, their worlds were the same size", as it said before his side street. They walk the very same street, and README.md says that larger means more length of street.
- Seen: "At 6, Ana's world was a little larger than Ben's", above 667 m for each.
- Input: Streets from (600, 400) to (920, 400) and to (600, 720), with a Shop at the end of the first, age 6, and a Park at the end of the second, age 7. Then the same unused side street.
- Right: 6 is featured, as it was before the side street. Each birthday adds 533 m, and README.md gives a tie to the earlier.
- Seen: "Turning 7 added 533 m".

**3. A crossing can fail to open its own street, if the barrier is slanted and ends just past it.** This is rare: 2 of 500 random barriers that ended so.
- Input: a Street from (600, 400) to (1000, 400). A Barrier called Railway, never crossed, from (520, 237) to (820, 407). A Crossing called Footbridge at (808, 400), age 5. A Pool at (1000, 400), age 6.
- Right: 400 m at 6, and no flag, as when the railway goes on to (880, 441). The street meets it once, at the footbridge, and README.md says that routes may cross there from the crossing's age.
- Seen: the news at 5 is "Allowed across: Railway, at Footbridge", but there's 0 m at 6, and the Pool has "No permitted route at 6. Railway is never to be crossed."

### For the owner to decide

README.md allows each of these, but they could hurt a user.

- **A tracing that drifts off its street undoes a main road, with no warning.** Draw Streets from (120, 496) to (1080, 496) and from (600, 400) to (600, 720), with a Park at (600, 720), age 6. Trace the first as a Main road, allowed at 10, but end at (1080, 512), which is 5 pixels off on a phone. The route goes round that end, so the Park isn't flagged, and there are 805 m at 6. It happened for ends from 15 to 25 off, and not for 14 or 30.
- **So can adding the other person's streets, or mending a gap with Street.** Give Ben that main road, drawn true, with the side street and the Park. If Ana drew the road 40 longer, one press takes him from 0 m at 6 to 800 m, and clears the flag. Rubbing it out at (800, 496) and mending it with Street gives 496 m.
- **A street that both drew counts twice if they're 15 apart.** Ben's is from (600, 400) to (1000, 400), and Ana's is 15 lower. After the press, his bicycle has 830 m in place of 400. Two people who draw freehand will often be that far apart.
- **A place can be flagged though a permitted street is in its reach.** Draw a Street from (600, 400) to (1000, 400), and a River from (900, 300) to (900, 600) that's never crossed. A Shop at (760, 432), age 6, is 160 m away. Now draw a Street through (1000, 400), (1000, 460) and (700, 460). The Shop moves to that, which is 4 nearer, and is flagged because of the river, though it's on the doorstep's side.
- **The doorstep can lose its streets.** Ben's street is from (400, 390) to (800, 390), and Ana's from (100, 440) to (1100, 440). After the press his doorstep takes hers, and his Shop at (800, 370) has "No street joins it to the doorstep". On her own map, a stub from (600, 400) to (600, 360) does the same to a Shop at (900, 460).
