# Reviews

## 2027-01-09, at e65e45b

I drove the page in Chromium by mouse, keys and touch. I tried adding the other person's streets twice and both ways, Undo and Redo, renaming while changing tabs, two browser tabs, Back, full and blocked storage, a copy that's cut short, and replacing the maps and getting them back. None of that lost anything unannounced. On a sheet of 2,860 pieces and ten main roads, a change took about a second. I also gave the rules some 15,000 random sketches, of merges, side streets, crossings and main roads in several strokes.

Every case below was seen on the page. Unless it says otherwise, the sheet is 1.2 km wide, the doorstep is at (600, 400), and strokes are straight and in the order given.

### Bugs, worst first

**1. Color goes straight over a closed main road, where two ends of it meet at a street.**
- Input: a Street from (600, 400) to (600, 720). A Main road from (100, 500) to (600, 500), and another from (600, 506) to (1100, 500), both allowed at 10. A Park at (600, 720), age 6.
- Right: 0 m at 6, and the Park is flagged, as it is when the second stroke starts at (600, 500). The two are drawn as one unbroken road. SPEC.md says that color never crosses before the age, and README.md that an end runs on to another main road "so that a small gap isn't a way across". README.md does allow going round an end that's on another street, but here there's no gap to be seen.
- Seen: 320 m at 6, color on both sides of the road, and no flag. With each end up to 6 off the crossroads, across and down, 166 of 300 random tries leaked. None did when the road was traced over a street that was already there.
- One stroke can do it too. Draw a Street from (600, 400) to (600, 750), and a ring of Main road that's never crossed, through (602, 604), (900, 600), (900, 200), (300, 200), (300, 600) and (593, 599). A Park at (600, 750), age 6, isn't flagged, and there are 350 m at 6.

**2. Of two equal worlds, one is called larger, and of two equal birthdays, the later is featured.** Both are on sheets 2 km wide, which is how new ones start.
- Input: Ana has a Street from (600, 400) to (1000, 400), and a Shop at its end, age 6. Ben presses "Add Ana's streets", and gets the same Shop. He then draws a Street from (800, 400) to (800, 200), which he never uses.
- Right: "At 6, their worlds were the same size", as it said before his side street. They walk the very same street, and README.md says that larger means more length of street.
- Seen: "At 6, Ana's world was a little larger than Ben's", above 667 m for each.
- Input: Streets from (600, 400) to (920, 400) and to (600, 720), with a Shop at the end of the first, age 6, and a Park at the end of the second, age 7. Then the same unused side street.
- Right: 6 is featured, as it was before the side street. Each birthday adds 533 m, and README.md gives a tie to the earlier.
- Seen: "Turning 7 added 533 m".

**3. A crossing can fail to open its own street, if the barrier is slanted and ends just past it.** This is rare: 2 of 500 random barriers that ended so.
- Input: a Street from (600, 400) to (1000, 400). A Barrier called Railway, never crossed, from (520, 237) to (820, 407). A Crossing called Footbridge at (808, 400), age 5. A Pool at (1000, 400), age 6.
- Right: 400 m at 6, and no flag, as when the railway goes on to (880, 441). The street meets it once, at the footbridge, and README.md says that routes may cross there from the crossing's age.
- Seen: the news at 5 is "Allowed across: Railway, at Footbridge", but there's 0 m at 6, and the Pool has "No permitted route at 6. Railway is never to be crossed."

### For the owner to decide

README.md allows each of these, but they could hurt a user.

- **A tracing that drifts off its street undoes a main road, with no warning.** Draw Streets from (120, 496) to (1080, 496) and from (600, 400) to (600, 720), with a Park at (600, 720), age 6. Trace the first as a Main road, allowed at 10, but end at (1080, 512), which is 5 pixels off on a phone. The route goes round that end, so the Park isn't flagged, and there are 805 m at 6. It happened for ends from 15 to 25 off, and not for 14 or 30.
- **So can adding the other person's streets, or mending a gap with Street.** Give Ben that main road, drawn true, with the side street and the Park. If Ana drew the road 40 longer, one press takes him from 0 m at 6 to 800 m, and clears the flag. Rubbing it out at (800, 496) and mending it with Street gives 496 m.
- **A street that both drew counts twice if they're 15 apart.** Ben's is from (600, 400) to (1000, 400), and Ana's is 15 lower. After the press, his bicycle has 830 m in place of 400. Two people who draw freehand will often be that far apart.
- **A place can be flagged though a permitted street is in its reach.** Draw a Street from (600, 400) to (1000, 400), and a River from (900, 300) to (900, 600) that's never crossed. A Shop at (760, 432), age 6, is 160 m away. Now draw a Street through (1000, 400), (1000, 460) and (700, 460). The Shop moves to that, which is 4 nearer, and is flagged because of the river, though it's on the doorstep's side.
- **The doorstep can lose its streets.** Ben's street is from (400, 390) to (800, 390), and Ana's from (100, 440) to (1100, 440). After the press his doorstep takes hers, and his Shop at (800, 370) has "No street joins it to the doorstep". On her own map, a stub from (600, 400) to (600, 360) does the same to a Shop at (900, 460).

## 2027-01-09, a second review, at 8b5ba37

The code is as it was, so all of the above stands, and I looked elsewhere. In Chromium I tried Together with sheets from 200 m to 20 km, miles, changing "Age now", odd names, Ctrl+Z and Escape in a form, the keyboard's pen, zooming, strokes that leave the sheet, and a phone held both ways. After a scribble of some 48,000 units, a change took about a second at most.

I also gave the rules some 29,000 random sketches, most with wobbly strokes: doors and side streets by a main road, crossings with streets drawn afterward, barriers at shallow angles, scribbles, and rubbing out among other changes. Nothing panicked. The only failures were 28 leaks across a main road that had been traced or mended, which look like those above. For one, bug 1 also comes of mending a rubbed-out gap with Main road, if the stroke starts on a cross street, 5 off the junction.

Every case below was seen on the page. The sheet, doorstep and strokes are as above.

### Bugs, worst first

**1. Of two people with the same streets and places, one is given a world 1.6 times the size of the other's.** It takes two routes of equal length, as round any block that's drawn with the keyboard. Unlike bug 2 above, it's a matter of hundreds of meters, and it happens where no length is rounded.
- Input: Ana draws a block in four Streets: (600, 400) to (1000, 400), (1000, 400) to (1000, 720), (600, 400) to (600, 720), and (600, 720) to (1000, 720). She has a School at (1000, 720) and a Shop at (1000, 400), both at 6. Ben presses "Add Ana's streets", and gets the same two places. He then draws a dead-end Street from (800, 400) to (800, 200), which he never uses.
- Right: "At 6, their worlds were the same size", as it said before his side street. README.md doesn't say which of two equal routes is colored, but a street that leads nowhere can't add 400 m to a world, and SPEC.md's question is whose was larger.
- Seen: "At 6, Ben's world was 1.6 times the size of Ana's", with 1.1 km to her 720 m. His School and Shop are still listed at 720 m and 400 m.
- The order of the strokes does it too. Have Ben draw the block himself, with her last two strokes first, and no side street. The two maps have the very same pieces, and the verdict is again 1.6 times.

**2. On a phone that's held sideways, the page can stop scrolling.** This was Chromium's touch emulation, and not a real phone.
- Input: a touch screen of 844 by 390, with the example and the Move tool. Scroll down 260 pixels, which I did by script, and swipe up or down.
- Right: there's a way back to the tools, and on to Play and the figures.
- Seen: the sheet is 548 high and fills the screen, so no control shows, from 199 to 357 pixels down. No swipe on it scrolls the page. One in the margin did at 1 pixel from the screen's edge, but not at 3 or 5. Turning the phone upright gets you out.

**3. Color goes under a closed river that's drawn unbroken.** This is rare, since its ends have to be 10 to 12 from the street.
- Input: a Street from (600, 400) to (1000, 400), and a Pool at its end, age 6. A Barrier of the kind River from (808, 100) to (808, 390), and another from (808, 410) to (808, 700), both never crossed.
- Right: 0 m at 6, and the Pool is flagged, as it is when the ends are 9 from the street. README.md says that a barrier closes a street where a round end covers its middle. It gives that as within 9, but a river's ends are drawn larger, and here they overlap.
- Seen: one river with the street hidden under it, color on both banks, 400 m at 6, and no flag.

### For the owner to decide

README.md allows each of these, or doesn't speak of it, but they could hurt a user.

- **Drawing a main road on farther can shut its crossing.** Draw a Street from (600, 400) to (600, 720), with a Park at its end, age 6. Draw Mill Road from (120, 496) to (900, 496), allowed at 10, with The lights at (600, 496), age 6. There are 320 m at 6. Now lengthen it by a Main road from (500, 496) to (1080, 496), with the same name and age. There's 0 m, and the Park has "Mill Road can't be crossed until 10". Yet the lights are drawn open, and the news is "Allowed across: Mill Road, at The lights".
- **A main road that's drawn just across a street doesn't close it.** With that street and Park, draw only a Main road from (120, 496) to (610, 496), allowed at 10. There are 320 m at 6, and no flag. One tap of the eraser at (630, 500) does the same to a road from (100, 500) to (1100, 500).
- **A stroke that runs off the sheet lays street along its edge.** Draw Streets through (600, 400), (600, 100) and (440, -60), and through (300, 400), (300, 120) and (480, -60). They leave the sheet 80 apart, but are joined along its top, so a Park at (300, 400) is 968 m away. It's flagged if both strokes stop at the edge. When zoomed in, an eraser that slips out of the frame likewise goes on, and rubs out streets that are out of sight.
- **"Farthest from home" leaves out the places, so it can favor the wrong person.** On sheets 2 km wide, Ana's Street runs to (800, 400), with Woods at (845, 400), which is 408 m from home. Ben's runs to a Shop at (820, 400). Both go at 6. It gives her 333 m, and him 367 m.
- **Miles can hide a real difference.** If Ana has 400 m and Ben 310 m, her world is "1.3 times the size" of his, above "0.2 mi" for each.
