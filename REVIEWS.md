# Reviews

## 2027-01-09, at 1959b63

I drove the built page in Chromium, by mouse, keys and emulated touch, and printed it to A4 PDFs.

I opened 360 random, crowded walls (31,057 timbers), and read their site sheets back against sums of my own: spacing, backing, corners, overlaps, clear holes, both faces' joins, cutting lists, marks, the saw plan and the order. All of those were right. So were refused and half-typed entries, odd names and grades, files that were empty, cut short or doubled, a lintel table of 150 rows, replacing a job and getting it back, two tabs (one frozen, or brought back by Back), and a killed browser.

### Bugs, worst first

**1. Undo stops after 200 edits, so a removed wall can be lost for good.**
- Input: in the example, open Bathroom and press Remove wall. On North, click W1, and nudge it 200 times with the arrow keys (25 right and 25 left, four times). A held key does that in a few seconds. Then undo until Undo is disabled.
- Right: Bathroom is back. README.md says that "edits can be undone until the page is closed", and the page removes a wall without asking, saying "Undo brings it back."
- Seen: Undo is disabled after 200 steps, and the saved job has only North. There's no warning. One edit in a second tab, even renaming the job, also leaves the first tab unable to bring the wall back.

**2. A long wall's site sheet shows a wrong lintel size, and hides item numbers.**
- Input: in the example, make North 12000 long and W1 910 wide, and print the site sheets.
- Right: W1's lintel reads "140 × 45 MGP10", as it does in the cutting list.
- Seen: item number 10 covers the first digit, so on paper it reads "40 × 45 MGP10". At 15000, D1's lintel number, 13, is half covered too. On a 15000 wall with five windows and a door, one lintel's number and one sill trimmer's couldn't be read anywhere on the drawing, though the saw plan names pieces by those numbers.

**3. An empty wall refuses every window and door, if the lintels are deep.**
- Input: start a new job. Add one lintel row: span 2400, 240 × 45 LVL, 2 jambs. Make the wall 2400 high, and press Add window, or Add door.
- Right: it's added, since there's room. A 1210 × 1200 window with its head at 2070 is framed in that wall with no warning, if it's added while the wall is taller.
- Seen: "There's no room for that. Move something, or make the wall larger." Nothing is added, so there's no head height to lower. A wall 20000 long refuses a window too.

**4. Plates are joined in an opening, or lapped short, where they needn't be.** README.md says: "Where they can be, joins are kept clear of openings, and two top plates are lapped by 1200." Neither case gives a warning.
- Input: a wall 6200 × 2700 with the starting sizes, and a garage door at 500 that's 4800 wide and 2100 high, with a lintel row of span 4800, 300 × 63 LVL, 2 jambs.
- Right: the joins are clear of the door. The king stud at 5390 would take the bottom and top plates' joins, and leave pieces of 5412 and 788.
- Seen: the bottom and top plates are joined at 4800, and the upper top plate at 3600. All three are in the doorway or over it.
- Input: a bare wall 3100 long, with a stud spacing of 450 and a "Longest plate" of 3000.
- Right: a lap of 1200, as with joins on the studs at 1200 and 2400.
- Seen: joins at 1600 and 807, which is a lap of 793.

### For the owner to decide

I tried each of these. They may be as you want them, but could hurt a builder.

- **A bottom plate can be joined 23 from a doorway.** In a 9000 wall with an 890 door at 5500, the notes say to join it at 5477, and to cut it out from 5500. That leaves half of the jamb stud standing on a scrap 23 long. Keep joins further from doors?
- **A lintel with no size counts as timber.** Make W1 2200 wide. It's flagged, but the figure still says that 4 of 4 joins are on timber. Its jack studs and any packing are in no list, and "Not in this order" names only the lintel, so an order that's placed now is short by more than it says.
- **Of two lintel rows with the same span and depth, the first wins.** Add 1800, 190 × 63 LVL, 3 jambs below the example's 1800 row, and an 1800 window keeps the made-up 190 × 45 MGP10, with no warning. Flag rows that disagree?
- **Thick packing is ordered in a size that a yard may not sell.** Make the example's 1800 row 35 thick, and the order buys 190 × 55 MGP10.
- **A misspelt size in a hand-edited file gets the made-up one.** With `"spaceing": 450`, the wall opens at 600, and a confirmed job shows no notice.
- **A lining that starts again at an adjoining wall isn't backed.** On North, 1200 sheets from A2's edge at 3270 would join at 5670, between the studs at 5365 and 5955.
- **A saved job that can't be read is replaced at the next edit.** The page says that it couldn't be read, but offers no way to get its text back.
- **Some printed pieces can't be traced to their wall.** When a cutting list runs onto a second page, as North's can, that page has no wall's name. Two walls may also share a name, and the saw plan then has "North 3" at both 2565 and 2630.
- **Dragging a window straight down can move it sideways.** One that was typed at 785 went to 790.
