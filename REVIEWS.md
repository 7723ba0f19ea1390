# Reviews

## 2027-01-09, at 1959b63

I drove the built page in Chromium, by mouse, keys and emulated touch, and printed it to A4 PDFs.

I opened 360 random, crowded walls (31,057 timbers), and read their site sheets back against sums of my own: spacing, backing, corners, overlaps, clear holes, both faces' joins, cutting lists, marks, the saw plan and the order. All of those were right. So were refused and half-typed entries, odd names and grades, files that were empty, cut short or doubled, a lintel table of 150 rows, replacing a job and getting it back, two tabs (one frozen, or brought back by Back), and a killed browser.

### Bugs, worst first

**1. Undo stops after 200 edits, so a removed wall can be lost for good.**
- Input: in the example, open Bathroom and press Remove wall. On North, click W1, and nudge it 200 times with the arrow keys (25 right and 25 left, four times). A held key does that in a few seconds. Then undo until Undo is disabled.
- Right: Bathroom is back. README.md says that "edits can be undone until the page is closed", and the page removes a wall without asking, saying "Undo brings it back."
- Seen: Undo is disabled after 200 steps, and the saved job has only North. There's no warning. One edit in a second tab, even renaming the job, also leaves the first tab unable to bring the wall back.

**2. A long wall's site sheet shows a wrong lintel size, and hides item numbers.**
- Input: in the example, make North 12000 long and W1 910 wide, and print the site sheets.
- Right: W1's lintel reads "140 × 45 MGP10", as it does in the cutting list.
- Seen: item number 10 covers the first digit, so on paper it reads "40 × 45 MGP10". At 15000, D1's lintel number, 13, is half covered too. On a 15000 wall with five windows and a door, one lintel's number and one sill trimmer's couldn't be read anywhere on the drawing, though the saw plan names pieces by those numbers.

**3. An empty wall refuses every window and door, if the lintels are deep.**
- Input: start a new job. Add one lintel row: span 2400, 240 × 45 LVL, 2 jambs. Make the wall 2400 high, and press Add window, or Add door.
- Right: it's added, since there's room. A 1210 × 1200 window with its head at 2070 is framed in that wall with no warning, if it's added while the wall is taller.
- Seen: "There's no room for that. Move something, or make the wall larger." Nothing is added, so there's no head height to lower. A wall 20000 long refuses a window too.

**4. Plates are joined in an opening, or lapped short, where they needn't be.** README.md says: "Where they can be, joins are kept clear of openings, and two top plates are lapped by 1200." Neither case gives a warning.
- Input: a wall 6200 × 2700 with the starting sizes, and a garage door at 500 that's 4800 wide and 2100 high, with a lintel row of span 4800, 300 × 63 LVL, 2 jambs.
- Right: the joins are clear of the door. The king stud at 5390 would take the bottom and top plates' joins, and leave pieces of 5412 and 788.
- Seen: the bottom and top plates are joined at 4800, and the upper top plate at 3600. All three are in the doorway or over it.
- Input: a bare wall 3100 long, with a stud spacing of 450 and a "Longest plate" of 3000.
- Right: a lap of 1200, as with joins on the studs at 1200 and 2400.
- Seen: joins at 1600 and 807, which is a lap of 793.

### For the owner to decide

I tried each of these. They may be as you want them, but could hurt a builder.

- **A bottom plate can be joined 23 from a doorway.** In a 9000 wall with an 890 door at 5500, the notes say to join it at 5477, and to cut it out from 5500. That leaves half of the jamb stud standing on a scrap 23 long. Keep joins further from doors?
- **A lintel with no size counts as timber.** Make W1 2200 wide. It's flagged, but the figure still says that 4 of 4 joins are on timber. Its jack studs and any packing are in no list, and "Not in this order" names only the lintel, so an order that's placed now is short by more than it says.
- **Of two lintel rows with the same span and depth, the first wins.** Add 1800, 190 × 63 LVL, 3 jambs below the example's 1800 row, and an 1800 window keeps the made-up 190 × 45 MGP10, with no warning. Flag rows that disagree?
- **Thick packing is ordered in a size that a yard may not sell.** Make the example's 1800 row 35 thick, and the order buys 190 × 55 MGP10.
- **A misspelt size in a hand-edited file gets the made-up one.** With `"spaceing": 450`, the wall opens at 600, and a confirmed job shows no notice.
- **A lining that starts again at an adjoining wall isn't backed.** On North, 1200 sheets from A2's edge at 3270 would join at 5670, between the studs at 5365 and 5955.
- **A saved job that can't be read is replaced at the next edit.** The page says that it couldn't be read, but offers no way to get its text back.
- **Some printed pieces can't be traced to their wall.** When a cutting list runs onto a second page, as North's can, that page has no wall's name. Two walls may also share a name, and the saw plan then has "North 3" at both 2565 and 2630.
- **Dragging a window straight down can move it sideways.** One that was typed at 785 went to 790.

## 2027-01-09, a second review, at 5375641

The code is as it was above, so that review's findings stand, and I don't repeat them. I drove the built page in Chromium, and looked at other print settings, unsteady and two-fingered touch, the keys inside fields, failing storage and large jobs. Touch was only emulated, and printing was to PDF.

I read 320 more random walls (29,656 timbers) back for what the first review didn't list: each lintel's size, jambs and kings, sill trimmers, what holds each nogging and upright, the blocks behind adjoining walls, and what's behind each plate join. Those were right. So were printing in dark mode or with a toast showing, Ctrl+P with a half-typed size, a sorted cutting list, dragging while zoomed or off the drawing, a file with a byte order mark, and full or blocked storage, which the page reports. With 40 walls, the site sheets open in 2 seconds, and with 100 walls of 20000, in 11.

### Bugs, worst first

**1. Printed plate marks lose the studs at the right of each strip, with larger text or wider margins.**
- Input: set the browser's font size to Large (20 px). Print the example's site sheets on A4.
- Right: North's strips have every mark that the tab has, including the studs at 2767 and 5955. README.md says that each upright that's nailed to a plate has a mark on it.
- Seen: both strips are cut off after about 2500, and neither stud has a mark. A builder who follows the sheet goes from 2380 to 3155, which is 775 where 600 is allowed. There's no warning, only a scroll bar printed under the strips. At the usual font size, a print scale of 125% loses the same two marks, and side margins of 20 mm lose 5955.

**2. On a phone, tapping a window to select it can move it.**
- Input: open the example on a touch screen 390 wide. Tap W1, with a finger that slips 2 pixels right and 2 down before it lifts.
- Right: W1 is selected, and stays at 780, as it does for a click. The browser itself takes this as a tap, and still does with a slip of 10 pixels.
- Seen: W1 goes to 820, the cutting list changes, and that's saved. It's only 2 pixels on the screen, and the field that shows it is out of sight, so it's easily missed. A slip of 10 pixels sends it to 960.

**3. Pinching to zoom moves a window or a door, and doesn't zoom.**
- Input: on the same screen, put two fingers on W1, and spread each by 30 pixels.
- Right: the drawing zooms, as it does for the same pinch on the studs, and the wall is unchanged.
- Seen: there's no zoom. W1 goes from 780 to 1320, and that's saved. With the first finger on the studs and the second on D1, D1 goes from 3840 to 4380. With those two the other way round, nothing happens at all.

### For the owner to decide

- **A double click on a lintel row's bin removes two rows.** On the example's first row, it takes the 900 and 1500 rows, and D1's lintel becomes 190 × 45. Nothing says that a row has gone, as it does for a wall.
- **Ctrl+Z in a field changes the number, but not yet the wall.** Enter a stud spacing of 450, and press Ctrl+Z. The field says 600, while the wall stays at 450 until the field is left. Pressing Undo then puts 450 back.
- **A long wall's sheet leaves out its smaller openings' heights.** With North 12000 long and W1 910 wide, neither W1 nor D1 has its height or its head on the drawing, so they have to be worked out from the studs' lengths.
- **A grade in other capitals is another timber.** Make North's grade "mgp10", and the order lists 90 × 45 and 190 × 45 twice each, and takes 22 sticks in place of 21. A lintel row is also accepted with no grade.
- **The advice for a plate that's too long can't always be followed.** Give 90 × 45 MGP10 the lengths 2400 and 2700, and the order says to lower "Longest plate", which refuses anything under 3000.
