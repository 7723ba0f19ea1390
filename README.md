# Stud Wall Framer

This web page turns an engineer's timber sizes into wall frames, for an Australian owner-builder. You enter a wall's measurements and place its doors and windows, and the page lays out the timber around them. It then prints site sheets, which show what to buy, what to cut and where each piece goes.

It does no engineering, and checks nothing against AS 1684. The sizes that it starts with are made up, and it says so until you confirm your own.

## Running it

The page is written in Stet, and has no server of its own. With Node 22.15 or later, run one of these in the project's folder.

    stet run --watch    # serves it at http://127.0.0.1:8080
    stet release        # writes the site to site/dist

## The parts of a wall

All measurements are in millimetres. A size such as 90 × 45 MGP10 gives the timber's depth, its thickness and its grade.

- The **plates** run the length of the wall. There is one at the bottom, and one or two at the top.
- The **studs** stand between the plates, and the gap between two of them is a **bay**. A **nogging** is a short piece across a bay.
- The **sheets**, such as plasterboard, cover the wall's two faces. A sheet edge is **backed** if it has timber behind it.
- An **opening** is the hole for a door or a window, and its top edge is its **head**. A **fixture** is an opening, or the end of an adjoining wall.
- A **lintel** is the beam over an opening. It rests on **jamb studs**, and has a full-height **king stud** at each end. **Jack studs** stand on it, and reach the top plate.
- A **sill trimmer** lies under a window, on short **sill studs**.
- **Lintel packing** lies beside a lintel that is thinner than its wall. An upright **packer** fills a gap that is too narrow for a stud, and a **flat packer** fills one that is too low for a stud.
- A **stick** is one length of timber from the yard. To **rip** it is to saw it thinner.

## From measurements to site sheets

This example frames a kitchen wall with one window. A test follows the same steps, and gets the same figures.

1. Open **Job**, and choose **Start a new job**.
2. Open **Lintel table**, where your engineer's lintels go. Enter a span of 1500, a depth of 140, a thickness of 45, the grade MGP10 and 1 jamb, and press **Add row**.
3. Name the wall Kitchen, and give it a length of 3000 and a frame height of 2700. Leave its other sizes, which are 90 × 45 MGP10 studs at 600 spacing, two top plates and 1200 sheets.
4. Press **Add window**. The window is 1210 wide and 1200 high, with its head at 2100. Type 900 in **From left end**. The figures under the drawing now say that the widest stud centres are 577, and that there are 24 pieces to cut.
5. Open **Cutting list**, which has these lines. Turn on **Item numbers** to find each one on the drawing.

   | Item | Part | Size | Cut to | Qty |
   |-|-|-|-|-|
   | 1 | Bottom plate | 90 × 45 MGP10 | 3000 | 1 |
   | 2 | Top plate | 90 × 45 MGP10 | 3000 | 2 |
   | 3 | Common stud | 90 × 45 MGP10 | 2565 | 4 |
   | 4 | King stud | 90 × 45 MGP10 | 2565 | 2 |
   | 5 | Jamb stud | 90 × 45 MGP10 | 2055 | 2 |
   | 6 | Lintel | 140 × 45 MGP10 | 1300 | 1 |
   | 7 | Lintel packing | 140 × 45 MGP10 | 1300 | 1 |
   | 8 | Sill trimmer | 90 × 45 MGP10 | 1210 | 1 |
   | 9 | Sill stud | 90 × 45 MGP10 | 810 | 2 |
   | 10 | Jack stud | 90 × 45 MGP10 | 370 | 4 |
   | 11 | Nogging | 90 × 45 MGP10 | 532 | 1 |
   | 12 | Nogging | 90 × 45 MGP10 | 360 | 2 |
   | 13 | Nogging | 90 × 45 MGP10 | 178 | 1 |

6. Open **Plate marks**, which shows where to pencil each stud's left side. The bottom plate is marked at 0, 405, 810, 855, 1178, 1644, 2110, 2155, 2378 and 2955.
7. Open **Timber order**, where you tick the walls to buy for and enter your yard's stock lengths. With the starting lengths, it buys 5 of 6000 and 1 of 4800 in 90 × 45, and 1 of 2700 in 140 × 45. The saw plan under it says what to cut from each stick.
8. Settle any red warning. This wall has none. On a real job, check every size with your engineer, and tick the box under the lintel table that says so.
9. Press **Print site sheets**. There are four: the drawing with its cutting list, the plate marks, the timber order and the saw plan.

## What is proved

These rules are proved for every wall and lintel table that the page accepts. The proofs cover what the page works out, and not how it's drawn, printed or saved.

**The frame**

- Each fixture is framed where you put it if it has room, and is flagged if it hasn't. There are no other holes, and nothing is flagged without cause. For an opening, the proof covers its hole and its lintel.
- Studs are never further apart than the spacing, centre to centre. Each line of studs is timber all the way up, except where it crosses a hole. An upright packer doesn't count as a stud for this.
- Every vertical sheet edge is backed for the wall's whole height, except in a hole. There is at least 15 of timber on each side of either face's joins, at the wall's ends and beside each framed opening, and 25 in the corners of each framed adjoining wall.
- Every piece that has a size reaches both faces of the wall, except a lintel that is thinner than the wall, and its packing. Such a lintel always has packing in the wall's grade, which makes up the difference over its whole length and depth, and a note on how to set the two. Nothing else has packing.
- Each face's joins are exactly those of its own sheet width and start, from left to right. Each is rightly classed as the first face's, the other's or shared, and a shared one counts once. If all of the other face's joins are shared, the wall has just the first face's joins.
- An opening that is wider than the lintel table covers is flagged, and its lintel has no size. Any other framed opening's lintel has the size of the shortest row that covers it, or the deeper of two that tie. A lintel that is thicker than the wall is flagged.
- Every other piece has the size that you entered for its part, apart from lintel packing and packers. An upright packer is thinner than a stud, and a flat packer is as thick as its gap.
- The plates run the wall's whole length, in pieces no longer than **Longest plate**, and nothing sticks out past an end.
- Each join in a bottom plate is at least 300 from every framed doorway, unless none of the studs that it could go on is. "Joining plates" says which studs those are.
- Every jack stud and sill stud is longer than the wall's studs are thick. A gap of 1 up to that thickness, between a lintel and the top plate or a sill trimmer and the bottom plate, has a flat packer as long as the lintel or the trimmer. There are no other flat packers.
- No bay that is 30 or more wide is clear for more than the nogging spacing. That is measured between the faces of the plates, noggings, sill trimmers and lintels, and leaves out holes.
- Framing a wall and finding its warnings always finish, and never crash.

**The lists and the order**

These are right whenever the page produces them.

- Every timber of a frame is in the cutting list exactly once, with its size and its length in the frame. Each line's quantity is the number of timbers of that part, size and length. The same holds of the list for all walls. A size's total is the sum of its lines, without upright or flat packers.
- Each upright that is nailed to a plate has exactly one mark on that plate, on the strip that shows its place. There are no other marks.
- Every piece in a ticked wall's cutting list is on exactly one stick of the right size, or is left out of the order, with its own wall, item number and length. Nothing else is in either. A piece is left out only if it has no size, or is longer than every stock length for it.
- Every stick is a stock length for its size, and holds its pieces with a saw cut between each two. None is empty, and no shorter stock length would hold its pieces.
- The order buys exactly the saw plan's sticks. Its count for each size and length, and the count on each row of the plan, is the number of such sticks.

**The drawing**

- Dragging a whole fixture, or pressing an arrow key, never takes it out of the wall. It goes just where it's sent if that is inside.
- No item number is placed on a lintel's size or on another number. An item is listed as not shown just when it has no number on the drawing. Each size is given a place within its own lintel's length.

## What is only tested

The proofs say that there is timber where it's needed, and not that there is none elsewhere. That is only tested, as is all that follows. Treat the rules in the next section as only tested too.

- Generated, crowded walls are inspected as a builder would. No two timbers overlap, counting a lintel and its packing as side by side, and none crosses a hole. Each lintel has its jambs and kings, each window has a sill trimmer, and no fixture is framed twice. The marks are in order, and each item number is on the right timber.
- The same walls check which stud each plate is joined on, the blocks behind an adjoining wall, and that a second face with no joins of its own leaves the frame unchanged, and so the cutting list and the marks.
- Examples check that bays are equal and noggings are even and staggered, what each piece is called, the reason that a warning gives, and the rounding to metres. They also check that the example job's walls have room for every number.
- The saw plan's sticks, offcuts and rip marks, and the order's metres, are compared with a slow model, on generated walls and stock.
- Page tests add, drag, snap and stretch fixtures by mouse, keys and emulated fingers, and so check where a drag sends one. They also switch and copy the other face, and undo, save and reopen jobs.
- Other page tests open awkward and generated jobs. They check that the page produces its drawing, joins, lists, marks, notes, warnings and order, and read each back against the frame. They also measure that printed marks are on the paper, and that each size and number stays in its place with nothing drawn over it.

Three things have been tried only by hand: printing with a real font size, scale and margins, that a job outlasts a killed browser, and that the three kinds of sheet join can be told apart in black and white.

## The other rules

The brief leaves the framing details open, so check them against your engineer's.

### Framing

- An opening is measured by its hole in the frame, and heights are from the underside of the bottom plate. The whole job has one lintel table, and a row's span is compared with the hole's width.
- A lintel sits at the head, on as many jamb studs as its row says. A thin one is set flush with one face and its packing with the other, whether or not a sheet join crosses it. The packing is drawn as a dashed outline inside the lintel, and counts in the metres of its size.
- An opening has room if its jambs and kings are inside the wall, its lintel is under the top plates, and a window's sill trimmer is above the bottom plate. A lintel with no size needs 20, and gets the most jambs of any row. Two openings need room for one king between their jambs, and an adjoining wall can't end in a hole.
- A wall is framed as if what has no room weren't there. Two fixtures that clash are both left out and flagged, even if one of them has no room for another reason. A window above another opening is a clash.
- Jambs are placed first, then kings, then the studs beside adjoining walls, and then those behind both faces' sheet joins, from left to right. Each uses timber that is already there if it can, and otherwise stands hard against it. A sliver that has to be solid gets an upright packer, which may be as thin as 1. What is left is divided into equal bays, so 450 spacing behind 1200 sheets comes out at 400.
- A flat packer has the wall's timber depth and grade. It stays out of the metres even when it's as thick as a stud. Neither it nor lintel packing has a plate mark.
- Noggings divide the studs' height evenly, and are staggered above and below each level. A bay under 30 wide gets none. One that would run into an opening's frame is left out, or goes on the other side of its level if the spacing needs it. Behind an adjoining wall, blocks at most 900 apart take their place.

### Joining plates

The bottom plate runs through doorways, to be cut out later. A long plate's joins are chosen one at a time, from the left, and are listed under the plate marks.

1. A join can go on the middle of any line of studs, including kings, jambs, jacks and sill studs, but not on a packer. It has to be more than 600 and at most **Longest plate** from the last join or the left end, and at least 1200 from the right end.
2. Of those studs, the bottom plate keeps the ones that meet its rule about doorways. The upper top plate keeps those that are lapped by 1200 from every join under it, or failing that, the furthest from those joins.
3. The join goes on the furthest of these that isn't in an opening, or on the furthest of all if they all are.

### Sheets

- Each face's sheets run both ways from their own start, which is measured from the drawing's left end. A wall's ends aren't joins.
- **Other face is different** gives the other face its own width and start, with the same limits. They begin as the first face's, don't follow them afterwards, and are forgotten when it's turned off. They are copied, saved and undone with the wall, and a new wall has it off.
- A different other face can add studs and move others, and so change the cutting list, the marks and the order.
- While it's on, the drawing has a key, and shows the first face's joins dashed, the other face's dotted and shared ones solid. On the page, **Sheet joins** hides the joins and the key.
- A line under the plate marks lists the joins. While the other face is different, each face has a line.

### Drawing and printing

- A lintel's size is drawn over everything else, including a selected opening's dots. A size that is too long for its lintel is written smaller.
- Each timber has its item number on it. If words or another number are in the way, the number slides along its timber, or else stands aside on a line to it. Those of lintel packing and flat packers always stand aside.
- A number's disc is a sixtieth of the wall's length across, or more on a short, tall wall. It moves aside by at most four discs each way, and is left off if it finds no room. Every item gets one number before any gets a second.
- Each strip of plate marks prints whole, and shrinks to fit whatever the font size, scale or margins. On a narrow screen it scrolls.
- With **Every wall** on, the site sheets end with the order, on its own sheet, and then the saw plan. The ticks choose the walls of those two alone.

### Ordering timber

- Every wall starts ticked, even a copy of one that isn't.
- A job has 1 to 20 stock lengths, with commas or spaces between them. Each is 600 to 20000, and a repeat counts once. They start as 2400, 2700, 3000, 3600, 4200, 4800, 5400 and 6000. A size can have its own instead, and keeps them until they're cleared, even while no wall uses it. The saw cut is 0 to 10, and starts at 3. All of these are saved with the job, and can be undone.
- Each piece is cut from its own size, and walls share sticks. But a packer or lintel packing that is thinner than its wall's studs is ripped from timber as thick as those studs, in its own depth and grade. It takes its full length from the stick, and is marked, as in "rip to 25".
- Each size's pieces are taken longest first, with ties in wall order and then item order. Each goes in the first stick that has room, or else starts one of the longest stock length. The sticks are shortened once every piece is placed. A stick's offcut is what is left after one more saw cut, or 0.
- A piece that is left out is shown in red under **Not in this order**. It's never guessed, split or shortened.
- Sizes are listed by their longest piece, and each one's metres are rounded up to a tenth. In the saw plan, sticks of the same walls' same items share a row.

### Editing and saving

- You can drag a fixture, stretch an opening by its dots, or type their sizes. The arrow keys move the focused fixture by 10, or by 100 with Shift. Delete removes it, and Escape abandons a drag. A fixture that is dragged into another, or stretched or typed past an end, is flagged.
- A finger that never gets more than 10 pixels from where it landed is a tap, and only selects. Two fingers on the drawing zoom it, wherever they land. A second finger anywhere on the page abandons a drag, and no finger moves anything until they have all lifted. A pen is treated as a mouse.
- Your browser keeps one job. **Job** saves it to a file or opens another, and asks before it replaces your work.
- A measurement's range is checked as it's typed, and as it's read from a file or the browser's storage.
- An older or hand-edited job gets the page's starting value for any timber size, spacing, sheet size, stock length, saw cut or tick that it lacks, even if it says that its sizes are confirmed. A wall with no other face has that off. A file that lacks a wall's length or height, or a part of a fixture or of a lintel row, is refused.

## Limits

- The page doesn't cover bracing, tie-down, point loads or raked walls, and doesn't lap plates at corners. Figures such as 15 behind a sheet edge are its own, and nothing proves that they're enough.
- Horizontal sheet joins aren't backed. If a lining starts again at an adjoining wall, only the layout that you enter is backed.
- A lintel with no size is drawn in red, and fills all the room up to the top plate. It counts as timber, so spacing, backing and noggings mean nothing above that opening until it has a size. Its jack studs and packing are left out of the lists and the order.
- Of two lintel rows with the same span and depth, the first is used, with no warning.
- **Add window** and **Add door** can refuse a low wall whose lintels are deep. To get round that, raise the wall, add the opening, lower its head, and lower the wall again. For example, a wall that is 2429 high refuses a window under a 240 deep lintel. Add the window at 2430 and lower its head to 2070, and the wall can go down to 2400.
- A plate's join can fall in or beside an opening, or be lapped short, with no warning, even where other joins would have avoided it. A bottom plate is joined under a window sooner than beside a doorway.
- A top plate can be joined over a lintel where no stud stands, if the lintel has a flat packer in place of jack studs. A wall 6000 by 2440, with a **Longest plate** of 4200 and an 1830 door at 1500 under a 240 deep lintel, has its upper top plate joined like that at 2876.
- A wall can be too crowded for its item numbers. Twelve different windows within 5 m of a 20 m wall lose four, which a note under the drawing lists.
- The saw plan is the one that a builder gets by hand, and isn't always the least timber.
- Grades that differ only in their capitals, such as MGP10 and mgp10, are ordered apart.
- Packing can be ordered in a thickness that no yard sells. A lintel that is 35 thick in a 90 wall has its packing ordered 55 thick.
- Undo keeps the last 200 edits. It forgets them when the page is closed or reloaded, and when another tab edits the job.
- Stet's pages are experimental. This one has been tried only in Chromium, and never on a real phone.

## The code

To check it all, run `stet prove --thorough` and `stet test --thorough --scripts`. These paths are under `site/src`.

- `rules/` has the framing and its claims, with no vars or views. Begin at `frame.stet`. Its claims are written in the terms of `promises.stet`, which repeats some of the code's sums on purpose, so don't merge the two. The timber order begins at `order.stet`, `paper.stet` lays out the drawing, and `tags.stet` places the item numbers.
- `state.stet` has the saved job and its history, and `editing.stet` has the changes to it. `gesture.stet` follows a finger or a mouse from landing to lifting.
- `views/` draws the page. `pointers.stet` hands a pinch's first finger to zoomable by sending it an event, which is the page's only use of `browser.Navigation`.
- `steps.tests` has the steps that the page tests share, and `readme.tests` follows the example above.

The page uses Stet's look, data_table, zoomable, undo, uploads, icons, dialog, toasts, tabs, menus, tooltips and shortcuts. It leaves out data_table's grid, since a lintel table has only a few rows, and plain fields in its cells show that they can be edited. It leaves out combobox's MultiSelect for the stock lengths, since that takes each entry as its comma is typed: "4,800" would add an 800, where a plain field refuses the whole list.
