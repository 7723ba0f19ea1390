# Stud Wall Framer

A web page that turns an engineer's timber sizes into wall frames, for an Australian owner-builder. Drag a window, and the studs, the lintel and the short pieces rebuild around it. It prints each wall's drawing, its cutting list, and a strip of marks for its top and bottom plates, and says what timber to order and how to cut it.

It does no engineering, and checks nothing against AS 1684. The sizes that it starts with are made up, and it says so until you confirm your own. It doesn't cover bracing, tie-down, point loads or raked walls.

It's written in Stet, whose pages are experimental. It has been tried only in Chromium.

## Using it

    stet run --watch    # serves it at http://127.0.0.1:8080, with Node 22.15 or later
    stet release        # writes the site to site/dist

1. Copy your engineer's lintels into **Lintel table**.
2. Give each wall its length, height, timber sizes and sheet width, in millimetres. If its two faces' sheets break at different places, tick **Other face is different**.
3. Add windows, doors and adjoining walls. Drag them, stretch them by their dots, or type their sizes. The arrow keys move the focused one by 10, or by 100 with Shift. Delete removes it, and Escape abandons a drag.
4. In **Timber order**, tick the walls that you're buying for, and enter your yard's stock lengths, with commas or spaces between them.
5. Settle any red warning, and press **Print site sheets**.

On a touch screen, a finger that never gets more than 10 pixels from where it landed is a tap, and only selects. Two fingers on the drawing zoom it, wherever they land. A second finger anywhere on the page abandons a drag, as Escape does, and no finger moves anything until they've all lifted. A pen is treated as a mouse.

Each strip of plate marks prints whole, and shrinks to fit whatever the font size, scale or margins. On a narrow screen it scrolls.

Your browser keeps one job. **Job** saves it to a file, or opens another, and asks before it replaces your work.

If a hand-edited file lacks one of a wall's timber sizes, spacings or sheet sizes, it gets the page's starting size, even if the job says that its sizes are confirmed. The same goes for the stock lengths, the saw cut and the ticks. There's no starting size for a wall's length or height, a fixture or a lintel row, so a file that lacks one of those is refused.

## The rules that it keeps

These are proved, for every wall and table that the page accepts. A fixture is a door, a window or an adjoining wall.

- **Each fixture is framed where you put it if it has room, and is flagged if it hasn't.** There are no other holes, and nothing is flagged without cause. For a door or a window, the proof covers its hole and its lintel. Its jamb and king studs, and the reason that's given when it has no room, are only tested.
- **Studs are never further apart than the spacing,** centre to centre. That holds at every height: each line of studs is timber all the way up, except where it crosses a door's or a window's hole. A thin upright packer doesn't count as a stud for this.
- **Every vertical sheet edge has timber behind it,** for the wall's whole height, except in a hole. That's at least 15 mm on each side of either face's joins, at the wall's ends and beside each framed opening, and 25 mm in the corners of each framed adjoining wall.
- **That timber is on both faces of the wall.** Every piece that has a size reaches both, except a lintel that's thinner than the wall. That one always has packing, in the wall's grade, to make up the difference over its whole length and depth, and a note on how to set the two. Nothing else has packing.
- **Each face's joins are exactly those of its own width and start,** from left to right. Each is rightly classed as the first face's, the other's or shared, and a shared one counts once. If all of the other face's joins are shared, the wall has the same joins as with **Other face is different** off. That it then has the same frame is only tested.
- **An opening that's wider than the table covers is flagged, and its lintel has no size.** Any other framed opening's lintel has the size of the shortest row that covers it, or the deeper of two that tie. One that's thicker than the wall is flagged.
- **Every other piece has the size that you entered for its part,** apart from lintel packing, an upright packer, which is thinner than a stud, and a flat packer, which is as thick as its gap. The plates run the wall's whole length, in pieces no longer than "Longest plate", and nothing sticks out past an end.
- **Each join in a bottom plate is at least 300 from every framed doorway,** unless none of the studs that it could go on is. Those are given under "How it frames a wall", and depend on where the last join went.
- **Every jack stud and sill stud is longer than the wall's studs are thick.** A gap of 1 up to that thickness, between a lintel and the top plate or a sill trimmer and the bottom plate, is filled by a flat packer as long as the lintel or the trimmer. There are no other flat packers.
- **No bay is clear for more than the nogging spacing,** unless it's under 30 mm wide. That's measured between the faces of the plates, noggings, sill trimmers and lintels, and leaves out holes.
- **Every timber of a frame is in the cutting list exactly once,** with its size and the length that it has in the frame. Each line's quantity is the number of timbers of that part, size and length. The same holds of the list for all walls, and a size's total is the sum of its lines, without upright or flat packers.
- **Each upright that's nailed to a plate has exactly one mark on that plate,** on the strip that shows its place, and there are no other marks.
- **Every piece in a ticked wall's cutting list is on exactly one stick of the right size, or is left out of the order,** with its own wall, item number and length. Nothing else is in either. A piece is left out only if it has no size, or is longer than every stock length for it.
- **Every stick is a stock length for its size, and holds its pieces and saw cuts.** None is empty, and no shorter stock length would hold its pieces.
- **The order buys exactly the saw plan's sticks.** Its count for each size and length, and the count on each row of the plan, is the number of such sticks.
- **Dragging a whole fixture, or pressing an arrow key, never takes it out of the wall,** and it goes just where it's sent if that's inside. Working out where a drag sends it is only tested. You can still drag it into another fixture, or stretch it or type it past an end, and it's then flagged.
- **No item number is placed on a lintel's size or on another number,** and an item is listed as not shown just when it has no number on the drawing. Each size is given a place within its own lintel's length. That the letters stay in those places, that nothing else is drawn over them, that a number marks the right timber, and that the example's walls have room for every number, are only tested.
- **Framing a wall and finding its warnings always finish,** and never panic.

This is where the proofs stop.

- They cover what the page works out. Drawing, printing and saving it are only tested.
- A lintel with no size is drawn in red, and fills all the room up to the top plate. It counts as timber too, so spacing, backing and noggings mean nothing above that opening until it has a size.
- They say that there's timber where it's needed. That there's none where it shouldn't be, such as across a doorway, is only tested.
- The lists, the marks and the order are proved right whenever the page produces them. That it always does is only tested.
- Limits such as 15 mm are this page's own, and nothing proves that they're enough.

These are only tested.

- That no two timbers overlap, counting a lintel and its packing as side by side (so nothing is packed twice, and a flat packer's gap holds no uprights), none crosses a hole, each lintel rests on its row's number of jambs between full-height timbers, and each window has a sill trimmer. These are tried on generated, crowded walls of any height, sizes and lintel table, with their fixtures in any order.
- On the same walls: which stud each plate is joined on, and how they're lapped, the 900 mm between an adjoining wall's blocks, the order of the marks, that no fixture is framed twice, and that a second face whose joins are all shared leaves the frame as it was.
- By example: that bays are equal and noggings are even and staggered, what each piece is called, the reason that a warning gives, and rounding totals up to metres.
- Which stick each piece goes on and in what order, the offcuts, the rip marks and the order's metres. These are compared with a slow model of the plan by hand, on generated walls and stock.
- Adding, snapping and stretching fixtures, by mouse, finger and keys, and undo. That a tap or a pinch moves nothing, with emulated fingers and not on a real phone. Turning the other face on and off, and copying it.
- All that the page draws, saves and prints. Page tests open awkward and generated jobs, and read the drawing, the lists, the marks, the packing notes and the warnings back against their frames, the drawn and listed joins against sheets that are laid one by one, and the order and the saw plan against the cutting lists. Others measure that printed marks are on the paper, at many widths, and that nothing is drawn over a size or a number. Printing with a real font size, scale and margins, that a job outlasts a killed browser, and that the three kinds of join can be told apart in black and white, have been tried only by hand.

A measurement's limits are checked as it's typed, or read from a file or the browser's storage.

To check it all, run `stet prove --thorough` and `stet test --thorough --scripts`.

## How it frames a wall

The brief leaves these open, so check them against your engineer's details.

- An opening is measured by its hole in the frame, and heights are from the underside of the bottom plate. A row's span is compared with the hole's width.
- A lintel sits at the head, on as many jamb studs as its row says, with a king stud at each end. One that's thinner than the wall is set flush with one face, and its lintel packing with the other, whether or not a join crosses it. The packing is drawn as a dashed outline inside the lintel, counts in the metres of its size, and has no plate mark. The whole job has one lintel table.
- An opening has room if its jambs and kings are inside the wall, its lintel is under the top plates, and a window's sill trimmer is above the bottom plate. A lintel with no size needs 20 mm, and gets the most jambs of any row. Two openings need room for one king between their jambs, and an adjoining wall can't end in a hole.
- A wall is framed as if what has no room weren't there. Two fixtures that clash are both left out and flagged, even if one of them has no room for another reason. A window above a door or another window is a clash.
- A wall has one sheet layout, or one for each face, and the joins of both are backed. So a different other face can add studs and move others, and change the cutting list, the marks and the order. If a lining starts again at an adjoining wall, only the layout that you enter is backed. Horizontal sheet joins aren't backed.
- Jambs are placed first, then kings, then the studs beside adjoining walls, and then those behind sheet joins, from left to right whichever face they're on. Each uses timber that's already there if it can, and otherwise stands hard against it. A sliver that has to be solid gets an upright packer, which may be ripped as thin as 1. What's left is divided into equal bays, so 450 spacing behind 1200 sheets comes out at 400.
- A flat packer is the wall's timber depth × its gap, in the wall's grade. It has no plate mark, and stays out of the metres even when it's as thick as a stud.
- Noggings divide the studs' height evenly, and are staggered above and below each level. A gap of under 30 mm gets none. One that would run into an opening's frame is left out, or goes on the other side of its level if the spacing needs it. Behind an adjoining wall, blocks at most 900 apart take their place.
- The bottom plate runs through doorways, to be cut out later. Plates aren't lapped at corners.
- A long plate's joins are chosen one at a time, from the left. A join can go on the middle of any line of studs, including kings, jambs, jacks and sill studs but not packers, that's more than 600 and at most "Longest plate" from the last join or the left end, and at least 1200 from the right end. Of those:
  1. The bottom plate uses only the ones that are at least 300 from every doorway, if there are any. The upper top plate uses only those that are 1200 from every join under it, or failing that, the furthest from them.
  2. Then the join goes on the furthest one that isn't in an opening, or the furthest of all if they all are.
- So **a join can still fall in or beside an opening, or be lapped short,** with no warning, even where other joins would have avoided it. A bottom plate is joined under a window sooner than within 300 of a doorway. Check the joins that are listed under the plate marks.

## The sheets on a wall's two faces

- Each face's sheets run both ways from their own start, which is measured from the drawing's left end. A wall's ends aren't joins.
- **Other face is different** gives the other face its own width and start, with the same limits. They begin as the first face's, don't follow them afterwards, and are forgotten when it's turned off.
- All of that belongs to the wall: it's copied, saved and undone with it. A new wall, and each wall of an older job, has it off.
- A wall with it off, or with the same joins on both faces, has the frame, cutting list and marks of its first face alone.
- While it's on, the drawing has a key, and shows the first face's joins dashed, the other face's dotted and shared ones solid. On the page, "Sheet joins" hides them all, and their key. The figure under the drawing counts a shared join once.
- Under the plate marks, a line gives the joins from left to right. While it's on, each face has a line.

## Sizes and numbers on the drawing

- Nothing covers a lintel's size, on paper or on the page, where it's drawn over a selected opening's dots. A size that's too long for its lintel is written smaller.
- Each timber has its item number on it. If a size, other words or another number is in the way, the number slides along its timber, or else stands aside on a line to it. Those of lintel packing and flat packers always stand aside.
- **A wall can be too crowded for its numbers.** A number's disc is a sixtieth of the wall's length across, or more on a short, tall wall, and is moved aside by at most four discs each way. One that finds no room is left off. Every item gets one number before any gets a second, and a note under the drawing lists the items that got none. Twelve different windows within 5 m of a 20 m wall lose four numbers that way.

## How it orders timber

- The order covers the ticked walls. Every wall starts ticked, even a copy of one that isn't.
- A job has 1 to 20 stock lengths, each 600 to 20000, and a repeat counts once. They start as 2400, 2700, 3000, 3600, 4200, 4800, 5400 and 6000. A size can have its own instead, and keeps them until they're cleared, even while no wall uses it. The saw cut is 0 to 10, and starts at 3. All of these are saved with the job and can be undone, and an older job gets the starting values.
- Each piece is cut from its own size, and walls share sticks. But a packer, flat packer or lintel packing that's thinner than its wall's studs is ripped from timber as thick as those studs, in its own depth and grade. It takes its full length from the stick, and is marked, as in "rip to 25".
- A stick holds pieces if their lengths, with a saw cut between each two, come to no more than its length. Its offcut is what's left after one more saw cut, or 0.
- Each size's pieces are taken longest first, with ties in wall order and then item order. Each goes in the first stick that has room, or else starts one of the longest stock length. Then each stick becomes the shortest stock length that holds its pieces. That's the plan that a builder gets by hand, and isn't always the least timber.
- A lintel with no size, or a piece that's longer than every stock length for it, is never guessed, split or shortened. It's shown in red under **Not in this order**.
- Sizes are listed by their longest piece, and each one's metres are rounded up to a tenth. In the saw plan, sticks of the same walls' same items share a row.
- With "Every wall" on, the site sheets end with the order, on its own sheet, and then the saw plan. The ticks choose the walls of those two alone.

## Limits

- Undo keeps the last 200 edits. It forgets them when the page is closed or reloaded, and when another tab edits the job.
- **Add window** and **Add door** can refuse a low wall whose lintels are deep. To get round that, raise the wall, add the opening, lower its head, and then lower the wall again. With a 240 deep lintel, a wall that's 2429 high refuses a window. Add it at 2430, lower its head to 2070, and the wall can go down to 2400.
- Of two lintel rows with the same span and depth, the first is used, with no warning.
- Grades that differ only in their capitals, such as MGP10 and mgp10, are ordered as different timbers.
- Packing can be ordered in a thickness that no yard sells. A 35 thick lintel in a 90 wall has packing that's 55 thick.
- A lintel with no size leaves its jack studs and packing out of the cutting lists and the order.
- A top plate can be joined over a lintel where no stud stands, if the lintel has a flat packer in place of jack studs.

## The code

- `site/src/rules/` has the framing and its claims, with no vars or views. Begin at `frame.stet`. Its claims are written in the terms of `promises.stet`, which repeats some of the code's sums on purpose, so don't merge the two. The timber order and its claims begin at `order.stet`, and `tags.stet` places the item numbers.
- `site/src/state.stet` has the saved job and its history, and `editing.stet` the changes to it.
- `site/src/views/` draws it. `board.stet` hands a pinch's first finger to zoomable by sending it an event, which is the page's only use of `browser.Navigation`.

It uses Stet's look, data_table, zoomable, undo, uploads, icons, dialog, toasts, tabs, menus, tooltips and shortcuts. It leaves out data_table's grid, since a lintel table has only a few rows, and plain fields in its cells show that they can be edited. It leaves out combobox's MultiSelect for the stock lengths, since that takes each entry as its comma is typed: "4,800" would add an 800, where a plain field refuses the whole list.
