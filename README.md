# Stud Wall Framer

A web page that turns an engineer's timber sizes into wall frames, for an Australian owner-builder. Drag a window, and the studs, the lintel and the short pieces rebuild around it. It prints each wall's drawing, its cutting list, and a strip of marks for its top and bottom plates.

It does no engineering, and checks nothing against AS 1684. The sizes that it starts with are made up, and it says so until you confirm your own. It doesn't cover bracing, tie-down, point loads or raked walls.

It's written in Stet, whose pages are experimental. It has been tried only in Chromium.

## Using it

    stet run --watch    # serves it at http://127.0.0.1:8080, with Node 22.15 or later
    stet release        # writes the site to site/dist

1. Copy your engineer's lintels into **Lintel table**.
2. Give each wall its length, height, timber sizes and sheet width, in millimetres.
3. Add windows, doors and adjoining walls. Drag them, stretch them by their dots, or type their sizes. The arrow keys move the focused one by 10, or by 100 with Shift. Delete removes it, and Escape abandons a drag.
4. Settle any red warning, and press **Print site sheets**.

The job is saved in your browser, and edits can be undone. **Job** saves it to a file, or opens one.

## The rules that it keeps

These are proved, for every wall and table that the page accepts.

- **Studs are never further apart than the spacing,** centre to centre. That holds at every height between the plates: each line of studs is timber all the way up, except where it crosses a door's or a window's hole. A thin packer never stands in for a stud.
- **Every vertical sheet edge has timber behind it,** from plate to plate, except in a hole. That's at least 15 mm on each side of a join, at the wall's ends and beside each framed opening, and 25 mm in the corners of each framed adjoining wall. The only holes are those that you entered.
- **An opening that's wider than the table covers is flagged, and its lintel has no size.** For any other width, the lookup gives the shortest row that covers it.
- **Every timber of a frame is in the cutting list exactly once.** It has one line, and each line's quantity is the number of timbers of that part, size and length.

A lintel with no size is drawn in red, and fills all the room up to the top plate. The first two rules count it as timber, so they mean nothing above that opening until it has a size.

These are only tested.

- Which fixtures there's room to frame. One that doesn't fit is flagged, and the wall is framed as if it weren't there.
- That no two timbers overlap, none crosses a hole, and each lintel rests on its jambs between full-height timbers. These are tried on generated, crowded walls.
- That a lintel is listed with its row's size, and the plates, noggings, plate marks, totals in metres and dragging.
- That framing a wall always finishes, since a proof says nothing of a call that panics.
- All that the page draws, saves and prints. Page tests read the drawing, the lists and the marks back, and count the drawn timbers against the list.

To check it all, run `stet prove --thorough` and `stet test --thorough --scripts`.

## How it frames a wall

The brief leaves these open, so check them against your engineer's details.

- An opening is measured by its hole in the frame, and heights are from the underside of the bottom plate. A row's span is compared with the hole's width.
- A lintel sits at the head, on as many jamb studs as its row says, with a king stud at each end. The whole job has one lintel table.
- Sheets have one layout for each wall, running both ways from "Sheets start at". If the cladding and the lining break at different places, only the layout that you enter is backed. Horizontal sheet joins aren't backed.
- Jambs are placed first, then kings, then the studs beside adjoining walls, and then those behind sheet joins. Each uses timber that's already there if it can, and otherwise stands hard against it. A sliver that has to be solid gets a ripped packer. What's left is divided into equal bays, so 450 spacing behind 1200 sheets comes out at 400.
- Noggings divide the studs' height evenly, and are staggered above and below each level. A gap of under 30 mm gets none.
- The bottom plate runs through doorways, to be cut out later. Long plates are joined on the middle of a line of studs. Where they can be, joins are kept clear of openings, and two top plates are lapped by 1200. Plates aren't lapped at corners.

## The code

- `site/src/rules/` has the framing and its claims, with no vars or views. Begin at `frame.stet`.
- `site/src/state.stet` has the saved job and its history, and `editing.stet` the changes to it.
- `site/src/views/` draws it.

It uses Stet's look, data_table, zoomable, undo, uploads, icons, dialog, toasts, tabs, menus, tooltips and shortcuts. It leaves out data_table's grid, since a lintel table has only a few rows, and plain fields in its cells show that they can be edited.
