# Running Track Layout

Fit a running track to a cramped school field, and get tape measurements for every lane's staggered start and relay zones.

1. **Field.** Draw the boundary, type a rectangle, or drag and type its corners.
2. **Track.** Drag a bend, a straight, the infield or the turning knob. The straights adjust to hold the lap. The arrow keys move a handle too, by 0.1 m, or by 1 m with Shift. *Fit it for me* looks for a place, then for other bends, and then for a shorter lap.
3. **Marks.** Choose events, and read each mark as two tapes, from the bend centers A and B. *Run it* plays the race, with every runner at one speed.
4. **Sheet.** Print the pegs, the lane lines and all the marks, in the order that they're set out.

The design is saved in the browser, and *Copy a link* puts all of it in a link. There's no server.

It's written in Stet, whose pages are experimental. It has been tried only in Chromium, and not on a real field.

    stet run --watch    # serves it at http://127.0.0.1:8080 (needs Node 22.15 or later)
    stet prove          # proves the claims
    stet test           # runs the tests, most of the page's in Chromium
    stet release        # writes the site to site/dist

## The rules

| Rule | Proved | Only tested |
|-|-|-|
| The straights hold the lap | A lap of lane 1's measuring line is exactly the chosen length, at any radius. No drag changes the lap, the lanes or the margin. | That what's dragged follows the pointer. |
| Every lane's race is the same, to the millimeter | From each start, the bends and straights of that lane's own measuring line add up to the race's distance. A bend's length is within a micrometer of π times its radius, and no race has over 400 bends, so that's less than half a millimeter in all. | Turning a mark into a point, tape readings and a stagger, which uses sines and square roots. |
| Each lane gets exactly one start per event | An event has one start line, that line has one mark and one table row for each lane, and no event is chosen twice. | That the page draws and prints each of them. |
| A layout fits only if the outer lane and its margin stay inside the boundary | If the verdict is "fits", every point of every fence is farther from the segment between the bend centers than the margin's edge is, with a millimeter more for rounding. | Placing that segment on the field, telling inside from outside, noticing a boundary that crosses itself, the meters to spare, and that a layout with room is accepted. |
| Relay zones are fair | Both ends of a zone leave every lane the same distance to run. A zone is 20 m or 30 m long, closes 10 m after its leg ends, and doesn't reach into the next one. | Their tape readings and their shading. |

What *Fit it for me* finds is checked against the verdict on every call. It may miss a very tight fit.

The proofs say nothing of a call that panics. Page tests read back the tables, the figures and the drawing, and compare them with answers that were worked out separately.

## What was decided

The brief left these open.

- **Every event is run in lanes all the way,** counterclockwise, to one finish line. There's no break line for the 800 m, no curved start, and no straight extension for sprints, so a sprint that's longer than the straight starts on the bend.
- **Readings are rounded to the millimeter,** as a tape is read. Where two tapes cross at 12° or more, tests find that this moves a mark by less than 5 mm. Where they cross at less, as near the top of a bend, the mark has a ▲ and is found by its check: a third tape, from where a bend meets a straight. The distance from A to B is rounded too, which can change a lap by up to a millimeter, in every lane alike.
- **A margin that touches the boundary doesn't fit,** and nor does one within a millimeter of it.
- **The bend radius is that of lane 1's inside edge.** Lane 1 has a measuring distance of its own, for a curb. Painted lines are taken to have no width.
- **Limits.** A lap is 50 to 1,000 m, with up to 10 lanes, a radius of at least 5 m, and straights of at least 1 m, so that there are two centers to measure from. A race is 30 m to 10 km. A boundary has up to 60 corners.

## The code

In site/src, rules/ has the geometry and its claims, with no vars or views. state/ has what the page remembers, plan/ draws the field, and panels/ has the four steps. saved/ records the saved design's format.

It uses Stet's look, data_table, gestures, undo, dialog, toasts, tabs, shortcuts, tooltips and icons. It leaves out these:

- extra/zoomable is for a picture with edges. The plan has none, and its handles keep their size, so it uses extra/gestures directly.
- extra/panes would let the panel be resized, but each step sets the width that its tables need, and on a phone the panel goes below the plan.
- data_table's grid isn't used for the corners, since their cells are the same number fields, with the same limits and messages, as the rest of the page.
