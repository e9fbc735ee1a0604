# Running Track Layout

Fit a running track to a cramped school field, and get tape measurements for every lane's staggered start and relay zones.

1. **Field.** Draw the boundary, type a rectangle, or drag and type its corners.
2. **Track.** Drag a bend, a straight, the infield or the turning knob. The straights adjust to hold the lap. The arrow keys move a handle too, by 0.1 m, or by 1 m with Shift, and turn the track by at least 0.1°. *Fit it for me* looks for a place, then for other bends, and then for a shorter lap.
3. **Marks.** Choose events and how each is run, and read each mark as two tapes, from the bend centers A and B. *Run it* plays the race, with every runner at one speed.
4. **Sheet.** Print the pegs, the lane lines and all the marks, in the order that they're set out. A start that several events share is printed once.

One design is saved in the browser, and *Copy a link* puts all of it in a link. A link asks before it replaces a design of your own. There's no server.

It's written in Stet, whose pages are experimental. It has been tried only in Chromium, and not on a real field.

    stet run --watch    # serves it at http://127.0.0.1:8080 (needs Node 22.15 or later)
    stet prove          # proves the claims
    stet test           # runs the tests, most of the page's in Chromium
    stet release        # writes the site to site/dist

## The rules

Three things are only tested, whichever rule they touch:

- **The tape readings.** How far a mark is along its lane is proved. Working out its tapes, side, check and ▲ isn't, and nor is where a curve meets each painted edge. Readings are also rounded, so a painted mark can be several millimeters off (see below).
- **What the page does with the answers:** the tables, the warnings, the plan and *Run it*, on screen and on paper. So are typed numbers, saving, links and Undo.
- **That there's an answer at all.** A proof says nothing of a calculation that stops with an error.

| Rule | Proved | Also only tested |
|-|-|-|
| The straights hold the lap | Lane 1's lap is exactly the chosen length, at any radius. No drag changes the lap, the lanes or the margin, and moving the track never moves a fence. An arrow key moves a corner by just its step. | How the track and its corners follow the pointer, and how the track follows the keys. |
| Every lane's race is the same, to the millimeter | In lanes, each lane's measuring line is the race's distance from start to finish, to half a millimeter. With a break line, every lane runs as far to it as lane 1. | The shortest route from a break line or a curved start. Each time one is worked out, its length is checked against what's left of the race, to 0.01 mm. |
| Each lane gets exactly one start per event | However an event is run, each lane has one start mark, and one row for it. No event is there twice, and choosing how one is run doesn't change how any other is. | |
| A shared start is printed once | "Use the start marks of…" always names an earlier event of the same distance, which keeps its own table and has the same start in every lane. Events of one distance that are marked the same way always share. | That the two tables would read the same. |
| A curve is used only where it can be | Lane 1 has at least a lap left at any curve, and that's all that a curved start needs. Lane 1 meets a break line where the chosen bend ends, and never inside a relay zone. An event that can't have its curve is given a reason, and is marked in lanes. | That the rest of a break line stays out of the zones. That a zone which is given as the reason really is in the way. |
| Runners who do as the Sheet says all run the same distance | The time that's worked out for a lane to break, the first or the second, is the one that its marks were laid out for. | The sentences: when they count bends, when they warn, and that they give those times. A test follows them lane by lane. |
| Relay zones are fair | Every zone has both its lines. In lanes, each line leaves every lane the same distance to the finish, and before a break line, the same distance to that. In lane 1, a zone is 20 m or 30 m long, closes 10 m after its leg ends, and doesn't reach into the next. After a curve, its lines are level with lane 1's, so on a bend it's longer in the outer lanes. | The order of the tables when there's a break line. |
| The tables give those marks | Each row has the readings that were worked out for its own lane's mark, with none swapped or miscopied. Its stagger is right to the nearest millimeter. There's a warning about laps just when the lanes' counts of laps differ. | |
| The pegs and lane lines are true | Every lane has a line on each side, with its exact radius, and its diagonal to the nearest millimeter. Each peg is taped from two different corners. Just those corners are located, each once, from the corners before and after it. | Where the pegs are, the lengths of their tapes and of those fences, and that the tapes don't go through a fence. |
| A layout fits only if the outer lane and its margin stay inside the boundary | If it "fits", the infield, the lanes and the margin are all inside the boundary, with more than a millimeter to spare, and the boundary doesn't cross itself. All of that is measured from where the two bend centers were worked out to be. | That those centers are right, to 0.71 mm at every angle. That a layout with room is accepted. The reason when one isn't, and the meters to spare or over. |
| *Fit it for me* offers only what fits | It keeps the boundary, the lanes and the margin. It keeps the lap too, or else offers a shorter one in whole tens of meters. What it finds is checked by the rule above, every time. | That it finds anything. Tests see it keep any lap that fits a rectangle with half a meter to spare, but it may miss a tighter fit or an odder field. That an offer is dropped if the design changes before it's accepted. |

The proofs rely on the limits below, which are checked whenever a saved design or a link is read.

Tests judge the printed readings, the pegs and the verdict by plain geometry that is written apart from the rules. They judge a curve by unwinding a string from lane 1, and a route by pulling one tight. They generate tracks, events, and fields with slanted fences and inward corners. Page tests read back the tables, the figures and the drawing, and measure the labels with the print styles on.

## What was decided

The brief left these open, or the owner has since settled them.

- **Every event is run counterclockwise, to one finish line.** There's no straight extension for sprints, so a sprint that's longer than the straight starts on the bend.
- **Each event is run in lanes, with a break after 1, 2 or 3 bends, or from a curved start.** In lanes is the default, and older designs and links open so. Lane 1 meets a break line where that bend ends, at C or E, and a bend that it starts partway round is the first. An event is there only once, however it's run. Removing it forgets the choice.
- **The words for a break line count bends only if every lane has the same first bend.** If any lane starts at or past the end of lane 1's, they say just to run up to the break line. If some lane must then run over the line before breaking, a warning says which time each lane breaks, the first or the second. Starting on the line isn't reaching it. All of that is judged on each lane's measuring line.
- **A free runner takes the shortest route** that never goes inside lane 1's measuring line. A break line or curved start is the curve from which that route is equally long everywhere. Inside lane 1's measuring line, it goes square to the edge. Each end of it in a lane has its own side, check and ▲. Its staggers, and the laps in the warning, are counted from where it crosses each measuring line.
- **Other marks stay square.** Before a break line, they leave every lane as far to run to it as lane 1. After a curve, zone lines go across the whole track, level with lane 1's, so on a bend such a zone is longer in the outer lanes.
- **A curve needs a lap left in lane 1, and no part of a break line may be inside a relay zone.** Otherwise the event is marked in lanes, and Marks and the Sheet say why. Any part of the painted line counts, even if only its outer lanes reach the zone. If both are wrong, they name the lap. The choice is kept, and takes effect once a change allows it.
- **The Sheet prints a shared start once.** Of the events that have the same distance in all and the same start marks, the first keeps its table. Each later one names that event in a sentence, and keeps its heading, its words, its warnings and its other tables. What counts is how an event is marked, and not what was chosen, so one whose choice is set aside shares with those in lanes. Events of one distance keep their own tables when their marks differ: on the opening track, lane 6's stagger for 800 m is 138.230 in lanes, and 17.604 with a break after 1 bend. On a track of one lane, a break doesn't move the start, so that's shared too, but a curved start is never shared with a square one. Marks, the plan and *Run it* show each event in full.
- **In *Run it*, an event with a curve is run on the measuring lines,** and one in lanes down their middles. At one speed, free runners merge into one dot.
- **"To the millimeter" is meant of the marks as they're worked out.** Readings are then rounded to the millimeter, as a tape is read. Where two tapes cross at 12° or more, tests find that this moves a mark by at most about 7 mm. Where they cross at less, as near the top of a bend, the mark has a ▲ and is found by its check: a third tape, from where a bend meets a straight. The distance from A to B is rounded too, which can change each straight by half a millimeter. In a race of many laps the outer lanes run fewer straights, so that doesn't quite cancel: over 5,000 m on a 200 m track, six lanes can differ by about 4 mm.
- **Pegs and the ends of bends get a ▲ warning too,** where their tapes cross at less than 12°, as on a track that's almost round. A peg is taped from the two ends of a fence, or from any two corners if no fence serves. On a layout that fits, those tapes never go through a fence. The Sheet locates each corner that's used, by its distance from the corners before and after it. The owner has agreed to the advice in both warnings.
- **A margin that touches the boundary doesn't fit,** and nor does one within a millimeter of it. To allow for rounding, one within 2.5 mm may be refused too. The owner has agreed to both allowances. No track fits in a boundary that crosses or touches itself, even by having two corners in one place.
- **The meters "over the boundary"** are the radius, the lanes and the margin, less the distance from the nearest fence to the line between the bend centers. If a center is off the field, or right on a fence, its distance from the nearest fence is added to them instead, and of two such centers the farther counts. If both are on the field and a fence passes between them, there's no figure: "a fence cuts across the track". Nor is there one if the boundary is tangled, or the track's middle is off the field, and those reasons come first. A track whose middle is in a notch is "off the field", even with both centers on it.
- **A refused number changes nothing, and costs no click.** A box that changes the design at once goes back to the design's number. The boxes for *Use rectangle* and *Add* keep what was typed, and the button does nothing until that's mended. No message moves a control, and those that float come up over the plan and let clicks through.
- **A half-drawn boundary isn't kept.** Escape, Cancel, another step or a reload drops it, and Undo doesn't bring it back.
- **One design is saved.** Undo ends at a reload, or when another tab changes the design. After that, what was replaced is gone, unless a link to it was copied. A browser that's killed can lose its last minute of changes.
- **The *Print* button gives the same whole plan from any window.** It's 18 × 13 cm, and on A4 its numbers and letters are over 9 pt, or over 8 pt with margins of an inch. The browser's own Print keeps the zoom, which can cut off the numbered corners.
- **A label on the Sheet's plan moves aside if it has to,** with a line to a dot on its own spot, so that none covers another. The Sheet names at most 18: A to F, the corners that the pegs are taped from, and the corners before and after those. Paper had room for all of them in every design that was tested, even with all their spots in one corner of it, but that isn't proved. Any other corner's number, or a tape's length, is left off where there's no room for it.
- **The plan's scale is a limit.** Spots that are less than a millimeter apart on paper run together into one dot, which all their lines lead to. That's about 1/160 of the field's extent from east to west, or 1/110 from north to south, whichever is more: 0.6 m on a field of 100 × 60 m. Such corners are told apart by the sentences that locate them, or by zooming in and using the browser's own Print.
- **The bend radius is that of lane 1's inside edge.** Lane 1 has a measuring distance of its own, for a curb. Painted lines are taken to have no width.
- **Limits.** A lap is 50 to 1,000 m, with up to 10 lanes, a radius of at least 5 m, and straights of at least 1 m, so that there are two centers to measure from. A race is 30 m to 10 km. A boundary has up to 60 corners.

## Known limits

- An arrow key on a bend can slide a large track instead of swinging it.
- On a small phone the plan is cramped, and on Marks the pegs can hide C to F. A tap on a message can tick or untick an event under it.
- Undo goes back 1,000 steps.
- A sample replaces the field without asking.
- A number that could be read in two ways is refused, such as 17,125 in a German browser.

## The code

In site/src, rules/ has the geometry and its claims, with no vars or views. There, course.stet lays an event out as it's run, with curve.stet and route.stet, briefing.stet says what its runners are told, and starts.stet finds the starts that are shared. crossings.stet has the proof behind counting fences to find the inside, and survey.tests and ovals.tests have the tests' own geometry. state/ has what the page remembers, plan/ draws the field, with spread_labels.stet to find room for the Sheet's labels, and panels/ has the four steps. saved/ records the saved design's format, and proofs/ keeps proofs that took a long search.

It uses Stet's look, data_table, gestures, undo, dialog, toasts, tabs, shortcuts, tooltips and icons. It leaves out these:

- extra/zoomable is for a picture with edges. The plan has none, and its handles keep their size, so it uses extra/gestures directly.
- extra/panes would let the panel be resized, but each step sets the width that its tables need, and on a phone the panel goes below the plan.
- data_table's grid isn't used for the corners, since their cells are the same number fields, with the same limits and messages, as the rest of the page.
