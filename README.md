# Running Track Layout

This page is for an athletics official whose school field is too small or too odd for a standard running track. She draws the field and fits a track to it. The page then gives her the tape measurements for painting the lanes, every lane's staggered start and the relay zones.

It runs in the browser, with no server. It's written in Stet, whose pages are experimental. It has been tried only in Chromium, and not on a real field.

## Its words

```
         D    back straight    C
       .-+---------------------+-.
      /                           \
     |   B                     A   |      Runners go counterclockwise.
      \                           /
       '-+---------------------+-'
         E    home straight    F
```

- **A and B** are the centers of the two bends. A **peg** is driven into the ground at each, and every mark is measured from the two pegs.
- **C, D, E and F** are the lines across the track where a bend meets a straight. F is the finish line. The code calls these four the joints.
- The **boundary** is the edge of the field. It has numbered **corners**, with a straight **fence** from each to the next.
- The **safety margin** is the ground that is kept clear outside the last lane.
- A lane's **measuring line** is the line along which its distance is measured, a little way out from its inside edge. The **lap** is the length of lane 1's.
- An **event** is a race or a relay. A **relay zone** is the stretch in which one runner hands the baton to the next.
- A **mark** is a line that is painted across one lane, such as its start. It has an inside **end** and an outside end.
- A **stagger** is how far a lane's mark is ahead of lane 1's. It makes up for the longer bends of the outer lanes.
- A **break line** is where runners may leave their lanes. A **curved start** is the start of a race that has no lanes at all. Either one is called a **curve**.
- Two tapes from A and B meet in two places, and a mark's **side** says which is meant. The home side has the finish line, and the other is the back side.
- A **check** is a third tape to a mark, from where C, D, E or F crosses the same painted edge. A **▲** warns that two tapes almost lie in one line, so that a small slip moves their meeting point a long way.

## Using it

You need Stet, and Node 22.15 or later. Run this in the project's folder, and open http://127.0.0.1:8080.

    stet run --watch

The page has four steps, each with a tab.

1. On **Field**, draw the boundary, type a rectangle, or drag and type its corners.
2. On **Track**, drag a bend, a straight, the infield or the turning knob, or type the track's measurements. *Fit it for me* looks for a place for you.
3. On **Marks**, choose the events and how each is run, and read their marks. *Run it* plays the race.
4. On **Sheet**, print the pegs, the lane lines and all the marks, in the order that they're set out.

### An example

This finds lane 3's start for the 200 m, on a field of 100 × 60 m. It begins from the design that the page first opens with, which is a 200 m track with six lanes.

1. Click *Field*. Enter 100 for *Length* and 60 for *Width*, and click *Use rectangle*. The track moves to the middle, and the plan says "Fits, with 2.418 m to spare".
2. Click *Sheet* to find the pegs. Peg A is "40.373 m from corner 2, 40.373 m from corner 3", and peg B is "40.373 m from corner 4, 40.373 m from corner 1".
3. Click *Marks*, then *200 m*, and then lane 3's row. The plan draws its two tapes, and the row gives these figures, in meters.

| Lane | Stagger | Side | Inside from A | Inside from B | Outside from A | Outside from B | Check |
|-|-|-|-|-|-|-|-|
| 3 | 13.823 | home | 19.200 | 60.293 | 20.300 | 61.195 | 13.393 past F |

So on the home side, the mark's inside end is 19.200 m from peg A and 60.293 m from peg B. Its outside end is 20.300 m from A and 61.195 m from B. Paint the start between the two. As a check, the inside end is 13.393 m in a straight line past the point where F crosses the lane's inside edge.

## The rules

### The track

- The straights adjust to hold the lap, whatever the bends are.
- The bend radius is that of lane 1's inside edge. Lane 1 has a measuring distance of its own, to allow for a curb. Painted lines are taken to have no width.
- The arrow keys move a handle by 0.1 m, or by 1 m with Shift, and turn the track by at least 0.1°.

### Whether it fits

A layout fits only if the outer lane and its safety margin stay inside the boundary. A margin within a millimeter of a fence doesn't fit, and to allow for rounding, one within 2.5 mm may be refused too. If a layout doesn't fit, the page gives the first of these reasons that is true.

1. Two corners are in one place.
2. The boundary crosses or touches itself.
3. The track is off the field, which means that its middle is. A track whose middle is in a notch is off the field, even with both centers on it.
4. A fence cuts across the track, by passing between two centers that are both on the field.
5. The safety margin touches the boundary.
6. The margin is some meters over the boundary. Only this reason has a figure, which is the radius, the lanes and the margin, less the distance from the nearest fence to the line between the centers. If a center is off the field, or right on a fence, its distance from the nearest fence is added to them instead. Of two such centers, the farther counts.

*Fit it for me* looks for a place, then for other bends, and then for a shorter lap in whole tens of meters. An offer is dropped if the design changes before it's accepted.

### Events

- Each lane gets exactly one start for each event, and runs the same distance along its own measuring line. A warning says so if the lanes don't all pass the finish line equally often.
- Every event is run counterclockwise, to one finish line. There's no straight extension, so a sprint that's longer than the straight starts on the bend.
- An event is run in lanes, with a break after 1, 2 or 3 bends, or from a curved start. In lanes is the default, and it's how an older design or link opens. An event is there only once, however it's run, and removing it forgets the choice.
- A relay zone is 20 m or 30 m long, and closes 10 m after its leg ends.
- In *Run it*, everyone runs at one speed. An event in lanes is run down their middles. One with a curve is run on the measuring lines, and its runners merge into one dot once they're free.

### Break lines and curved starts

- A free runner takes the shortest route that never goes inside lane 1's measuring line. From everywhere on a curve, that route is equally long. Inside lane 1's measuring line, the curve goes square to the edge.
- Lane 1 meets a break line where the chosen bend ends, at C or E. A bend that it starts partway round counts as the first.
- Each end of a curve in a lane has its own side, check and ▲. The curve's staggers, and the count of laps, are taken from where it crosses each measuring line.
- Other marks stay square. Before a break line, they leave every lane as far to run to it as lane 1. After a curve, a zone's lines go across the whole track, level with lane 1's, so on a bend that zone is longer in the outer lanes.
- A curve needs a lap left in lane 1, and no part of a break line may be inside a relay zone, even if only its outer lanes would be. Otherwise the event is marked in lanes, and Marks and the Sheet say why. If both are wrong, they name the lap. The choice is kept, and takes effect once a change allows it.
- The words for a break line count bends only if every lane has the same first bend. If any lane starts at or past the end of lane 1's, they say just to run up to the break line. If some lane must then run over the line before breaking, a warning says which time each lane breaks, the first or the second. Starting on the line isn't reaching it. All of that is judged on each lane's measuring line.

### Tapes and pegs

- Readings are rounded to the millimeter, as a tape is read.
- Two tapes that cross at less than 12° get a ▲. That happens to a mark near the top of a bend, which is then found by its check. It can also happen to a peg, and to the ends of the bends on a track that's almost round, and then the Sheet says what to do.
- A peg is taped from the two ends of a fence, or from any two corners if no fence serves. On a layout that fits, those tapes never go through a fence. The Sheet locates each corner that's used, by its distance from the corners before and after it.

### The Sheet and its plan

- A shared start is printed once. Of the events that have the same distance in all and the same start marks, the first keeps its table. Each later one names that event in a sentence, and keeps its heading, its words, its warnings and its other tables. Marks, the plan and *Run it* show each event in full.
- Sharing goes by how an event is marked, so one whose choice is set aside shares with those in lanes. Events of one distance keep their own tables when their marks differ. On a track of one lane, a break doesn't move the start, so that's shared too, but a curved start is never shared with a square one.
- The *Print* button gives the same whole plan from any window. It's 18 × 13 cm, and on A4 its numbers and letters are over 9 pt, or over 8 pt with margins of an inch. The browser's own Print keeps the zoom, which can cut off the numbered corners.
- A label on the plan moves aside if it has to, with a line to a dot on its own spot, so that none covers another. The Sheet names at most 18, which are A to F, the corners that the pegs are taped from, and the corners before and after those. Any other corner's number, or a tape's length, is left off where there's no room for it.

### Typing, saving and links

- A refused number changes nothing, and costs no click. A box that changes the design at once goes back to the design's number. The boxes for *Use rectangle* and *Add* keep what was typed, and the button does nothing until that's mended.
- No message moves a control. Those that float come up over the plan, and let clicks through.
- A half-drawn boundary isn't kept. Escape, Cancel, another step or a reload drops it, and Undo doesn't bring it back.
- One design is saved in the browser. *Copy a link* puts all of it in a link, which asks before it replaces a design of your own.

## Limits

- A lap is 50 to 1,000 m, with up to 10 lanes and a radius of at least 5 m. A straight is at least 1 m, so that there are two centers to measure from. A race is 30 m to 10 km. A boundary has up to 60 corners.
- Races are equal to the millimeter as they're worked out, but painted ones can differ by more. Where two tapes cross at 12° or more, tests find that rounding moves a mark by at most about 7 mm. The distance from A to B is rounded too, which can change each straight by half a millimeter. The outer lanes run fewer straights in a long race, so over 5,000 m on a 200 m track, six lanes can differ by about 4 mm.
- *Fit it for me* may miss a tight fit or an odd field. Tests see it keep any lap that fits a rectangle with half a meter to spare.
- Spots that are less than a millimeter apart on paper run together into one dot, which all their lines lead to. That's about 1/160 of the field's extent from east to west, or 1/110 from north to south, whichever is more, and 0.6 m on a field of 100 × 60 m. Tell such corners apart by the sentences that locate them, or zoom in and use the browser's own Print.
- Undo goes back 1,000 steps. It ends at a reload, or when another tab changes the design. After that, what was replaced is gone, unless a link to it was copied. A browser that's killed can lose its last minute of changes.
- A sample replaces the field without asking.
- An arrow key on a bend can slide a large track instead of swinging it.
- On a small phone the plan is cramped, and on Marks the pegs can hide C to F. A tap on a message can tick or untick an event under it.
- A number that could be read in two ways is refused, such as 17,125 in a German browser.

## What is proved, and what is only tested

What is proved holds for every design within the sizes above, which are checked whenever a saved design or a link is read. What is tested holds for the cases that were tried.

| Subject | This is proved | This is only tested |
|-|-|-|
| The lap | Lane 1's lap is exactly the chosen length, at any radius. No drag changes the lap, the lanes or the margin, and moving the track never moves a fence. An arrow key moves a corner by just its step. | The track and its corners follow the pointer, and the track follows the keys. |
| The fit | If a layout "fits", its infield, lanes and margin are all inside the boundary, with more than a millimeter to spare, and the boundary doesn't cross itself. That is measured from where the two centers were worked out to be. | Those centers are right, to 0.71 mm at every angle. A layout with room is accepted. The reason for a refusal is right, and so are the meters to spare or over. |
| *Fit it for me* | It keeps the boundary, the lanes and the margin. It keeps the lap too, or else offers a shorter one in whole tens of meters. What it finds is checked for fit, every time. | It finds anything at all, and it drops an offer that is out of date. |
| Equal races | In lanes, each lane's measuring line is the race's distance from start to finish, to half a millimeter. With a break line, every lane runs as far to it as lane 1. | The route from a curve is the shortest. Each time one is worked out, its length is checked against what's left of the race, to 0.01 mm. |
| Starts | However an event is run, each lane has exactly one start mark, and one row for it. No event is there twice, and choosing how one is run doesn't change how any other is. | |
| Shared starts | "Use the start marks of…" always names an earlier event of the same distance, which keeps its own table and has the same start in every lane. Events of one distance that are marked the same way always share. | The two tables would read the same. |
| Curves | Lane 1 has at least a lap left at any curve, and that's all that a curved start needs. Lane 1 meets a break line where the chosen bend ends, and never inside a relay zone. An event that can't have its curve is given a reason, and is marked in lanes. | The rest of a break line stays out of the zones, and a zone that is given as the reason really is in the way. |
| When to break | The time that's worked out for a lane to break is the one that its marks were laid out for. | Runners who follow the sentences and the warning all run the same distance. |
| Relay zones | Every zone has both its lines. In lanes, each line leaves every lane the same distance to the finish, and before a break line, the same distance to that. After a curve, it's level with lane 1's. In lane 1, a zone has the right length and place, and doesn't reach into the next. | The tables come in order when there's a break line. |
| The tables | Each row has the readings that were worked out for its own lane's mark, with none swapped or miscopied. Its stagger is right to the nearest millimeter. There's a warning about laps just when the lanes' counts of laps differ. | The tapes, the side, the check and the ▲ are worked out rightly, and so is where a curve meets each painted edge. |
| Pegs and lane lines | Every lane has a line on each side, with its exact radius, and its diagonal to the nearest millimeter. Each peg is taped from two different corners. Just those corners are located, each once, from the corners before and after it. | The pegs are in the right places, the lengths of their tapes and of those fences are right, and no tape goes through a fence. |

Every other rule is only tested. That includes all that the page does with the answers, such as showing the tables and warnings, drawing the plan and playing *Run it*. It includes typed numbers, saving, links and Undo. Paper had room for every label that the Sheet names in each design that was tested, even with all their spots in one corner of it. It's also only tested that there's an answer at all, since a proof says nothing of a calculation that stops with an error.

Tests judge the printed readings, the pegs and the verdict by plain geometry that is written apart from the rules. They judge a curve by unwinding a string from lane 1, and a route by pulling one tight. They generate tracks, events, and fields with slanted fences and inward corners. Page tests read back the tables, the figures and the drawing, measure the labels with the print styles on, and follow the example above.

## The code

    stet prove      # proves the claims
    stet test       # runs the tests, most of the page's in Chromium
    stet release    # writes the site to site/dist

The program is in site/src, and begins in app.stet.

- **rules/** has the geometry and its claims, with no vars or views.
  - track.stet has the track's shape, and track_frame.stet says where its centers, joints and marks are.
  - layout.stet puts a track on a field, and has every verdict, in order. crossings.stet has the proof behind counting fences to find the inside, and search.stet has *Fit it for me*.
  - course.stet lays an event out as it's run, with marks.stet, curve.stet and route.stet. briefing.stet says what its runners are told, and starts.stet finds the starts that are shared.
  - tapes.stet works out the readings, and rows.stet writes them down. setting_out.stet has the pegs and the lane lines.
- **state/** has what the page remembers, such as the design and the camera.
- **plan/** draws the field. ground.stet draws what's on the ground, and drawing_kit.stet has the parts that go over it, for both screen and paper. For the Sheet's plan, choose_labels.stet picks the labels, spread_labels.stet moves them apart, and tape_lengths.stet finds room for the lengths.
- **panels/** has the four steps.

The tests of x.stet are beside it, in x.tests. helpers.tests has the steps that page tests share, and rules/fixtures.tests has the tracks, fields and races. rules/survey.tests and rules/ovals.tests have the tests' own geometry, which stays apart from the code that it checks.

At the project's top, saved/ records the saved design's format, and proofs/ keeps proofs that took a long search.

The page uses Stet's look, data_table, gestures, undo, dialog, toasts, tabs, shortcuts, tooltips and icons. It leaves out three parts that might seem to fit.

- extra/zoomable is for a picture with edges. The plan has none, and its handles keep their size, so it uses extra/gestures directly.
- extra/panes would let the panel be resized, but each step sets the width that its tables need, and on a phone the panel goes below the plan.
- data_table's grid isn't used for the corners, since their cells are the same number fields, with the same limits and messages, as the rest of the page.
