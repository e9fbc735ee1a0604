# Reviews

## 2027-01-09, of f7662c3

No mark, tape reading or verdict was found to be wrong. There are five smaller bugs, on paper and in the controls.

### What was tried

All of it was on the built page, in Chromium.

- **Marks.** 629 generated Sheets, from the smallest track to the largest and with every way of running, were read back against geometry written for this review. All 529,000 staggers and tapes agreed to the millimeter. So did the sides, the checks, the lap warnings, the reasons for refusing a curve, and 831 shared starts.
- **Fit.** The verdict was right on 300 jagged fields, with the margin set within millimeters of a fence where it could be. So were the pegs of the 173 that fitted. *Fit it for me* kept the lap on all of 962 L, T, U and two-part fields that were known to have room.
- **Size.** Fitting a field of 60 corners took under a second, and a Sheet of 40 eight-runner relays took 3 s.
- **Use.** Two tabs, links, Undo, cancelled drags, Undo during *Run it*, full storage, odd numbers in English and German, phone screens, and printing to A4 PDFs.

### Bugs, worst first

1. **The printed plan can hide the corner that a peg is taped from.**
   - Input: a 100 × 60 m field with a 1 m notch, whose corners are (0, 0), (100, 0), (100, 59), (99, 59), (99, 60) and (0, 60). The opening track is at its middle, at 0°. Press *Print* on the Sheet, in a 1360 × 820 window.
   - Right: each corner that the Sheet names can be picked out on paper. The plan is the only thing there that says which corner has which number, and the spec is for odd fields.
   - Seen: peg A is "39.635 m from corner 3", but the plan shows only 1, 2, 5 and 6. The disc for 5 covers 3, 4 and the notch itself, so the tape seems to come from 5. Zooming in first doesn't help, since *Print* shows the whole plan.
2. **Printed from a large window, the plan's numbers and letters are too small to read.**
   - Input: the opening design's Sheet, printed to A4 from a window of 2560 × 1300.
   - Right: the corner numbers and A to F can be read on paper, whatever the screen, since every measurement is taken from them.
   - Seen: they're 3.6 pt in the PDF, where the Sheet's other text is 9.6 pt or more. They're 6.1 pt from a window 1360 wide, 5.3 pt from 1920, and 2.5 pt from 3440.
3. ***Use rectangle* and *Add* go ahead with an old number when the typed one is refused.**
   - Input: on Field, type `85 m` in Length and click *Use rectangle*. Or in Events, type `1,600` or `20` in Each runs and click *Add*.
   - Right: the design is left alone until the number is mended, since she asked for no such field or race.
   - Seen: her boundary is replaced by a 100 × 60 m rectangle, and a 75 m race is added. A message says that the number was refused, but not that another was used.
4. **An arrow key on a bend slides a 400 m track instead of swinging it.**
   - Input: choose the *Full size* sample. On Track, focus "Pull bend A" and press Up 20 times.
   - Right: bend A moves 2 m, as README.md gives 0.1 m a press, and bend B stays put. Two presses with Shift do that, to within 0.1 m.
   - Seen: the angle stays at 0°, and both bends move 1 m north. On *Soccer field* the same keys move A 2.71 m north, and B 0.71 m south.
5. **A click is lost after a number is refused.** Earlier sessions noticed this, and it's still there.
   - Input: on Track, type `99` in Lanes, and click *Get the start marks*.
   - Right: the number is refused and Marks opens, as a step does when its tab is clicked.
   - Seen: the page stays on Track.

### For the owner to decide

README.md names each of these as a decision. Each was tried, and could still hurt someone.

- **One click on a sample can lose a measured field.** It replaces the boundary and the track without asking, though a link asks. After a reload, Undo is off and the field is gone. Should a sample ask too?
- **After a curve, a relay zone is longer in the outer lanes, and the Sheet doesn't say so.** On the opening track, a 4 × 200 m with a break after 3 bends has a zone 2 of 20 m in lane 1, and 23.198 m in lane 6.
- **Painted races differ by more than a millimeter.** Marks were set out exactly as printed, on the opening track with eight radii from 17 to 17.07 m. The lanes differed by up to 3.9 mm over 400 m, and 7.6 mm over 10,000 m.
- **The browser's own Print keeps the zoom.** After two presses of *Zoom in*, six of the opening field's seven corners were off the printed plan.
- **Escape drops a half-drawn boundary,** and Undo can't bring it back.

## 2027-01-09, second review, of 9a3e346

This one looked where the first didn't, so the readings weren't worked out again. There are four more bugs. The first can make a race unfair. The code hasn't changed, so the five above still stand.

### What was tried

All of it was on the built page, in Chromium.

- **The words round the numbers.** The Sheet's instructions were followed lane by lane, and compared with *Run it*. The meters "over the boundary" were compared with a walk round the margin's edge.
- **Fit.** *Fit it for me* kept the lap on all of 240 fields that had 0.5 to 2 m to spare, each in under half a second. They were triangles, ovals of up to 60 corners, long strips and fields with a bent driveway, at random angles.
- **Two things at once.** A half-typed number followed by a drag, Undo, a reload, or another tab's removing that corner. Ctrl+Z in a field, in a drawing and under a link's question. Back after a link, a shaky tap on a measured corner, and an unreadable saved design.
- **Paper and small screens.** Printing in dark mode, on Letter with wide margins, with a message showing, from a phone, and for an almost round track. Phones held sideways.

### Bugs, worst first

1. **"Run in lanes for 3 bends" is false for a lane that starts beyond the break line, and nothing warns of it.**
   - Input: choose the *Behind the gym* sample. On Marks, add the 800 m, and choose *Break after 3 bends*.
   - Right: runners who do as the Sheet says all run 800 m, since every lane's race must be the same. Where lanes don't pass the break line equally often, it says so, as it does of the finish line.
   - Seen: Marks and the Sheet say "Run in lanes for 3 bends, up to the break line, and then with no lanes", with no warning. The break line is at E. Lanes 1 and 2 start before it, and must break the second time that they reach it. Lanes 3 and 4 start 2.431 and 8.776 m past E, and their marks are fair only if they break the first time, after 2 bends, as they do in *Run it*. If they break at the second passing too, they run 12.6 and 18.8 m too far. If they count 3 bends, they break at C, where there's no break line, and run about 6 and 9 m too far.
2. **The meters "over the boundary" can be far too few.**
   - Input: choose *Behind the gym*, and on Track click *400 m*.
   - Right: 59.4 m, which is how far the margin reaches beyond the fence. She goes by that figure to judge how much has to change.
   - Seen: "Doesn't fit: 34.000 m over the boundary". It says the very same at 300 m, though that track is 50 m shorter from end to end.
   - Also: from the opening design, click *400 m*, and then *Use rectangle*. It rightly says 47.582 m. Click the + on the east fence and on the west one, which moves no fence. Now it says 24.600 m, on the Sheet too.
3. **On a small phone, the pegs hide the letters C, D, E and F, on paper too.**
   - Input: in a 375 × 553 window, choose *Behind the gym*, open the Sheet and print to A4.
   - Right: the four letters can be read. Every check is taped from one of them, and only the plan says which line is C, D or E.
   - Seen: A's disc covers C and F, and B's covers D and E, so none can be read.
4. **On a small phone held sideways, the plan's controls cover the track.**
   - Input: open the page in a 667 × 375 window.
   - Right: the track can be seen and its handles dragged, as they can be at 844 × 340.
   - Seen: the verdict and the hint wrap to a word or two a line, and the hint covers bend B. The middle of the home straight's handle is under *Zoom out*. At 667 × 331 the hint covers the end of the verdict too.

### For the owner to decide

- **A peg can be taped from a corner that isn't on the ground.** Use the 100 × 60 m rectangle, and click the + on its south fence. Both pegs are now "37.791 m from corner 2", a spot partway along a straight fence, though real corners served before. The Sheet gives no fence lengths or corner positions to find it by. The agreed advice for a ▲ peg leads to such a corner too. Should the Sheet say where it is?
- **Undo also ends after 1,000 steps,** which README.md doesn't say, and each press of an arrow key is one. After a sample and 1,500 presses, the field that the sample replaced couldn't be brought back.
- **In a German browser, a length such as 17,125 m is refused,** and so is 17.125, as the page itself writes it. Each "could be two numbers". The message says to write 17,1250, which works, but most measured corners would need that.
