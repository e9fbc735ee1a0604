# Reviews

## 2027-01-09, of f7662c3

No mark, tape reading or verdict was found to be wrong. There are five smaller bugs, on paper and in the controls.

### What was tried

All of it was on the built page, in Chromium.

- **Marks.** 629 generated Sheets, from the smallest track to the largest and with every way of running, were read back against geometry written for this review. All 529,000 staggers and tapes agreed to the millimeter. So did the sides, the checks, the lap warnings, the reasons for refusing a curve, and 831 shared starts.
- **Fit.** The verdict was right on 300 jagged fields, with the margin set within millimeters of a fence where it could be. So were the pegs of the 173 that fitted. *Fit it for me* kept the lap on all of 962 L, T, U and two-part fields that were known to have room.
- **Size.** Fitting a field of 60 corners took under a second, and a Sheet of 40 eight-runner relays took 3 s.
- **Use.** Two tabs, links, Undo, cancelled drags, Undo during *Run it*, full storage, odd numbers in English and German, phone screens, and printing to A4 PDFs.

### Bugs, worst first

1. **The printed plan can hide the corner that a peg is taped from.**
   - Input: a 100 × 60 m field with a 1 m notch, whose corners are (0, 0), (100, 0), (100, 59), (99, 59), (99, 60) and (0, 60). The opening track is at its middle, at 0°. Press *Print* on the Sheet, in a 1360 × 820 window.
   - Right: each corner that the Sheet names can be picked out on paper. The plan is the only thing there that says which corner has which number, and the spec is for odd fields.
   - Seen: peg A is "39.635 m from corner 3", but the plan shows only 1, 2, 5 and 6. The disc for 5 covers 3, 4 and the notch itself, so the tape seems to come from 5. Zooming in first doesn't help, since *Print* shows the whole plan.
2. **Printed from a large window, the plan's numbers and letters are too small to read.**
   - Input: the opening design's Sheet, printed to A4 from a window of 2560 × 1300.
   - Right: the corner numbers and A to F can be read on paper, whatever the screen, since every measurement is taken from them.
   - Seen: they're 3.6 pt in the PDF, where the Sheet's other text is 9.6 pt or more. They're 6.1 pt from a window 1360 wide, 5.3 pt from 1920, and 2.5 pt from 3440.
3. ***Use rectangle* and *Add* go ahead with an old number when the typed one is refused.**
   - Input: on Field, type `85 m` in Length and click *Use rectangle*. Or in Events, type `1,600` or `20` in Each runs and click *Add*.
   - Right: the design is left alone until the number is mended, since she asked for no such field or race.
   - Seen: her boundary is replaced by a 100 × 60 m rectangle, and a 75 m race is added. A message says that the number was refused, but not that another was used.
4. **An arrow key on a bend slides a 400 m track instead of swinging it.**
   - Input: choose the *Full size* sample. On Track, focus "Pull bend A" and press Up 20 times.
   - Right: bend A moves 2 m, as README.md gives 0.1 m a press, and bend B stays put. Two presses with Shift do that, to within 0.1 m.
   - Seen: the angle stays at 0°, and both bends move 1 m north. On *Soccer field* the same keys move A 2.71 m north, and B 0.71 m south.
5. **A click is lost after a number is refused.** Earlier sessions noticed this, and it's still there.
   - Input: on Track, type `99` in Lanes, and click *Get the start marks*.
   - Right: the number is refused and Marks opens, as a step does when its tab is clicked.
   - Seen: the page stays on Track.

### For the owner to decide

README.md names each of these as a decision. Each was tried, and could still hurt someone.

- **One click on a sample can lose a measured field.** It replaces the boundary and the track without asking, though a link asks. After a reload, Undo is off and the field is gone. Should a sample ask too?
- **After a curve, a relay zone is longer in the outer lanes, and the Sheet doesn't say so.** On the opening track, a 4 × 200 m with a break after 3 bends has a zone 2 of 20 m in lane 1, and 23.198 m in lane 6.
- **Painted races differ by more than a millimeter.** Marks were set out exactly as printed, on the opening track with eight radii from 17 to 17.07 m. The lanes differed by up to 3.9 mm over 400 m, and 7.6 mm over 10,000 m.
- **The browser's own Print keeps the zoom.** After two presses of *Zoom in*, six of the opening field's seven corners were off the printed plan.
- **Escape drops a half-drawn boundary,** and Undo can't bring it back.
