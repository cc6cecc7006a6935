# Reviews
The six bugs below have since been fixed, and the owner has settled the questions. README.md has the rules.

## 2027-01-09, after Undo (7cd627e)
It was all seen in Chromium on a software GPU, in a window of 1143 by 696, unless it says otherwise. Places are in cells, from the face's top left.

### Bugs, worst first
**1. A drag by keys goes on after the mouse has moved the pointer, and erases things that it never touched.**
- **Input:** Open "Opposite hands", pause, and press 6 for the eraser. Put the mouse at (130, 110), and press Shift+W and then Shift+S. With no key or button down, move the mouse by way of (130, 170) and (260, 170) to (260, 110). Press Shift+D.
- **Right answer:** Both defects stay. README.md says that "a drag by keys lasts until the pointer is moved without Shift". So Shift+D is a new drag of four cells, and the eraser has never been within 40 cells of a defect.
- **What it did:** It erased both defects, at (172, 110) and (212, 110). Undo brings them back.
- **Other tools do it too.** On "A bare face", press Shift+D six times with the mouse at (120, 60), and six more with it at (300, 160). Dirt should lay two short fences. It laid one, all the way between the two places, and one Undo took it all. With five presses at (100, 60) and five at (300, 160), the second ruler should be 20.0 cells long, and was 241.9.
- **So does a click on a control.** On "Opposite hands", press Shift+D with the eraser at (130, 110), click "Flatten the face", and press Shift+W. One of the two defects was erased.

**2. If the GPU doesn't come back, the notebook can't be read or downloaded.**
- **Input:** Open "One spiral", lay a ruler from (192, 120) to (192, 150), and record a row. Take the GPU away for good, as `tab.lose_gpu(missing_for: 24h)` does, and wait ten minutes.
- **Right answer:** The notebook still opens and downloads. README.md says that "rows last through everything but a reload", and to download them before one.
- **What it did:** The page said "This page needs WebGPU", and had no buttons at all. No key opens the notebook. All that's left to do is to reload, which loses every row.

**3. A ring of dirt that's dragged from beside a speck, right back to its start, can be left open.**
- **Input:** Open "A bare face", pause, and pin a right-handed defect at (200, 60). Drop a speck at (204, 80). In one drag of Dirt, go through (200, 80), (240, 80), (240, 140), (167, 140), (167, 80) and (200, 80). Lay a ruler inside, from (200, 90) to (200, 130), and run four times as fast for 5 seconds.
- **Right answer:** The pit has no steps, and its rate is 0.000, as it is without that first speck. README.md says that "a drag leaves no gap that the usual vapor gets through".
- **What it did:** It left a gap of about 14.5 cells, with no thread, just where the drag began and ended. The pit flooded, and the ruler had 12 steps down and a rate of 1.255. On the CPU, 5 of 25 circles, with radii of 15 to 39 and a speck four cells along from the start, were open too.

### For the owner to decide
- **Should a double click on a row's Remove button take two rows?** With rows for vapors of 50, 100, 150 and 200, a double click on the second's left just 50 and 200. Nothing asks first, and a row can't be brought back.
- **Should a defect that Undo brings back always get its hill back?** This is the question in README.md, and a full face takes just two slips to meet it. Pin 16 defects in rows of six, 45 cells apart, from (110, 55). Run four times as fast for 3 seconds, and pause. Erase (200, 100), pin (30, 190), and undo twice. Nothing has grown, but that defect's share has gone from 2.6% to 0%. The ticket says that what's left of its hill counts again.
- **Should a row warn that the crystal hadn't settled?** README.md names this gap. On "One spiral", recording as soon as it opened gave 0.241 at a vapor of 80, where the settled rate is about 0.445. The row, the plot and the download show it like any other.

### What else was tried, and held
- A full face: 16 defects of three twists, 150 specks and a vapor of 200. A loop's count matched its twist, and the atoms balanced. One Undo of a sweep that erased every defect brought back the same shares and counts, and no Undo changed the atoms. A ring of three rulers added up to the twist inside.
- Opening the help in the middle of an erase or a puff. Ctrl+Z in the notebook after removing rows. Losing the GPU while paused.
- In a phone's window: a second finger during a drag, a tap with two fingers, and a touch that's interrupted, with Undo after each drag.
- On the CPU: rates at both speeds agreed within about 2%, for each shape, one and three twists, and vapors of 50, 100 and 200. Defects of either hand at the edges and corners built and tinted a whole small face, in each shape. Rings dragged on clean ground, and boxes made of four drags, were closed.

## 2027-01-09, a second look at the same code (377ea24)
This looked where the review above didn't, with the same browser, window and places. The code hasn't changed, so the findings above are still open.

### Bugs, worst first
**1. Two drags of dirt that end at the same place can leave a wide gap there.**
- **Input:** Open "A bare face", pause, and pin a right-handed defect at (200, 160). Draw a pit in two halves, each from the top down. Drag Dirt through (200, 80), (168, 80), (168, 140) and (200, 140), and then through (200, 80), (232, 80), (232, 140) and (200, 140). Lay a ruler inside, from (200, 130) to (200, 90), and run four times as fast for 5 seconds.
- **Right answer:** The pit has no steps, and its rate is 0.000, as it is when the second half is dragged the other way. The pointer went over the whole outline, and README.md says that "a drag leaves no gap that the usual vapor gets through".
- **What it did:** It left a gap of 19 cells, with no thread, where the two drags met. The pit flooded, and the ruler had 9 steps down and a rate of 1.019.
- **It's common, and needs no earlier speck,** unlike bug 3 above. On the CPU, 20 of 50 circles with radii of 15 to 64 were open when drawn as two halves. So were 10 of 50 when each half went three degrees past the meeting place.

**2. On a phone that's on its side, the hint and the bar cover a loop's answer.**
- **Input:** With a touch screen, open "Opposite hands", pause, and draw a loop through (150, 80), (240, 80), (240, 140) and (150, 140). Make the window 844 by 340 or 667 by 331, about what a phone has under its browser's bars.
- **Right answer:** "Up minus down" and "Net twist inside" can be read, since comparing them is what the loop is for. README.md warns only that little of the crystal is in view, and only with a ruler as well.
- **What it did:** The hint lay over the number for "Up minus down". The bar cut off the bottom of "Net twist inside" in the first window, and covered nearly all of it in the second. The panel can't be moved or scrolled.

**3. On a phone, the help opens at its very end.**
- **Input:** With a touch screen and a window of 390 by 800, tap Help.
- **Right answer:** It opens at "How it works". That's the page's only account of the crystal, and of how to run the experiment.
- **What it did:** It showed just the list of keys and Close. The heading was 743 pixels above the window, and all five paragraphs were out of sight until it was scrolled up. The heading was out of sight in a laptop's window of 1366 by 625 too.

### For the owner to decide
- **Should a click on the panel go through to the crystal?** On "One spiral", lay a ruler, press Record, and click the side view. That cleared the ruler and abandoned the recording, and Undo brings back neither. With the right-handed tool, a double click on the number of atoms pinned a defect that the panel hid.
- **Should a fence that's dragged from edge to edge hold?** On "A bare face", pin a defect at (345, 80), and drag Dirt through (320, 1), (320, 50) and (381.6, 50). After 6 seconds at four times the speed, that corner was growing at 0.904. Steps came in between the last speck and the edge, about 6 cells, while the panel said "Steps pass gaps from 14.0 cells". The spec's rule is only about two specks, but README.md says that a drag leaves no such gap.
- **Should a long loop say that it has stopped following the pointer?** Pin a defect at (200, 110), and drag the loop around (110, 20), (110, 190), (330, 190) and (330, 20) several times. One to four laps gave +1 to +4, but five and six also gave +4. There's no message, and README.md doesn't give the limit, which is about 3,000 cells.
- **Should the page ask before a reload loses the notebook?** README.md names this gap. Two rows that hadn't been downloaded were gone after one.
- **Should holding Ctrl+Z go on undoing?** Each repeat of the key took back another change, and there's no redo.
- **Should a pinch puff?** With Puff chosen, a pinch whose second finger landed 70 ms after the first puffed, and abandoned a recording.

### What else was tried, and held
- Recordings at 144 and at 5 frames a second, each with the tab hidden for ten minutes partway. Both gave 0.447 on "One spiral".
- Clockwise loops, a figure of eight, a loop of one cell, rulers along all four edges, and 150 random steps on the page.
- Keys with the Scenes menu open, and after dismissing a message over the notebook. The keys for the tools work from the slider and the switch, though not while Shape has the focus.
- A defect inside a closed pit, and a stray tap and Undo west of one. Both did as README.md says, and the second pit's rate went back to 0.000.
- On the CPU: the rate rose with every notch of the slider, and was the same for both hands, in each shape. Hexagons and triangles gave the very same rates. Rings of one drag, with radii of 6 to 14, were closed.
