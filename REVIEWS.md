# Reviews

## 2027-01-09, of fd4f36e

Places are in millimeters from the picture's top left corner.

### What I tried

- The built page in Chromium, by mouse, keys and emulated touch, in windows from 320 to 1280 pixels wide. I had no real phone or GPU, and most runs had drawing off.
- Each ready picture by each painter to 300 years, single coats from 15% to 70% oil, and a 15% finish on two of the deepest, richest coats with no wait.
- Jumps back and forth in time, six changes of rival at 300 years, a new start or picture during a journey, sorting the notebook, 1,050 strokes, and replacing a painted picture and undoing that.
- A 2 mm spot at every whole millimeter of the picture. The cell under its middle is always within the brush.

The program never panicked or stalled, no work was lost, and the oil's figures added up. I found three bugs, none in the oil or the cracks.

### Bugs, worst first

**1. On a small phone held sideways, no control can be reached.**
- Input: open the page on a touch screen of 667 by 375, or 740 by 360, and swipe up.
- Right answer: she can get to the controls. The last two tickets ask that it work on a phone. At 375 by 667 a swipe scrolls to them, and at 844 by 390 they're in view.
- What it did: the picture is 525 pixels high (582 in the second window) and fills the screen. Swipes at five places from edge to edge all left the page scrolled by 0. Only the lamp is in reach: no Pause, Paint, cross-section or oil, until she turns the phone.

**2. An arrow key can throw the cross-section across the picture, the wrong way.**
- Input: Estuary by Hasty, at year 100. Click the crack at (148, 23), move the mouse off the picture to read about it, and press the right arrow.
- Right answer: the cross-section moves a little to the right, since the page and README.md say that the arrows move it. A click at (152, 23) gives "Lean over fat, after 18 days."
- What it did: it jumped 56 mm left and 43 mm down, to (92, 66), and said "Too much oil, after 52 years." The first press on a newly opened page goes there too.

**3. The same strokes with the same habits can be noted more than once.**
- Input: with Hasty's habits, choose Blank, tap one 40 mm spot in the underpainting at (88, 66), and go to year 300. Choose Estuary, scrape all three layers, tap the same spot in the underpainting, and go to year 300. Do the same from Lemons.
- Right answer: one row. README.md says that a painting is noted "unless the same strokes with the same habits have been noted before".
- What it did: three rows, under Blank, Estuary and Lemons, each with 27 years, 1.2 m, 17 µm, "Old age", 0% and 32%.

### For the owner to decide

These keep to the written rules, but could mislead or annoy a student. The first matters most.

**A. Paint that had two years to dry is still called "Covered too soon", once the picture has a finish anywhere.** Take the spot from that ticket: on Blank, 40 mm of lead white at (88, 66) as the underpainting (24%, 60 µm, two years), under madder lake as the body (50%, 180 µm, a week).
- At 300 years its middle says "Softened by wet oil", and so does the notebook.
- Add one 2 mm dot of finish at (10, 10), far from the spot. Now the middle says "Covered too soon, after 91 years. When the picture was new, the underpainting was 11% wet.", and the notebook says "Covered too soon". The easel says that this layer is "0% still wet" when it's covered, and there's no longer wait to choose.
- Lemons with Hasty's habits, but two years for the underpainting, has 18 such cracks.

The rule goes by wetness at 0 days, which is after the body's week of soaking in. So this is the wrong lesson that the ticket set out to stop, given by the ticket's own rule. Should it go by how wet the layer was when it was covered?

**B. Painting over a layer's own paint can lower "Brushed on".** On Blank with Hasty's habits, five 40 mm taps on one spot give 8,499,900, 10,693,750, 10,725,650, 10,615,450 and 8,971,150 picoliters in turn. Each stroke replaces what was there, and the earlier oil is in none of the four lines. Should it build up?

**C. Cracks that the frame hides are counted.** Of the 29,011 cracked sides in Hasty's Estuary at 300 years, 1,545 are under the frame. That's 0.9 m of its 16.7 m. The oil there is counted too.

**D. Clicking the painter or the picture that's already chosen starts again.** Paused at 100 years, a click on Hasty goes to 0 days and plays, though nothing changed.

**E. At 1280 by 800, the four lines of oil are in view only until the cross-section finds its crack.** At 100 years, "Lost to the air" is cut off and "Brushed on" is out of sight until she scrolls. The ticket asks only that they're in view when the page opens.
