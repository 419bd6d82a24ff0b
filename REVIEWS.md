# Reviews

## 2027-01-09, of fd4f36e

Places are in millimeters from the picture's top left corner.

### What I tried

- The built page in Chromium, by mouse, keys and emulated touch, in windows from 320 to 1280 pixels wide. I had no real phone or GPU, and most runs had drawing off.
- Each ready picture by each painter to 300 years, single coats from 15% to 70% oil, and a 15% finish on two of the deepest, richest coats with no wait.
- Jumps back and forth in time, six changes of rival at 300 years, a new start or picture during a journey, sorting the notebook, 1,050 strokes, and replacing a painted picture and undoing that.
- A 2 mm spot at every whole millimeter of the picture. The cell under its middle is always within the brush.

The program never panicked or stalled, no work was lost, and the oil's figures added up. I found three bugs, none in the oil or the cracks.

### Bugs, worst first

**1. On a small phone held sideways, no control can be reached.**
- Input: open the page on a touch screen of 667 by 375, or 740 by 360, and swipe up.
- Right answer: she can get to the controls. The last two tickets ask that it work on a phone. At 375 by 667 a swipe scrolls to them, and at 844 by 390 they're in view.
- What it did: the picture is 525 pixels high (582 in the second window) and fills the screen. Swipes at five places from edge to edge all left the page scrolled by 0. Only the lamp is in reach: no Pause, Paint, cross-section or oil, until she turns the phone.

**2. An arrow key can throw the cross-section across the picture, the wrong way.**
- Input: Estuary by Hasty, at year 100. Click the crack at (148, 23), move the mouse off the picture to read about it, and press the right arrow.
- Right answer: the cross-section moves a little to the right, since the page and README.md say that the arrows move it. A click at (152, 23) gives "Lean over fat, after 18 days."
- What it did: it jumped 56 mm left and 43 mm down, to (92, 66), and said "Too much oil, after 52 years." The first press on a newly opened page goes there too.

**3. The same strokes with the same habits can be noted more than once.**
- Input: with Hasty's habits, choose Blank, tap one 40 mm spot in the underpainting at (88, 66), and go to year 300. Choose Estuary, scrape all three layers, tap the same spot in the underpainting, and go to year 300. Do the same from Lemons.
- Right answer: one row. README.md says that a painting is noted "unless the same strokes with the same habits have been noted before".
- What it did: three rows, under Blank, Estuary and Lemons, each with 27 years, 1.2 m, 17 µm, "Old age", 0% and 32%.

### For the owner to decide

These keep to the written rules, but could mislead or annoy a student. The first matters most.

**A. Paint that had two years to dry is still called "Covered too soon", once the picture has a finish anywhere.** Take the spot from that ticket: on Blank, 40 mm of lead white at (88, 66) as the underpainting (24%, 60 µm, two years), under madder lake as the body (50%, 180 µm, a week).
- At 300 years its middle says "Softened by wet oil", and so does the notebook.
- Add one 2 mm dot of finish at (10, 10), far from the spot. Now the middle says "Covered too soon, after 91 years. When the picture was new, the underpainting was 11% wet.", and the notebook says "Covered too soon". The easel says that this layer is "0% still wet" when it's covered, and there's no longer wait to choose.
- Lemons with Hasty's habits, but two years for the underpainting, has 18 such cracks.

The rule goes by wetness at 0 days, which is after the body's week of soaking in. So this is the wrong lesson that the ticket set out to stop, given by the ticket's own rule. Should it go by how wet the layer was when it was covered?

**B. Painting over a layer's own paint can lower "Brushed on".** On Blank with Hasty's habits, five 40 mm taps on one spot give 8,499,900, 10,693,750, 10,725,650, 10,615,450 and 8,971,150 picoliters in turn. Each stroke replaces what was there, and the earlier oil is in none of the four lines. Should it build up?

**C. Cracks that the frame hides are counted.** Of the 29,011 cracked sides in Hasty's Estuary at 300 years, 1,545 are under the frame. That's 0.9 m of its 16.7 m. The oil there is counted too.

**D. Clicking the painter or the picture that's already chosen starts again.** Paused at 100 years, a click on Hasty goes to 0 days and plays, though nothing changed.

**E. At 1280 by 800, the four lines of oil are in view only until the cross-section finds its crack.** At 100 years, "Lost to the air" is cut off and "Brushed on" is out of sight until she scrolls. The ticket asks only that they're in view when the page opens.

## 2027-01-09, a second review, of 8175fe1

The code is the same as above, so those findings stand, and I didn't try them again. Places are in millimeters from the picture's top left corner, and the window is 1280 by 800 unless another is given.

### What I tried

- What's drawn against what's said, in Chromium with its software GPU drawing: the edges of strokes, and a zoomed comparison whose GPU is then lost.
- The lamp in a corner, by mouse and emulated touch. Resizing while zoomed in, "Compare with" by keys, and ending a comparison before it has begun.
- A notebook of 28 paintings, sorted, and one stroke of 3,000 sweeps with the widest brush.
- Every side at every step of the three ready pictures by the five painters, for strain above strength.
- The words for each crack in 2,500 swatches of random pigments and habits. "Wet oil soaked in afterward" was always true, and no "Pulled by its neighbors" cracked without their pull.

I had no real phone or GPU, and the runs that looked at no pixel had drawing off. Nothing panicked, and no work was lost. I found three small bugs, none in the oil or in when a crack opens.

### Bugs, worst first

**4. Paint along the edge of a wide stroke is called "Bare canvas."**
- Input: on Blank with Hasty's habits, tap one 40 mm spot of vermilion at (88, 66), age it, and go to year 0. Click the red just inside its rim. Or drag that brush from (40, 66) to (136, 66), and click (79, 87), (79, 88) or (130, 45).
- Right answer: "No crack here yet.", with the underpainting listed, or else no paint drawn there. The ticket "The cross-section says things that aren't so" was filed because it called paint bare canvas.
- What it did: "Bare canvas. There's no paint here to crack.", with an empty cross-section. Those three pixels are as red as the stroke's inside: (79, 88) is RGB 215, 61, 34, where the inside is 219, 63, 36 and the canvas 228, 219, 192. Round the spot, 37 whole-millimeter places in solid red say the same. It reaches about 2 mm into the paint, which is 9 pixels before she zooms in.

**5. The lamp gets stuck under the zoom buttons.**
- Input: drag the lamp to the bottom right, let go over "Zoom out", and try to drag it back.
- Right answer: it follows, as README.md says that it does. A corner is a natural place for a raking light.
- What it did: it still shows through the button, but a drag from its middle doesn't move it. On a touch screen of 375 by 667 that drag scrolls the page. Only 54 of its 1,444 pixels still take the mouse, in slivers round the button. The arrow keys are left, but a phone has none, and a reload loses her work.

**6. After a comparison that she gave up on, one painting ages much more slowly.**
- Input: Estuary by Hasty. Go to year 300 and then 30, and compare with Careful. Choose "Nobody" while it still says "Bringing Careful to 30 years…", and play to the end at "Fast".
- Right answer: it takes as long as if she'd never compared. That ticket says "One painting alone ages no slower than today."
- What it did: with Chromium's processor slowed four times, as a stand-in for a phone, it took 19.7 s. It takes 12.2 s with no comparison, or if Careful had arrived before she chose "Nobody". At full speed the wait is the same, but the page is busy for 5.4 s of it and not 3.7.

### For the owner to decide

Both are gaps that README.md names. The first matters more.

**F. A dot of finish far away turns a lean-over-fat disaster into "This paint was sound."** On Blank, tap 40 mm of vermilion at (88, 66) as the underpainting (62%, 120 µm, a day), and lead white over it as the body (25%, 40 µm, two years). That's README.md's own "quick disaster".
- At 300 years its middle says "Lean over fat, after 2 days." The notebook has a first crack at 1 day, 1.1 m, 347 µm and "Lean over fat".
- Add one 2 mm dot of finish at (10, 10). Now the middle says "Old age, after 105 years. This paint was sound." The notebook has 45 years, 0.7 m, 48 µm and "Old age", in a row with the same picture and habits as the first.

The spot was painted just as before, but nothing cracks until the last layer is laid, and the two years before that leave no strain. Unlike A, this changes the cracks themselves, and it teaches that a bad habit is safe. Should paint be able to crack while it waits for the next layer?

**G. For years on end, the cross-section can give a strain above the strength and say "No crack here yet."** Take Estuary by Hasty at year 170, click the crack at (73.25, 71.3), and go back.
- Every year from 161 to 166 has such figures. At 166 it's "Its strain is 1.0593%, and its strength is 0.8193%." At 167 it cracks under less: "A strain of 1.0444% exceeded its strength of 0.8193%."
- 5,475 of that picture's 29,011 cracks were already overstrained in the step before they opened. One side of Reckless's test strips stays so for 19 steps in a row.

SPEC.md says "only when", so its rule is kept. But README.md's "for a step" reads as one step, and nothing on the page tells her why the paint holds. Should the words say that it's about to go?
