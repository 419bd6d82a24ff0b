# Three Centuries of Cracks

This is a web page for a conservation student who wants to see how a painter's habits show up centuries later. "She", here and in the code, is that student.

She paints a small oil picture in three layers, or takes a ready one. She chooses each layer's oil and depth, and how long it dries before it's covered, or borrows those habits from one of five painters. Then three hundred years pass in about a minute. Oil seeps between the layers and into the canvas, the air hardens it from the top down, and the paint wrinkles, yellows, shrinks and splits. A slanting lamp shows the cracks, and a click on one gives a cross-section that says when it opened and why.

## Running it

The program is written in Stet, and needs a browser that has WebGPU.

    stet run      # serves the page at http://127.0.0.1:8080
    stet prove    # proves the claims
    stet test     # runs the tests, which take 20 to 25 minutes since the GPU is drawn in software

### An example: lean white on wet vermilion

1. Run `stet run`, and open http://127.0.0.1:8080.
2. Choose "Blank", which takes you to the easel, and set the brush's width to 40 mm.
3. Give the underpainting 62% oil and a depth of 120 µm, and let it dry for "A day". Choose vermilion, and click the middle of the picture.
4. Choose "Body", and give it 25% oil and a depth of 40 µm. Choose lead white, and click the same place.
5. Press "Age it 300 years", type 300 into "Go to year", and press Enter.
6. When the page has got there, click the middle of the spot. If you get "No crack here yet.", as you can in a very large window, click a crack nearby.

The cross-section says this, with a date that depends on just where you clicked. It's usually days, but can be anything from 1 day to 300 years, since the spot goes on cracking.

> **Lean over fat, after [date].** When the picture was new, the body had 25% oil, and the underpainting under it had 61%. The top shrank as it hardened, and slid apart on the soft layer.

Of the oil, 59% is in the paint, 9% has soaked into the canvas and 32% is lost to the air. The notebook has a first crack at "1 day", mostly from "Lean over fat". The page's other figures vary. site/src/app.tests checks this example, with clicks up to 3 mm from the middle.

### What else she can do

- She can go to any age, forward or back, and "Compare with" puts a second painter's version beside hers. By pinning her habits and changing one, she sees what that one does.
- She can drag the lamp, scroll or pinch to look closely, and see the oil or the strain in false color, or the picture when it was new.
- Without a mouse, she can Tab to the picture. The arrow keys move the cross-section, or the brush, which paints while Shift is held. They also move the lamp, the slider and the divider, and Home and End take the last two to either end.

## What is proved, and what is only tested

These things are proved, for every picture and every choice of habits:

- Oil is counted exactly across the paint, the canvas and the air, and its rounded figures still add up.
- A cell cracks only when its strain exceeds its strength, and a crack never closes.
- Strain is never passed across an open crack, in any one move of any one cell.
- A painting is the same at an age however she got there, and two are always compared at one age.
- Each crack has one diagnosis, which never changes, and whose figures are those of a cell beside it.
- The cross-section's layers, words and figures belong together, and the notebook's "Mostly from" and "Width" are true of the cracks.

These things are only tested:

- The physics is only tested. That means how fast oil seeps and hardens, how long each layer dries, how much paint shrinks, wrinkles and yellows, and how strong it is. So it's only tested that any crack appears, and that lean over fat cracks early.
- Most of how a crack's cause is chosen is only tested, and so are its words.
- The proofs stop short of the screen. All that's drawn is only tested, as is that the page passes on her picture, habits and clicks, and shows each answer in the right place and words.
- The proofs say that an answer is right, and not that one comes. That the work ends, how soon, and that it doesn't panic are only tested, unless a rule below says otherwise.

## Known limits

- Nothing is saved, so a reload or a crash loses her work.
- The rates are made up to behave as conservators say that paint does, and aren't measurements.
- The layers crack as one film, and only from 0 days. A real painter lays a whole layer at once, and the part that she leaves uncovered goes on drying, and may crack, while she works elsewhere.
- Cracks are drawn wider than they are. The Estuary's rigging is finer than a cell, so it's drawn with some breaks.
- A side can wait many steps for its turn to crack. Meanwhile its cross-section says "No crack here yet.", with a strain above its strength.
- Cracks under the frame are counted, and so is the oil there.
- Choosing the painter or the picture that's already chosen starts again from 0 days.
- In a window of 1280 by 800, the last lines of oil can be out of sight once the cross-section has found a crack.
- If she gives up a comparison before the second painting has caught up, her own ages more slowly until she next goes to an age or starts again.
- The page has only been run on Chromium's software GPU, and never on a real phone.

## The rules

A rule that ends with the names of files is proved there, apart from anything that it calls tested. Every other rule is only tested.

The picture is about 29,000 six-sided cells. A crack runs along the side that two cells share, so each side has its own strain, and its strength is that of the weaker cell. Time goes in 1,200 steps from "0 days".

### Drying

- **At each place, the top layer goes on at 0 days.** Each layer under it has dried for just its own wait when the next layer at that place covers it, whatever is painted elsewhere. So a wait counts only where that paint gets covered.
- **During a wait, oil seeps sideways only among the places that are waiting,** and into the bare canvas that's nearest them. From 0 days it seeps everywhere.
- **Air hardens the top first.** Each coat keeps air from those below, and of wet coats of one pigment the top one leads until it's half hard. But a quick pigment may harden under a slow one, such as lead white under bitumen, as it does in real paint.
- **"Still wet" is a forecast for an ordinary pigment on bare canvas.** Slow pigments will be wetter.

### Oil

- **Oil is counted exactly.** The picoliters in the paint, in the canvas and lost to the air always add up to "Brushed on". Ageing adds no oil, the air gives none back, and none gets into a layer where that has no paint. What the cells have each lost adds up to what's in the air. (oil.stet, strata.stet, painting.stet, survey.stet)
- **"Brushed on" is the oil that the finished layers were laid with.** Where strokes overlap in one layer only the last counts, so another stroke can lower it. Which stroke covers which cell, and that its paint goes in the right layer, are only tested. (painting.stet, drying.stet, picture.stet)
- **Rounding makes no oil and loses none.** She can read whole percent of "Brushed on", microliters to one decimal place, or exact picoliters. In each, the first three lines add up to the fourth, none is negative, and none is as much as one point or 0.1 microliters from the truth. With nothing brushed on, all four are 0. That the oil adds up before it's rounded is checked on every call. (units.stet)
- **Each line is the nearest figure, unless they then wouldn't add up.** In that case the paint or the canvas, whichever was nearer to halfway, is rounded the other way. So at 2 years Hasty's Estuary has 83%, 6% and 11%, though its canvas holds 6.63%.
- **In percent, "Lost to the air" reads just as that painting's "Oil lost" does.** (views/figures.stet)
- **The unit is percent until she chooses another,** which takes effect at once for both painters and lasts until she chooses again or reloads. The choice changes nothing else, isn't a step for Undo, and doesn't count as work when she leaves.

### Cracks

- **A cell cracks only when its strain exceeds its strength,** and the crack keeps those two figures from that moment. A crack never closes, and is counted once. The formulas for strain and strength are only tested. (film.stet, splitting.stet, painting.stet)
- **A side can stay overstrained for many steps in a row,** which may be years, but only while some other side cracks in each of them. Which overstrained side goes first is only tested. (splitting.stet, painting.stet)
- **Strain is never passed across an open crack,** though it can go round the tip. An open side has no strain, and nothing beyond a cell's cracks changes that cell's strains or its next move. That's proved of one cell and one move, and tested of a whole island of paint as it slides and splits. (film.stet)
- **A cell's shrinking, grip and strength come from its own layers and wear,** and never its neighbors'. They're worked out at 0 days and at every third step, and don't change in between. Their formulas are only tested. (painting.stet)
- **Wet oil may seep across a crack,** in every layer, since oil isn't strain. That can change how much the far side shrinks later.
- **Shearing and squeezing count as strain,** just as pulling does. So a few cracks open with no gap.

### Why it cracked

A crack "from sliding" is one where the top layer slid on wet paint. Whether a crack came from sliding, and how a layer's percentages are worked out, are only tested.

- **Each crack has one diagnosis, which never changes.** It's dated the day that the crack opened, and blames whichever cell beside it had shrunk more. It gives that cell's top layer and soft layer as they were at 0 days. The soft layer is the one under the top that then held the most wet oil, or the upper one in a tie. (painting.stet, diagnosis.stet, strata.stet)
- **A crack from sliding always has a soft layer to name,** which is also checked as each crack opens. Putting a diagnosis into words never panics. (diagnosis.stet)
- **A crack from sliding is "Softened by wet oil" if its soft layer was under 10% wet at 0 days,** before rounding, whichever layer had more oil. If that layer was any wetter, it's "Lean over fat" or "Covered too soon". (painting.stet, diagnosis.stet)
- **Of those two, it's "Lean over fat" if the top layer's oil was more than 3 points below the soft layer's,** before either is rounded. A layer that had dried can soak up enough oil by 0 days to pass 10%, so "Covered too soon" doesn't always mean that a longer wait would help.
- **No crack in the first ten years is put down to "Old age" or "Too much oil".** That it's "Pulled by its neighbors" instead is only tested. (painting.stet)
- **Every figure that the words give for a layer is one that the layer list gave at 0 days,** in that cell. Of a softened layer they say that it was hard, or how wet it was, and that wet oil soaked in afterward. They never say which layer hardened first, since that depends on the pigments.

### The cross-section

- **A click finds the nearest crack** within 14 pixels, or within 1.25 mm if that's farther. So a click anywhere on a drawn crack finds one, at any zoom.
- **An arrow key steps from the place last chosen by a click, a tap or an arrow,** wherever the mouse has gone since. Before any, it steps from where the cross-section begins. The brush's keys at the easel don't move that place.
- **The words and the layer list are of the cell that the crack is blamed on, or else of the clicked cell.** A crack's diagnosis, strain and strength are all from the same crack. Finding the cell under a click, and which two cells are drawn, are only tested. (section.stet, views/inspector.stet)
- **A click gives "Bare canvas." just when it finds no crack and the cell has no paint.** Only then does it list no layer. Cutting a new section never panics. (section.stet, views/inspector.stet)
- **Paint with no crack in reach says "No crack here yet."** Its strain and strength are those of a side that it shares with other paint, an uncracked one if it has any, and are left out if it shares none.
- **It keeps to the side that it found cracked,** even if other cracks are in reach. It shows a crack at just the ages when that side has one, and before then gives the side's strain and strength. That never panics if the side is in the painting, which is checked on every call. It's only tested that it remembers the side until she clicks again or starts again, and says "No crack here yet." before the crack opens. (section.stet)
- **A crack from sliding goes down through the blamed cell's top layer and no farther,** and any other through every layer. That it's then drawn to that depth is only tested. (draw/microscope.stet)

### Going to an age

- **A painting is the same at an age, by any route and beside any other.** It's just what ageing it alone, straight from 0 days, would give. That its cracks are drawn in the same places is only tested. (history.stet, exhibit.stet)
- **On the way to another age, the page goes on showing the one it had.** It says where it's going, and answers clicks and lenses at the old age. Her latest request wins. The journey waits while she's at the easel.
- **The slider and "Go to year" pause there.** A year is written in digits alone, from 0 to 300, and means the first step that's at least that old.

### Two painters

- **Two paintings are always compared at one age.** Each one's cracks, yellowing, cross-section, oil and figures come from that painting at that age. The right one is left out until it has caught up. (exhibit.stet)
- **The table says "The habits are the same." just when they are.** Which habits it lists otherwise is only tested. (halves.stet)
- **Her habits are left of the divider, and the others are right of it.** A side is named for its painter, or else is "You" on the left and "Pinned" on the right.
- **Starting, changing or ending a comparison keeps the age,** and whether it's paused, and isn't a step for Undo. Time waits while the newcomer catches up.
- **"Start again", or a change to the picture or her habits, starts both from 0 days.** The right side keeps its habits.
- **Once she has pinned her habits, the list shows their painter, or "Pinned".** She can pin again at any time. Choosing anyone else lets the pinned habits go.
- **The divider goes back to the middle when a comparison ends,** and stays where it is when the other painter changes. A click on it cuts the picture under it.
- **A newcomer finds its own nearest crack to her last click,** but one with her very habits shows the crack that hers does. Each side of the divider has the ring of its own cross-section.

### The notebook

- **A painting is noted when it's shown at 300 years,** left before right. It's listed under the ready picture that it began as, however much she changed it. Habits that are no painter's are "You", even if they were pinned, and the row gives them from the bottom layer up.
- **The same strokes and habits are noted once for each ready picture that they began as,** and a new row goes at the end. So the same strokes on a scraped Estuary and on Blank get a row each. (notes.stet)
- **"Mostly from" is the commonest cause,** or one that ties for it. (findings.stet)
- **"Width" is the mean of all the cracks' true gaps, to the nearest µm,** and is "None" just when there's no crack. A crack with no gap counts as 0. The formula for one gap is only tested, as are the notebook's other figures. (findings.stet)

### At the easel

- **Paint that misses the picture changes nothing.** A stroke may begin on the wall or the frame, and counts from where it touches the picture.
- **A finger paints once it slides or lifts by itself,** so a pinch leaves no mark.
- **Undo and Redo go through the last 1,000 changes** to the picture and the habits, including a choice of another picture or painter. Changes in a row to one layer's settings are one step, until she leaves the easel. A new change drops what could have been redone.
- **Leaving the page asks first** once she has painted, scraped or set a layer herself, or has two paintings in the notebook.

### On the screen

The first three rules are tested with the shaders' code on the CPU, and only by some pixels on the GPU.

- **A crack is drawn along each open side and no other,** and joins those that it meets.
- **No paint is drawn more than 1 mm from a place where a click lists its layer,** whatever the brush, unless a crack in reach takes the click.
- **A stroke is drawn at least nine tenths as wide as its brush,** and its edge is ragged beyond that.
- **On any screen of at least 320 pixels each way, the whole picture fits at once,** and a finger can get to every control and back. On a small phone the controls are under the picture, or beside it if the phone is held sideways and is at least 560 pixels wide. A swipe on them scrolls the page.
- **The lamp keeps clear of the zoom buttons and the slider,** so they stay usable and a drag from its middle always picks it up. If a drag or a turn of the phone would leave it on one, it moves to the nearest clear place.

## Time and memory

A copy of each painting is kept at every 60th step, until the picture or its habits change, and going back ages it again from the nearest. These figures were measured in Chromium on a 4-core machine, with nothing being drawn.

| | One painting | Two |
|-|-|-|
| Back to an age that was reached, from the farthest copy | 0.5 s | 0.85 s |
| From 0 days to 300 years, the first time | 7 s | 14 s |
| Playing to 300 years at "Fast" | 10 s | |
| WebAssembly's memory, once 300 years is reached | 180 MB | 380 MB |

While the software GPU draws, going back takes up to 0.7 s for one painting, and 1.6 s for two. Two paintings that crumble, with 34 m of cracks each, take 1.0 s and 450 MB.

## The code

It's all in site/src.

| Files | What they do |
|-|-|
| oil, film | keep the proved rules, in whole numbers |
| picture, paints, brush, habits, subjects/ | describe what was painted, as dabs of pigment |
| drying | lays the layers, and gives each its wait |
| strata, wear, splitting, painting | move the oil, turn its loss into shrinking, and choose where to try a crack |
| survey, section, diagnosis, findings, units, percent | report on a painting |
| history, exhibit | take one painting, and two together, to any age |
| engine | runs all of that as WebAssembly |
| easel, gallery, viewer | hold the page's state |
| notes, halves, viewpoint, lamp | have the rules of the notebook, the comparison, the view and the lamp |
| views/ | has the controls, the pointer, the keys and the frame loop |
| draw/ | has the shaders |

A file's tests are beside it, with the same name. The tests that read the picture's pixels are in draw/scene.tests, those of the cross-section on the page in views/cross_section.tests, and those of small screens in phones.tests. visitor.tests has the helpers for opening and reading the page, and swatches.tests has small paintings to try rules on.

The page uses Stet's look, icons, tabs, dialog, data table, gestures and undo, the divider of extra/panes, and the rules and buttons of extra/zoomable. It leaves the `Zoomable` view, which enlarges what's already drawn and takes every drag, where this canvas has to redraw its cracks sharply and be painted on. It leaves `Panes` itself, which would give each painting a canvas of its own, where here they share one frame. It leaves tooltips and shortcuts too: a pigment's name is always shown once it's chosen, and the only keys are arrows, Home and End, which belong to whatever has the focus.
