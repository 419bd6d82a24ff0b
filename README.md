# Three Centuries of Cracks

A small oil painting hangs under a slanting lamp, and three hundred years pass in about a minute. Oil seeps between its layers and into the canvas, and the air hardens it from the top down. The paint wrinkles, yellows and shrinks, and each cell pulls on its neighbors until it splits.

- **Choose a picture and a painter.** A careful, a hasty, a reckless, an oily and a stingy painter each age differently. The notebook compares them.
- **Go to any age,** forward or back, by the slider or by typing a year.
- **Put two painters side by side.** "Compare with" ages the same picture twice, on either side of a divider. Pin your habits, change one, and see what it does.
- **Paint your own,** in three layers with ten pigments. Set each layer's oil and depth, and how long it dries before it's covered. For a quick disaster, put lean white over rich, wet vermilion.
- **Drag the lamp** to rake the surface with light, and scroll or pinch to look closely.
- **Click any crack** for a cross-section, which says when it opened and why.
- **Read where the oil is,** in percent, microliters or picoliters.
- **Look at the oil or the strain** in false color, or at the picture when it was new.
- **Without a mouse,** Tab to the picture. The arrow keys move the cross-section, or the brush, which paints while Shift is held. They move the slider and the divider too, and Home and End take those to either end.

It's written in Stet, and needs a browser that has WebGPU. Nothing is saved, so a reload or a crash loses her work. The page asks before it's left with work in it.

    stet run      # serves it at http://127.0.0.1:8080
    stet prove    # proves the claims
    stet test     # runs the tests, which takes some minutes since the GPU is drawn in software

## The rules that it keeps

The picture is about 29,000 six-sided cells, and some of them lie under the frame. A crack runs along the side that two cells share, so each side has its own strain, and its strength is that of the weaker cell. Time goes in 1,200 steps from "0 days", which is when the top layer goes on, at each place.

The rules below are proved, but for the parts that each calls tested. Two gaps apply to them all:

- The proofs stop short of the screen. That the page passes on her picture, habits and clicks, and shows each answer in the right place and words, is only tested.
- They say that an answer is right, and not that one comes. That the work finishes without a panic is only tested, unless a rule says otherwise.

### Time

- **A painting is the same at an age, by any route and beside any other.** It's just what ageing it alone, straight from 0 days, would give. (history.stet, exhibit.stet)
- **Two paintings are always compared at one age.** Each one's cracks, yellowing, cross-section, oil and figures come from that painting at that age. The right one is left out until it has caught up. (exhibit.stet)

### Oil

- **Oil is counted exactly.** The picoliters in the paint, in the canvas and lost to the air always add up to "Brushed on". Ageing adds no oil, the air gives none back, and none gets into a layer where that has no paint. What the cells have each lost adds up to what's in the air. (oil.stet, strata.stet, painting.stet, survey.stet)
- **"Brushed on" is the oil that the finished layers were laid with.** Where strokes overlap in one layer only the last counts, so another stroke can lower it. Which stroke covers which cell, and that its paint goes in the right layer, are only tested. (painting.stet, picture.stet)
- **Rounding makes no oil and loses none.** In every unit, the first three figures add up to the fourth, and none is negative. None is as much as one percentage point, or 0.1 microliters, from the true one. Picoliters aren't rounded, and with nothing brushed on all four are 0. That the oil adds up before it's rounded is checked on every call, and that each figure is the nearest possible is only tested. (units.stet)
- **In percent, "Lost to the air" reads just as that painting's "Oil lost" does.** (views/figures.stet)

### Cracks

- **A cell cracks only when its strain exceeds its strength,** and the crack keeps those two figures from that moment. A crack never closes, and is counted once. A side may stay overstrained for a step, but only if another cracked in that step. The formulas for strain and strength, and which overstrained side goes first, are only tested. (film.stet, splitting.stet, painting.stet)
- **Strain is never passed across an open crack,** though it can go round the tip. An open side has no strain, and nothing beyond a cell's cracks changes that cell's strains or its next move. That's proved of one cell and one move, and tested of a whole island of paint as it slides and splits. (film.stet)
- **A cell's shrinking, grip and strength come from its own layers and wear,** and never its neighbors'. They're worked out at 0 days and at every third step, and don't change in between. Their formulas are only tested. (painting.stet)

### Why it cracked

A crack "from sliding" is one where the top layer slid on wet paint. Its "soft layer" is the one below that held the most wet oil at 0 days. Whether a crack came from sliding, and how a layer's percentages are worked out, are only tested.

- **Each crack has one diagnosis, which never changes.** It's dated the day that the crack opened, and blames whichever cell beside it had shrunk more. It gives that cell's top layer and soft layer as they were at 0 days. (painting.stet, diagnosis.stet, strata.stet)
- **No crack is put down to "Covered too soon" or "Lean over fat" if its soft layer was under 10% wet at 0 days,** and none is put down to "Softened by wet oil" if that layer was any wetter. A layer that had dried can soak up enough oil by 0 days to pass 10%, so "Covered too soon" doesn't always mean that a longer wait would help. (painting.stet, diagnosis.stet)
- **No crack in the first ten years is put down to "Old age" or "Too much oil".** (painting.stet)
- **A crack from sliding always has a soft layer to name,** which is also checked as each crack opens. Putting a diagnosis into words never panics. (diagnosis.stet)

### The cross-section

- **Its layer list is of the cell that its crack is blamed on, or else of the clicked cell.** A crack's diagnosis, strain and strength are all from the same crack. Finding the cell under a click and the nearest crack, and which two cells are drawn, are only tested. (section.stet, views/inspector.stet)
- **A click gives "Bare canvas." just when it finds no crack and the cell has no paint.** Only then does it list no layer. Cutting a new section never panics. (section.stet, views/inspector.stet)
- **It keeps to the side that it found cracked.** Given that side, it shows a crack at just the ages when the side has one, and before then gives the side's strain and strength. That never panics if the side is in the painting, which is checked on every call. That it remembers the side from one age to the next, and its heading before the crack opens, are only tested. (section.stet)
- **A crack from sliding goes down through the blamed cell's top layer and no farther,** and any other through every layer. That it's then drawn to that depth is only tested. (draw/microscope.stet)

### The notebook and the table

- **"Mostly from" is the commonest cause,** or one that ties for it. (findings.stet)
- **"Width" is within half a µm of the mean of all the cracks' gaps,** and is "None" just when there's no crack. The formula for one gap is only tested. (findings.stet)
- **The same picture with the same habits is never noted twice,** and a new one goes at the end. That's proved only of pictures that began as the same ready picture: the same strokes on a scraped Estuary and on Blank get a row each. When a painting is noted is only tested. (notes.stet)
- **The table says "The habits are the same." just when they are.** Which habits it lists otherwise is only tested. (halves.stet)

### Only tested

- That a journey to another age ends, and how soon.
- How fast oil seeps and hardens, and so that any of it does.
- That at each place, each layer dries for just its own wait before it's covered, whatever is painted elsewhere. Every choice of three waits is tried, with each layer painted or left out, and so is patchy paint. A spot's oil is compared to the picoliter with and without faraway paint.
- That air hardens the top first. Of wet coats of one pigment, of any depth and richness, the top one leads until it's half hard. Whatever the pigments, each coat keeps air from those below.
- How much paint shrinks, and how strong it is. So it's only tested that cracks do appear, and that lean over fat cracks early.
- That a crack is drawn along each open side and no other, and joins those that it meets. That's checked side by side with the shaders' code on the CPU, and only by a few pixels on the GPU.
- That paint is drawn within 1 mm of its cells. That's checked with the shaders' code on the CPU, for brushes of any width and for the ready pictures, and round two wide strokes on the GPU.
- What the lenses measure, wrinkles, yellowing and the notebook's other figures.
- The rest of how a crack's cause is chosen, and its words.
- That a click anywhere on a drawn crack finds one, at any zoom.
- All that's under "At the easel" below, the rest of "At any age", "Two painters", "Where the oil is" and "On the screen", and the keys. That includes that a choice of unit changes nothing else, though no code outside views/account.stet can read it.
- All that the page shows, and how it passes clicks and time to the painting. Tests look in the picture for the paint, the frame, the lamp's light, cracks, wrinkles, yellowing, the false colors, a brushstroke and the cross-section, and read the text back.

The rates are made up to behave as conservators say that paint does, and aren't measurements. The layers crack as one film, from 0 days, so how deep a crack is drawn follows from its cause. Cracks are drawn wider than they are. It has only been run on Chromium's software GPU.

## How the paint behaves

- **At each place, the top layer goes on at 0 days.** Each layer under it has dried for just its own wait when the next layer at that place covers it. So a wait counts only where that paint gets covered. This is a simplification: a real painter lays a whole layer at once, and the part that she leaves uncovered goes on drying, and may crack, while she works elsewhere.
- **During a wait, oil seeps sideways only among the places that are waiting,** and into the bare canvas that's nearest them. From 0 days it seeps everywhere.
- **A quick pigment may harden under a slow one,** such as lead white under bitumen, as it does in real paint.
- **Wet oil may seep across a crack,** in every layer, since oil isn't strain. That can change how much the far side shrinks later.
- **Shearing and squeezing count as strain,** just as pulling does. So a few cracks open with no gap.

## At the easel

- **Paint that misses the picture changes nothing.** A stroke may begin on the wall or the frame, and counts from where it touches the picture.
- **No paint is drawn more than 1 mm from a place where a click lists its layer,** whatever the brush, unless a crack in reach takes the click. So the Estuary's rigging, which is finer than a cell, has some breaks in it.
- **A stroke is drawn at least nine tenths as wide as its brush,** and its edge is ragged beyond that.
- **A finger paints once it slides or lifts by itself,** so a pinch leaves no mark.
- **Undo and Redo go through the last 1,000 changes** to the picture and the habits, including a choice of another picture or painter. Changes in a row to one layer's settings are one step, until she leaves the easel. A new change drops what could have been redone.
- **Leaving the page asks first** once she has painted, scraped or set a layer herself, or has two paintings in the notebook.
- **"Still wet" is a forecast for an ordinary pigment on bare canvas.** Slow pigments will be wetter.

## At any age

- **An age's cracks are drawn in the same places, however she got there.**
- **On the way to another age, the page goes on showing the one it had.** It says where it's going, and answers clicks and lenses at the old age. Her latest request wins. The journey waits while she's at the easel.
- **The slider and "Go to year" pause there.** A year is written in digits alone, from 0 to 300, and means the first step that's at least that old.

A copy of each painting is kept at every 60th step, until the picture or its habits change, and going back ages it again from the nearest. These were measured in Chromium on a 4-core machine, with nothing being drawn. While its software GPU draws, an age that was reached takes up to 0.7 s alone, and 1.6 s for two. Neither time nor memory has been measured on a real phone.

| | One painting | Two |
|-|-|-|
| Back to an age that was reached, from the farthest copy | 0.5 s | 0.85 s |
| From 0 days to 300 years, the first time | 7 s | 14 s |
| Playing to 300 years at "Fast" | 10 s, as it was without the copies | |
| WebAssembly's memory, once 300 years is reached | 180 MB, where it was 30 to 40 | 380 MB |

Two paintings that crumble, with 34 m of cracks each, take 1.0 s and 450 MB.

## Two painters

- **Her habits are left of the divider, and the others are right of it.** A side is named for its painter, or else is "You" on the left and "Pinned" on the right.
- **Starting, changing or ending a comparison keeps the age,** and whether it's paused, and isn't a step for Undo. Time waits while the newcomer catches up.
- **"Start again", or a change to the picture or her habits, starts both from 0 days.** The right side keeps its habits.
- **Once she has pinned her habits, the list shows their painter, or "Pinned".** She can pin again at any time. Choosing anyone else lets the pinned habits go.
- **The divider goes back to the middle when a comparison ends,** and stays where it is when the other painter changes. A click on it cuts the picture under it.
- **A newcomer finds its own nearest crack to her last click,** but one with her very habits shows the crack that hers does. Each side of the divider has the ring of its own cross-section.

## Where the oil is

- **The four lines are in percent at first,** as whole shares of that painting's own "Brushed on". They can also be in microliters, to one decimal place, or in picoliters, which are exact. With nothing brushed on, all four are 0%, 0.0 or 0.
- **The first three lines add up to the fourth, in every unit.** Each is rounded to the nearest figure, unless they then wouldn't add up. In that case the paint or the canvas, whichever was nearer to halfway, is rounded the other way. So at 2 years Hasty's Estuary has 83%, 6% and 11%, though its canvas holds 6.63%, since 7% would make 101%.
- **No figure is as much as one percentage point, or 0.1 microliters, from the true one.**
- **In percent, "Lost to the air" is the "Oil lost" of the table and the notebook.** A share that's exactly halfway goes whichever way it does there.
- **One choice serves both painters, takes effect at once, and stays until she chooses again or reloads.** It changes nothing about a painting, its age or its cross-section. It isn't a step for Undo, and doesn't count as work when she leaves.

## On the screen

- **On any screen of at least 320 pixels each way, the whole picture fits at once,** and a finger can get to every control and back. On a small phone the controls are under the picture, or beside it if the phone is held sideways and is at least 560 pixels wide. A swipe on them scrolls the page.
- **The lamp keeps clear of the zoom buttons and the slider,** so they stay usable and a drag from its middle always picks it up. If a drag or a turn of the phone would leave it on one, it moves to the nearest clear place.

## In the notebook

- **A painting is noted when it's shown at 300 years,** left before right, unless the same strokes with the same habits have been noted before.
- **A painting is listed under the ready picture that it began as,** however much she changed it. Habits that are no painter's are "You", even if they were pinned, and the row gives them from the bottom layer up.
- **"Width" is the mean of all the cracks' true gaps,** to the nearest µm. A crack with no gap counts as 0.

## What the cross-section says

- **A click finds the nearest crack** within 14 pixels, or within 1.25 mm if that's farther.
- **An arrow key steps from the place last chosen by a click, a tap or an arrow,** wherever the mouse has gone since. Before any, it steps from where the cross-section begins. The brush's keys at the easel don't move that place.
- **It keeps to the crack that it found,** until she clicks again or starts again. At an age before that opened it says "No crack here yet.", with the strain and strength of that same side, even if other cracks are in reach.
- **The words and the layer list describe the same cell.** At a crack, that's whichever of the two beside it had shrunk more when it opened. Elsewhere it's the cell that was clicked.
- **"Bare canvas" means that the clicked cell has no paint.** Paint with no crack in reach says "No crack here yet." Its strain and strength are those of a side that it shares with other paint, an uncracked one if it has any, and are left out if it shares none.
- **Every figure that the words give for a layer is one that the list gave at 0 days,** in that cell.
- **A crack from sliding on wet paint names the soft layer.** Of the layers under the top one, that's the one that held the most wet oil at 0 days, or the upper one in a tie. The words don't say which layer hardened first, since that depends on the pigments.
- **Its cause is "Softened by wet oil" if the soft layer was under 10% wet at 0 days,** before rounding, whichever layer had more oil. The words say that it was hard, or how wet it was, and that wet oil soaked in afterward. Otherwise the cause is "Lean over fat" if the top layer's oil was more than 3 points below the soft layer's, before either is rounded, and "Covered too soon" if it wasn't.
- **A crack in the first ten years is never "Old age" or "Too much oil".** Where it would be, it's "Pulled by its neighbors", which is drawn through every layer as those are.

## The code

It's all in site/src.

| Files | What they do |
|-|-|
| oil, film | keep the proved rules, in whole numbers |
| strata, wear, splitting, painting | move the oil, turn its loss into shrinking, and choose where to try a crack |
| picture, paints, brush, habits, subjects/ | describe what was painted, as dabs of pigment |
| survey, section, diagnosis, findings, units | report on a painting |
| history, exhibit | take one painting, and two together, to any age |
| engine | runs all of that as WebAssembly |
| easel, gallery, notes, halves, viewpoint, views/ | hold the page's state and its controls |
| draw/ | has the shaders |

The brushstrokes are drawn once into a texture. So in a test, let a frame pass after the picture or the other painter changes, before you turn `set_gpu_drawing` off.

The page uses Stet's look, icons, tabs, dialog, data table, gestures and undo, the divider of extra/panes, and the rules and buttons of extra/zoomable. It leaves the `Zoomable` view, which enlarges what's already drawn and takes every drag, where this canvas has to redraw its cracks sharply and be painted on. It leaves `Panes` itself, which would give each painting a canvas of its own, where here they share one frame. It leaves tooltips and shortcuts too: a pigment's name is always shown once it's chosen, and the only keys are arrows, Home and End, which belong to whatever has the focus.
