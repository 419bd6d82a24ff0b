# Three Centuries of Cracks

A small oil painting hangs under a slanting lamp, and three hundred years pass in about a minute. Oil seeps between its layers and into the canvas, and the air hardens it from the top down. The paint wrinkles, yellows and shrinks, and each cell pulls on its neighbors until it splits.

- **Choose a picture and a painter.** A careful, a hasty, a reckless, an oily and a stingy painter each age differently. The notebook compares them.
- **Paint your own,** in three layers with ten pigments. Set each layer's oil and depth, and how long it dries before it's covered. For a quick disaster, put lean white over rich, wet vermilion.
- **Drag the lamp** to rake the surface with light, and scroll or pinch to look closely.
- **Click any crack** for a cross-section, which says when it opened and why.
- **Look at the oil or the strain** in false color, or at the picture when it was new.

It's written in Stet, and needs a browser that has WebGPU. Nothing is kept after a reload.

    stet run      # serves it at http://127.0.0.1:8080
    stet prove    # proves the claims
    stet test     # runs the tests, which takes some minutes since the GPU is drawn in software

## The rules that it keeps

The picture is about 29,000 six-sided cells. A crack runs along the side that two of them share, so each side has its own strain, and its strength is that of the weaker cell. These rules are proved, for calls that return:

- **Oil is counted exactly.** The picoliters in the paint, in the canvas and lost to the air always add up to what was brushed on. Ageing adds no oil, and the air gives none back. (oil.stet, painting.stet)
- **A cell cracks only when its strain exceeds its strength.** A side that's tried opens if that's so, and not otherwise. Neither sliding nor shrinking opens one, and a crack never closes. (film.stet)
- **Strain is never passed across an open crack.** An open side has no strain. However the paint beyond a cell's cracks is changed, that cell's strains and its next move stay exactly the same. Strain can still go round a crack's tip, and wet oil can still seep under a crack. (film.stet)
- **No crack in the first ten years is put down to "Old age" or "Too much oil".** (painting.stet)
- **A cross-section is headed "Bare canvas." just when it shows no crack and lists no layer.** That it lists the right cell is only tested. (views/inspector.stet)

These are only tested:

- How much oil a brush lays down, and how fast it seeps and hardens, including that the top hardens first.
- How much paint shrinks, how strong it is, and which sides are tried. So it's only tested that cracks do appear, and that lean over fat cracks early.
- Wrinkles, yellowing and the notebook.
- The rest of how a crack's cause is chosen, and its words and figures. The search for the wettest layer under another is proved (strata.stet), but not that it's given the right cell and day.
- All that the page shows. Tests look in the picture for the paint, the frame, the lamp's light, cracks, wrinkles, yellowing, the false colors, a brushstroke and the cross-section, and read the text back.

The rates are made up to behave as conservators say that paint does, and aren't measurements. The layers crack as one film, from the day that the last is laid, so how deep a crack is drawn follows from its cause. Cracks are drawn wider than they are. It has only been run on Chromium's software GPU.

## What the cross-section says

- **The words and the layer list describe the same cell.** At a crack, that's whichever of the two beside it had shrunk more when it opened. Elsewhere it's the cell that was clicked.
- **"Bare canvas" means that the clicked cell has no paint.** Paint with no crack in reach says "No crack here yet." Its strain and strength are those of a side that it shares with other paint, an uncracked one if it has any, and are left out if it shares none.
- **Every figure that the words give for a layer is one that the list gave at 0 days,** in that cell.
- **A crack from sliding on wet paint names the soft layer.** Of the layers under the top one, that's the one that held the most wet oil at 0 days, or the upper one in a tie. The cause is "Lean over fat" if the top layer's oil was more than 3 points below the soft layer's, before either is rounded, and otherwise "Covered too soon". If the soft layer was hard then, the words say so, and that wet oil soaked in afterward.
- **A crack in the first ten years is never "Old age" or "Too much oil".** Where it would be, it's "Pulled by its neighbors", which is drawn through every layer as those are.

## The code

It's all in site/src.

| Files | What they do |
|-|-|
| oil, film | keep the proved rules, in whole numbers |
| strata, wear, splitting, painting | move the oil, turn its loss into shrinking, and choose where to try a crack |
| picture, paints, brush, habits, subjects/ | describe what was painted, as dabs of pigment |
| survey, section, diagnosis, findings | report on a painting |
| engine | runs all of that as WebAssembly |
| easel, gallery, viewpoint, views/ | hold the page's state and its controls |
| draw/ | has the shaders |

The brushstrokes are drawn once into a texture. So in a test, let a frame pass after the picture changes, before you turn `set_gpu_drawing` off.

The page uses Stet's look, icons, tabs, dialog, data table, gestures and undo, and the rules and buttons of extra/zoomable. It leaves the `Zoomable` view, which enlarges what's already drawn and takes every drag, where this canvas has to redraw its cracks sharply and be painted on. It leaves tooltips and shortcuts too: a pigment's name is always shown once it's chosen, and there are no commands beyond the buttons.
