@import "stet/look";
@palette { color: #d9a441; gray: warm }

:root { --font-size: 14px; --radius: 6px; --font-heading: "Iowan Old Style", "Palatino Linotype", Palatino, Georgia, serif; }
body { margin: 0; }
main { display: grid; grid-template: minmax(0, 1fr) auto / minmax(0, 1fr) 360px; height: 100dvh; }
main > footer { position: relative; grid-area: 2 / 1; padding: 10px 16px; border-top: 1px solid var(--border); }
aside {
  grid-area: 1 / 2 / 3; display: flex; flex-direction: column; gap: 10px; padding: 14px 18px;
  overflow-y: auto; border-left: 1px solid var(--border);
}
aside > * { flex: none; }
aside p { margin: 0; }
h1 { margin: 0; font-size: 1.4rem; font-weight: 500; color: #ecd6a6; }
h2 { display: flex; justify-content: space-between; align-items: baseline; margin: 0; font-size: 1.05rem; font-weight: 500; }
h2 small { font: 12px var(--font-sans); color: var(--muted-foreground); }
section { display: grid; gap: 7px; }
[role=tab] { flex: 1; justify-content: center; }
[role=tabpanel] { display: grid; grid-template-columns: minmax(0, 1fr); gap: 14px; padding: 0; }
.spread { display: flex; }
.spread button { flex: auto; padding-inline: 4px; }
.hint { font-size: 13px; color: var(--muted-foreground); }

/* The picture takes every swipe that begins on it, so it always leaves room to scroll by. */
@media (max-width: 760px) {
  main { grid-template: min(78.64vw, 70svh) auto auto / minmax(0, 1fr); height: auto; }
  aside { grid-area: 3 / 1; border-left: 0; border-top: 1px solid var(--border); }
}

/* On a phone that's held sideways, the controls scroll past beside it. */
@media (min-width: 560px) and (max-width: 760px) and (orientation: landscape) {
  main { grid-template: auto 1fr / minmax(0, 1fr) 320px; }
  main > .stage { position: sticky; top: 0; grid-area: 1 / 1 / 3; height: 100dvh; }
  main > footer { grid-area: 1 / 2; border-top: 0; }
  aside { grid-area: 2 / 2; }
  main .progress { position: fixed; bottom: 32px; left: calc(50% - 160px); }
}

/* The painting and its lamp */
.stage { position: relative; min-height: 0; overflow: hidden; background: #1b211e; }
#painting { position: absolute; inset: 0; width: 100%; height: 100%; touch-action: none; cursor: crosshair; }
#painting:focus-visible { outline: 2px solid var(--primary); outline-offset: -2px; }
#keys { position: absolute; bottom: 10px; left: 10px; max-width: 60%; margin: 0; padding: 4px 10px; border-radius: var(--radius); background: #000c; pointer-events: none; }
#painting:not(:focus-visible) + #keys { display: none; }
.notice { position: absolute; inset: 45% 1rem auto; text-align: center; }
.lamp {
  position: absolute; display: grid; place-items: center; width: 38px; height: 38px; padding: 0;
  translate: -50% -50%; border-radius: 50%; cursor: grab; touch-action: none; color: #6b4510;
  background: radial-gradient(#fffdf2 35%, #ffd98a); box-shadow: 0 0 0 2px #b98a3c, 0 0 26px 8px #ffdf9e88;
}
.lamp:active { cursor: grabbing; }

/* Time */
.timeline { display: flex; flex-wrap: wrap; align-items: center; gap: 8px 10px; }
.timeline .centuries { position: absolute; top: 0; left: 16px; width: calc(100% - 32px); height: 20px; min-height: 0; margin: 0; translate: 0 -50%; }
.year { position: relative; display: flex; flex-flow: row nowrap; align-items: center; gap: 6px; width: auto; margin: 0 auto 0 0; }
.year label { display: flex; align-items: center; gap: 6px; white-space: nowrap; }
.year input { width: 4em; }

/* These float over the wall, so that the picture doesn't move when they come and go. */
.progress, .year p { position: absolute; bottom: 100%; margin: 0 0 16px; white-space: nowrap; pointer-events: none; }
.progress { left: 50%; translate: -50% -34px; }
.progress span, .year p { display: block; padding: 4px 10px; border-radius: var(--radius); background: #000d; }
.year p { margin-bottom: 24px; color: #ffb4a4; }
.age { min-width: 6.2em; font: 1.3rem var(--font-heading); font-variant-numeric: tabular-nums; text-align: center; }

@media (max-width: 760px) {
  .timeline .centuries { position: static; width: 100%; height: 32px; translate: none; }
  .progress { translate: -50% 0; }
  .age { min-width: 4.6em; }
  .year { flex-wrap: wrap; }
  .year p { position: static; margin: 0; padding: 0; background: none; }
}

/* The oil. The units are no taller than the heading, since a window 800 high has no room to spare. */
.account header { display: flex; justify-content: space-between; align-items: center; gap: 7px 4px; white-space: nowrap; }
.account .segmented { margin-block: -4px; padding: 2px; }
.account .segmented button { height: 24px; min-height: 0; padding: 0 6px; font-size: 12px; }
.shares { display: flex; height: 8px; overflow: hidden; border-radius: 4px; background: var(--muted); }
.in-paint { background: #e0a83e; }
.in-canvas { background: #9a6a44; }
.in-air { background: #8fb4c9; }
.account dl { display: grid; grid-template-columns: 1fr auto; gap: 1px 0; margin: 0; font-size: 13px; }
.account dt, .account dd { margin: 0; font-weight: 400; }
.account dd { text-align: right; font-variant-numeric: tabular-nums; }
.account i { display: inline-block; width: 8px; height: 8px; margin-right: 8px; border-radius: 2px; }
.account .total { margin-top: 3px; padding-top: 3px; border-top: 1px solid var(--border); }

@media (max-width: 760px) {
  .account header { flex-wrap: wrap; }
  .account .segmented { margin-block: 0; }
  .account .segmented button { height: 34px; }
}

/* The layers */
.layer { display: grid; gap: 2px; padding: 8px 10px; border: 1px solid var(--border); border-radius: var(--radius); }
.layer.in-hand { border-color: var(--primary); background: var(--muted); }
.layer-name { font-weight: 600; }
.setting { display: grid; grid-template-columns: 3.2em minmax(0, 1fr) 7em; align-items: center; gap: 8px; min-height: 24px; font-size: 13px; }
.setting > span { color: var(--muted-foreground); }
.setting input, .setting select { width: 100%; min-width: 0; min-height: 0; height: 24px; padding-block: 0; font-size: 13px; }
.setting output { text-align: right; font-variant-numeric: tabular-nums; }

/* The brush */
.pigments { display: grid; grid-template-columns: repeat(10, 1fr); gap: 5px; margin-bottom: 2px; }
.pigments button { aspect-ratio: 1; min-width: 0; min-height: 0; padding: 0; border-radius: 50%; box-shadow: inset 0 0 0 1px #fff3, inset -2px -3px 5px #0005; }
.pigments [aria-pressed=true] { outline: 2px solid var(--primary); outline-offset: 2px; }
.timeline .hint { flex: 1 1 10rem; margin: 0; }

/* The cross-section */
.inspector canvas { display: block; width: 100%; height: 140px; border-radius: var(--radius); background: #27303d; }
.strata { margin: 0; padding: 0; list-style: none; font-size: 13px; font-variant-numeric: tabular-nums; }
.strata li { display: flex; justify-content: space-between; margin: 0; }
.strata li > :first-child { color: var(--muted-foreground); }
.finding strong { color: #ecd6a6; }

/* Two painters */
.seam { position: absolute; inset: 0; overflow: clip; pointer-events: none; }
.seam .name { position: absolute; top: 8px; margin: 0 8px; padding: 2px 10px; border-radius: var(--radius); background: #000c; font-weight: 600; }
.divider { position: absolute; top: 0; bottom: 0; width: 32px; translate: -50% 0; pointer-events: auto; cursor: col-resize; outline: 0; }
.divider::before { content: ""; position: absolute; inset: 0 15px; background: #fff; box-shadow: 0 0 0 1px #0008; }
.divider::after {
  content: "‹ ›" / ""; position: absolute; top: 50%; left: 0; display: grid; place-items: center; width: 32px; height: 32px;
  translate: 0 -50%; border-radius: 50%; color: #222; background: #fff; box-shadow: 0 0 0 1px #0008; font-size: 17px; line-height: 1;
}
.divider:focus-visible::after { outline: 3px solid var(--primary); outline-offset: 1px; }
.rivals { display: flex; align-items: center; gap: 10px; white-space: nowrap; }
.rivals select { flex: 1; min-width: 0; }
.halves { display: grid; grid-auto-flow: column; grid-auto-columns: minmax(0, 1fr); gap: 12px; }
.half { display: grid; grid-template-columns: minmax(0, 1fr); align-content: start; gap: 7px; }
.pair h3 { margin: 0; font-size: 13px; font-weight: 600; }
.pair .half { gap: 4px; }
.pair canvas { height: 84px; }
.pair :is(p, dl, .strata) { font-size: 12px; line-height: 1.25; }
.pair .strata li { flex-direction: column; }
.account .pair dl { grid-template-columns: 1fr; font-size: 12px; }
.account .pair dd.total { margin: 0; padding: 0; border: 0; }
.comparison { grid-template-columns: minmax(0, 1fr); }
.comparison table { width: 100%; table-layout: fixed; }
.comparison :is(th, td) { height: auto; padding: 3px 4px; font-size: 13px; white-space: normal; }
.comparison th:first-child { width: 38%; }

/* The legends, whose colors match draw/false_color.stet */
.legend { display: flex; align-items: center; gap: 8px; }
.legend i { flex: 1; height: 8px; border-radius: 4px; }
.oil-scale { background: linear-gradient(90deg, #1fb09c, #ffb81f); }
.strain-scale { background: linear-gradient(90deg, #141a4a, #b8356b 68%, #ffe27a); }

/* The notebook */
.notebook { display: grid; gap: 14px; grid-template-columns: minmax(0, 1fr); width: min(940px, 94vw); max-width: none; }
.notebook > button { justify-self: end; }
.own-habits { display: block; min-width: 13.5em; white-space: normal; color: var(--muted-foreground); }
