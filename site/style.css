@import "stet/look";
@palette { color: #d9a441; gray: warm }

:root { --font-size: 14px; --radius: 6px; --font-heading: "Iowan Old Style", "Palatino Linotype", Palatino, Georgia, serif; }
body { margin: 0; }
main { display: grid; height: 100dvh; }

/* The painting and its lamp */
.stage { position: relative; min-height: 0; overflow: hidden; background: #1b211e; }
#painting { position: absolute; inset: 0; width: 100%; height: 100%; touch-action: none; }
.notice { position: absolute; inset: 45% 1rem auto; text-align: center; }
.lamp {
  position: absolute; display: grid; place-items: center; width: 38px; height: 38px; padding: 0;
  translate: -50% -50%; border-radius: 50%; cursor: grab; touch-action: none; color: #6b4510;
  background: radial-gradient(#fffdf2 35%, #ffd98a); box-shadow: 0 0 0 2px #b98a3c, 0 0 26px 8px #ffdf9e88;
}
.lamp:active { cursor: grabbing; }
