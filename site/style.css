@import "stet/look";
@palette { color: #e2b25a; gray: warm }

:root {
  --font-heading: "Iowan Old Style", Palatino, Georgia, serif;
  --font-size: 14px;
  --radius: 4px;
  --panel: #14110e;
  --rule: #4a3b20;
  --ivory: #f1e4c6;
  --yours: #8fdcff;

  /* The map has the same colors, in picture/colors.stet. */
  --direct: #ffc661;
  --detour: #ad8bff;
  --reserved: #3fe0c5;
  --idle: #3a4a60;
}

/* Fingers can scroll but not zoom, since a page can't undo a zoom for the next visitor. Each box
   that scrolls says so, in case a browser doesn't pass it down. */
html, .console { touch-action: pan-x pan-y; }

body { margin: 0; background: var(--panel); }

.exhibit {
  display: grid;
  grid-template: "stage console" minmax(0, 1fr) "strip console" auto / minmax(0, 1fr) 340px;
  height: 100dvh;
  background: var(--panel);
}

.console {
  grid-area: console;
  display: flex;
  flex-direction: column;
  gap: 14px;
  padding: 18px 20px;
  overflow-y: auto;
  border-left: 1px solid var(--rule);
}

/* A shift's panel and its card come after the controls, which then don't move as those come and go. */
.shift, .shift-card, .scoreboard, .console footer { order: 1; }

.console footer { display: flex; align-items: center; justify-content: space-between; gap: 10px; margin-top: auto; }
.console footer button { flex: none; }
.hint { margin: 0; color: var(--muted-foreground); font-size: 12px; }

hgroup p, h2 {
  margin: 0;
  color: #bfa36c;
  font: 11px / 1.4 var(--font-sans);
  letter-spacing: 0.12em;
  text-transform: uppercase;
}

h1 { margin: 0; color: var(--ivory); font-size: 30px; font-weight: 400; }

@media (max-height: 760px) {
  .console { gap: 7px; padding-block: 8px; }
  hgroup p { display: none; }
}

/* This is just tall enough for a shift's panel or its card, with the figures and the footer. The
   spacing is the same without them, so that the controls don't move as they come and go. */
@media (min-width: 801px) and (min-height: 761px) and (max-height: 900px) {
  .console { gap: 7px; padding-block: 8px 0; scroll-padding-bottom: 64px; }
  .console .controls { gap: 6px; }
  .console footer { position: sticky; bottom: 0; padding-bottom: 6px; background: var(--panel); }
  :is(.shift, .shift-card) ~ .scoreboard dl { margin-block: 0; }
  :is(.shift, .shift-card) ~ .scoreboard dd { font-size: 26px; }
  .shift ~ .scoreboard .chart { margin-top: 8px; }
  .shift-card ~ .scoreboard .chart { display: none; }
}

@media (max-width: 800px) and (orientation: portrait), (max-width: 639px) {
  /* The map stays in sight, so a control that gets the focus has to be scrolled clear of it. */
  :root { --map-height: min(110vw, 50dvh); scroll-padding-top: calc(var(--map-height) + 6px); }
  .exhibit { grid-template: "stage" var(--map-height) "strip" auto "console" auto / minmax(0, 1fr); height: auto; }
  .console { border-left: 0; }
}

/* On a phone, the figures come before the controls, so that they're in sight as a rush starts. */
@media (max-width: 460px) {
  /* The map leaves 470px for everything down to the rush button, unless it would get too small. */
  :root { --map-height: min(110vw, 50dvh, max(100dvh - 470px, 290px)); }
  .console { gap: 7px; padding: 2px 10px 12px; }
  hgroup p { display: none; }
  h1 { font-size: 24px; }
  .scoreboard { display: contents; }
  .controls, .chart { order: 1; }

  /* In a shift, its panel and the reserve take the place of the title and the figures. */
  .shift, .shift-card { order: -2; }
  .shift ~ .controls { display: contents; }
  .shift ~ .controls .reserve { order: -1; }
  .console:has(.shift) .placard { order: -1; }
  .console:has(.shift) hgroup { position: absolute; clip-path: inset(50%); }
}
