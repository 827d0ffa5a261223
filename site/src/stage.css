.stage { position: relative; grid-area: stage; overflow: hidden; background: #06101a; }
canvas { position: absolute; inset: 0; width: 100%; height: 100%; touch-action: none; }
canvas.touchable { cursor: pointer; }
.no-gpu { position: absolute; inset: 45% 1rem auto; text-align: center; }

.nameplate {
  position: absolute;
  left: clamp(5em, var(--across), 100% - 5em);
  top: clamp(1.1em, var(--down), 100% - 1.1em);
  translate: -50% -50%;
  height: auto;
  min-height: 0;
  padding: 0.1em 0.55em;
  border: 1px solid #8a6d3688;
  border-radius: 2px;
  background: #0b0f12dd;
  color: var(--ivory);
  font: clamp(8px, 1.5vmin, 15px) / 1.4 var(--font-heading);
  letter-spacing: 0.1em;
  opacity: 1;
  pointer-events: none;
  user-select: none;
}

.notice {
  position: absolute;
  top: 50%;
  left: 50%;
  translate: -50% -50%;
  width: max-content;
  max-width: min(19em, 70%);
  margin: 0;
  padding: 0.7em 1em;
  border: 1px solid #a98d55;
  border-radius: 2px;
  background: #0b0f12ee;
  color: var(--ivory);
  font: clamp(15px, 3vmin, 26px) / 1.3 var(--font-heading);
  font-variant-numeric: lining-nums tabular-nums;
  text-align: center;
  pointer-events: none;
  user-select: none;
}

.notice span { display: block; }

/* On a phone the map stays in sight, and the console scrolls under it. */
@media (max-width: 800px) and (orientation: portrait), (max-width: 639px) {
  .stage { position: sticky; top: 0; z-index: 1; }
}
