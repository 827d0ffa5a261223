.strip {
  grid-area: strip;
  display: grid;
  grid-template-columns: auto minmax(0, 500px) auto auto;
  align-items: center;
  justify-content: space-between;
  gap: 10px 20px;
  padding: 10px 20px;
  border-top: 1px solid var(--rule);
  background: linear-gradient(#211a12, var(--panel));
}

select { min-width: max-content; }
.field { container-type: inline-size; }
.lamps { display: grid; grid-auto-flow: column; grid-auto-columns: 1fr; gap: 4px; }
.key { display: grid; grid-template-columns: repeat(4, 1fr); margin: 6px 0 0; padding: 0; font-size: 12px; }
.key li { display: flex; align-items: center; gap: 5px; margin: 0; color: var(--muted-foreground); white-space: nowrap; }
.key i { flex: none; width: 9px; border: 0; }
.stepper { display: flex; align-items: center; }
.size { width: 4.8em; text-align: center; }

i { aspect-ratio: 1; border: 1.5px solid #9c7c40; border-radius: 50%; background: var(--lamp); }
i.direct { --lamp: var(--direct); }
i.detour { --lamp: var(--detour); }
i.reserved { --lamp: var(--reserved); }
i.idle { --lamp: var(--idle); }
i.absent { --lamp: #060504; border-color: #352b1a; }

.lamps :is(.direct, .detour, .reserved) {
  background: radial-gradient(circle at 45% 40%, #fff, var(--lamp) 50%);
  box-shadow: 0 0 8px -1px var(--lamp);
}

.lamps .waiting { border: 1.5px dashed var(--ivory); box-shadow: none; opacity: 0.6; }

@container (max-width: 310px) {
  .lamps { gap: 2px; }
  .key { grid-template-columns: 1fr 1fr; }
}

@media (max-width: 1100px) {
  .strip { grid-template-columns: 1fr auto auto; }
  select { justify-self: start; width: auto; }
  .field { grid-area: 2 / 1 / 3 / 4; }
}

/* The name and the buttons don't fit on one line, so the stepper's go on each side of the lamps. */
@media (max-width: 520px), (min-width: 640px) and (max-width: 800px) and (orientation: landscape),
  (min-width: 801px) and (max-width: 860px) {
  .strip {
    grid-template: "name name size undo" "fewer field field more" / auto minmax(0, 1fr) auto auto;
    gap: 6px;
    padding: 8px 10px;
  }

  select { grid-area: name; width: 100%; }
  .undo { grid-area: undo; }
  .field { grid-area: field; }
  .stepper { display: contents; }
  .stepper > :first-child { grid-area: fewer; }
  .stepper > :last-child { grid-area: more; }
  .size { grid-area: size; width: 4em; white-space: nowrap; }
}

/* Beside the name there's room only for Undo, so the size goes over the lamps. */
@media (max-width: 359px), (min-width: 640px) and (max-width: 699px) and (orientation: landscape) {
  .strip { grid-template: "name name undo" "fewer size more" "fewer field more" / auto minmax(0, 1fr) auto; row-gap: 4px; }
  .size { justify-self: center; line-height: 1; }
}
