.shift { display: grid; flex: none; gap: 2px; outline: 0; scroll-margin-bottom: 6px; }

.timetable { position: relative; height: 52px; font-size: 12px; line-height: 17px; }
.timetable p { position: absolute; margin: 0; border-radius: 2px; text-align: center; white-space: nowrap; }
.calm { background: #4a3b20; color: var(--ivory); }
.rush { background: #8c2413; color: var(--ivory); }
.news { top: 19px; background: #e4d3ab; color: #2a2012; }

.scale span { position: absolute; bottom: 0; translate: -50%; color: var(--muted-foreground); font-size: 10px; line-height: 13px; white-space: nowrap; }
.scale :first-child { translate: 0; }
.scale :last-child { translate: -100%; }
.now { position: absolute; top: -2px; width: 3px; height: 40px; translate: -50%; background: var(--yours); box-shadow: 0 0 0 1px var(--panel); }

dl { display: flex; justify-content: space-between; gap: 8px; margin: 0; }
dl > div { display: flex; flex-direction: column-reverse; justify-content: flex-end; }
dt { color: var(--muted-foreground); font-size: 12px; line-height: 1.25; }
dd { margin: 0; color: var(--ivory); font: 24px / 1 var(--font-heading); font-variant-numeric: lining-nums tabular-nums; }
.yours dd { color: var(--yours); }
