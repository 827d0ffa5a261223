.controls { display: grid; gap: 10px; }
.slider { display: grid; grid-template-columns: 1fr auto; gap: 2px; }
.slider input { grid-column: 1 / -1; width: 100%; }
.setting { color: var(--direct); font-variant-numeric: tabular-nums; }
.reserve .setting { color: var(--reserved); }
.reserve input { accent-color: var(--reserved); }
