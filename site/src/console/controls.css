.controls { display: grid; gap: 10px; }
.buttons { display: grid; grid-template-columns: 1fr 1fr; gap: 8px; }
.buttons :global(button) { padding-inline: 4px; white-space: nowrap; }
.slider { display: grid; grid-template-columns: 1fr auto; gap: 2px; }
.slider input { grid-column: 1 / -1; width: 100%; }
.setting { color: var(--direct); font-variant-numeric: tabular-nums; }
.reserve .setting { color: var(--reserved); }
.reserve input { accent-color: var(--reserved); }
