/* Stet's look has a .card of its own. */
.shift-card { display: grid; flex: none; gap: 5px; padding: 10px 12px; border: 1px solid var(--direct); border-radius: 2px; outline: 0; background: #241c10; scroll-margin-bottom: 6px; }
header { display: flex; align-items: center; justify-content: space-between; }
h2 { color: var(--ivory); font: 600 22px / 1.2 var(--font-heading); letter-spacing: 0; text-transform: none; }
p { margin: 0; font-size: 13px; line-height: 1.3; }
.goal { color: var(--direct); }

.stars, .stars span { display: flex; gap: 3px; color: #8a6d36; }
.stars :global(svg) { width: 24px; height: 24px; }
.earned :global(svg) { color: var(--direct); fill: currentColor; }

dl { margin: 0; font-size: 14px; line-height: 1.4; font-variant-numeric: tabular-nums; }
dl > div { display: grid; grid-template-columns: 1fr auto 3.8em; }
dt { color: inherit; font: inherit; }
dd { margin: 0; text-align: right; }
.yours { font-weight: 600; }

.buttons { display: grid; grid-template-columns: 1fr 1fr; gap: 8px; }
