dl { display: grid; grid-template-columns: repeat(3, 1fr); gap: 14px; margin: 4px 0 10px; }
dl > div { display: flex; flex-direction: column-reverse; justify-content: flex-end; }
dt { color: var(--muted-foreground); font-size: 12px; line-height: 1.25; }
.yours dt { color: var(--ivory); font-weight: 600; }
dd { margin: 0; font: 32px / 1.15 var(--font-heading); font-variant-numeric: lining-nums tabular-nums; }

svg { display: block; width: 100%; overflow: visible; border-bottom: 1px solid var(--rule); }
line { stroke: var(--rule); stroke-dasharray: 2 3; }
text { fill: var(--muted-foreground); font-size: 10px; }
polyline { fill: none; stroke: currentColor; stroke-width: 1.3; stroke-linejoin: round; }
polyline.yours { stroke-width: 2.4; }
.axis { display: flex; justify-content: space-between; margin: 3px 0 0; color: var(--muted-foreground); font-size: 10px; }
