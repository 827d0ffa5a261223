.notice {
  position: absolute;
  top: 50%;
  left: 50%;
  translate: -50% -50%;
  width: max-content;
  max-width: min(19em, 70%);
  margin: 0;
  padding: 0.7em 1em;
  border: 1px solid #a98d55;
  border-radius: 2px;
  background: #0b0f12ee;
  color: var(--ivory);
  font: clamp(15px, 3vmin, 26px) / 1.3 var(--font-heading);
  font-variant-numeric: lining-nums tabular-nums;
  text-align: center;
  pointer-events: none;
  user-select: none;
}

.notice span { display: block; }
