.nameplate {
  position: absolute;
  left: clamp(5em, var(--across), 100% - 5em);
  top: clamp(1.1em, var(--down), 100% - 1.1em);
  translate: -50% -50%;
  height: auto;
  min-height: 0;
  padding: 0.1em 0.55em;
  border: 1px solid #8a6d3688;
  border-radius: 2px;
  background: #0b0f12dd;
  color: var(--ivory);
  font: clamp(8px, 1.5vmin, 15px) / 1.4 var(--font-heading);
  letter-spacing: 0.1em;
  opacity: 1;
  pointer-events: none;
  user-select: none;
}
