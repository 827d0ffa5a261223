.stage { position: relative; grid-area: stage; overflow: hidden; background: #06101a; }
.no-gpu { position: absolute; inset: 45% 1rem auto; text-align: center; }

/* On a phone the map stays in sight, and the console scrolls under it. */
@media (max-width: 800px) and (orientation: portrait), (max-width: 639px) {
  .stage { position: sticky; top: 0; z-index: 1; }
}
