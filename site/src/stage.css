.stage { position: relative; overflow: hidden; user-select: none; }

.stage svg {
  position: absolute;
  inset: 0;
  width: 100%;
  height: 100%;
  will-change: transform;
}

.stage .tree { filter: drop-shadow(4px 7px 3px #0007); }

@media (max-width: 52rem) {
  .stage { aspect-ratio: 1120 / 760; max-height: 75dvh; width: 100%; }
}

/* A phone has less sky, so that Prune is on the same screen as the wall. */
@media (max-width: 36rem) {
  .stage { aspect-ratio: 1120 / 700; }
}
