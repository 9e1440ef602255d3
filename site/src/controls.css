.controls {
  display: flex;
  flex-wrap: wrap;
  align-items: center;
  gap: 0.6rem 1rem;
  padding: 0.75rem 1.25rem;
}

.controls button { min-height: 2.6rem; padding-inline: 1rem; font-size: 1rem; }
.play { min-width: 6.5rem; }

.vigor { display: inline-flex; gap: 3px; margin-inline-start: 0.3rem; }

.vigor i {
  width: 0.6rem;
  height: 0.6rem;
  border-radius: 80% 0;
  background: var(--bud);
}

.advice { flex: 1 1 18rem; margin: 0; color: var(--muted-foreground); line-height: 1.35; }

@media (max-width: 52rem) {
  .controls { gap: 0.5rem; padding: 0.6rem 0.75rem 0.4rem; }
  .controls button { flex: 1 1 auto; padding-inline: 0.6rem; }
  .play { min-width: 5.5rem; }
  .advice { flex-basis: 100%; min-height: 2.7em; font-size: 0.9rem; }
}
