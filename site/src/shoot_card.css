/* The card keeps its height when it's empty, so that nothing below it jumps. */
.shoot-card { min-height: 14.75rem; }

.tips { display: grid; gap: 0.5rem; margin: 0; padding: 0; color: var(--muted-foreground); }
.tips li { display: flex; gap: 0.6rem; margin: 0; font-size: 0.85rem; line-height: 1.35; }
.tips :global(svg) { flex: none; margin-top: 0.15rem; color: var(--sap); }
.tips b { color: var(--foreground); font-weight: 500; }

.facts { display: flex; justify-content: space-between; gap: 0.5rem; margin: 0; }
.facts div { display: block; }
.facts dt { color: var(--muted-foreground); font-size: 0.8rem; }
.facts dd { margin: 0; font-variant-numeric: tabular-nums; }

.headings { display: flex; align-items: center; gap: 0.35rem; }
.headings > span { flex: 0 0 3rem; color: var(--muted-foreground); }
.headings button { flex: 1; }
.headings button span { display: flex; }
.refused { opacity: 0.35; }
.ties [aria-pressed="true"] { background: var(--sap); color: #2a1e08; }
.notches [aria-pressed="false"] { color: var(--notch); }
.notches [aria-pressed="true"] { background: var(--notch); color: #0b2230; }

.prune:enabled { color: var(--cut); }

/* A phone has less space between the rows, so that Prune is on the same screen as the wall. */
@media (max-width: 36rem) {
  section.shoot-card { gap: 0.3rem; padding-top: 0.35rem; }
  .shoot-card h2 { font-size: 1.05rem; }
}
