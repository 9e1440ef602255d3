/* The card keeps its height when it's empty, so that nothing below it jumps. */
.shoot-card { min-height: 13rem; }

.tips { display: grid; gap: 0.5rem; margin: 0; padding: 0; color: var(--muted-foreground); }
.tips li { display: flex; gap: 0.6rem; margin: 0; font-size: 0.85rem; line-height: 1.35; }
.tips :global(svg) { flex: none; margin-top: 0.15rem; color: var(--sap); }
.tips b { color: var(--foreground); font-weight: 500; }

.facts { display: flex; justify-content: space-between; gap: 0.5rem; margin: 0; }
.facts div { display: block; }
.facts dt { color: var(--muted-foreground); font-size: 0.8rem; }
.facts dd { margin: 0; font-variant-numeric: tabular-nums; }

.ties { display: flex; align-items: center; gap: 0.35rem; }
.ties > span { margin-inline-end: 0.4rem; color: var(--muted-foreground); }
.ties button { flex: 1; }
.ties button span { display: flex; }
.ties .blocked { opacity: 0.35; }
.ties [aria-pressed="true"] { background: var(--sap); color: #2a1e08; }

.prune:enabled { color: var(--cut); }
