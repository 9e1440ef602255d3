figure { margin: 0; padding: 0 1.25rem 0.9rem; }

figcaption {
  display: flex;
  flex-wrap: wrap;
  gap: 0.1rem 1rem;
  margin: 0 0 0.35rem;
  color: var(--muted-foreground);
  font-size: 0.8rem;
}

.length { margin-inline-end: auto; }

.upright { --ink: var(--sap); }
.slanting { --ink: #a5d66e; }
.level { --ink: #f2a1a8; }

.key::before {
  content: "";
  display: inline-block;
  width: 0.9rem;
  height: 0.3rem;
  margin-inline-end: 0.4rem;
  vertical-align: middle;
  background: var(--ink);
}

.roll {
  position: relative;
  height: clamp(3.5rem, 10vh, 6.5rem);
  overflow: hidden;
  border-radius: 6px;
  background: #ffffff0c;
}

svg { display: block; width: 100%; height: 100%; }

.note { fill: var(--ink); opacity: 0.9; transition: opacity 0.2s; }
.note.other { opacity: 0.18; }

.playhead { position: absolute; inset: 0; border-left: 2px solid #fff; background: #0003; }

@media (max-width: 52rem) {
  figure { padding-inline: 0.75rem; }
}
