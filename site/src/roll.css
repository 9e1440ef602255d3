figure { margin: 0; padding: 0 1.25rem 0.9rem; }

figcaption {
  display: flex;
  flex-wrap: wrap;
  gap: 0.1rem 1rem;
  margin: 0 0 0.35rem;
  color: var(--muted-foreground);
  font-size: 0.8rem;
}

.length { margin-inline-end: auto; }

.upright { --ink: var(--sap); }
.slanting { --ink: #a5d66e; }
.level { --ink: #f2a1a8; }

.key::before {
  content: "";
  display: inline-block;
  width: 0.9rem;
  height: 0.3rem;
  margin-inline-end: 0.4rem;
  vertical-align: middle;
  background: var(--ink);
}

.staff { position: relative; padding-left: 2.5rem; }

.pitch {
  position: absolute;
  inset-inline: 0;
  display: flex;
  align-items: center;
  gap: 0.15rem;
  translate: 0 -50%;
  color: var(--muted-foreground);
  font-size: 0.7rem;
  line-height: 1;
}

.pitch::after { content: ""; flex: 1; border-top: 1px solid #ffffff1c; }

/* The wires are too close for one column of names, so the Ds and the As have one each. */
.pitch:nth-child(even) { left: 1.2rem; }

.roll {
  position: relative;
  height: clamp(3.5rem, 10vh, 6.5rem);
  overflow: hidden;
  border-radius: 6px;
  background: #ffffff0c;
}

svg { display: block; width: 100%; height: 100%; }

.note { fill: var(--ink); opacity: 0.9; transition: opacity 0.2s; }
.note.other { opacity: 0.18; }

.playhead { position: absolute; inset: 0; border-left: 2px solid #fff; background: #0003; }

@media (max-width: 52rem) {
  figure { padding-inline: 0.75rem; }
}

/* A phone has a lower roll, so that Prune is on the same screen as the wall. */
@media (max-width: 36rem) {
  figure { padding-bottom: 0.4rem; }
  .roll { height: 3.5rem; }
}
