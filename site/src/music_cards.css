header { display: flex; align-items: center; gap: 0.2rem; }
header h2 { flex: 1; }

.motif { display: flex; gap: 4px; }
.motif > div { display: grid; flex: 1; gap: 4px; grid-auto-rows: 1.55rem; }

.motif .letters {
  flex: 0 0 2rem;
  align-items: center;
  color: var(--muted-foreground);
  font-size: 0.8rem;
}

.motif input {
  appearance: none;
  width: 100%;
  height: 100%;
  margin: 0;
  border: 0;
  border-radius: 5px;
  background: #ffffff12;
  cursor: pointer;
  transition: background 0.15s, border-radius 0.15s;
}

.motif input::before { content: none; }
.motif input:enabled:hover { background: #ffffff2a; }
.motif input:enabled:checked { border-radius: 1.3rem 2px; background: #8fbf55; }
.motif .rest { border: 1px dashed #ffffff2a; background: none; }
.motif .rest:enabled:checked { border-radius: 5px; background: #ffffff55; }
.motif input:disabled { opacity: 0.3; cursor: not-allowed; }

.segmented { display: flex; width: 100%; }
.segmented button { flex: 1; }

@media (forced-colors: active) {
  .motif input { appearance: auto; }
}
