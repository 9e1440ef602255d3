.nursery { width: 38rem; }
.stock { display: grid; grid-template-columns: 1fr 1fr; gap: 1rem; }

.offer { display: grid; gap: 0.1rem; align-content: start; height: auto; text-align: start; white-space: normal; }
.offer small { color: var(--muted-foreground); }

.offer svg {
  width: 100%;
  height: auto;
  margin-bottom: 0.4rem;
  border-radius: 8px;
  background: linear-gradient(#5c3c30, #2a2022);
  transition: filter 0.15s;
}

.offer:hover svg { filter: brightness(1.3); }
.string { stroke: #fff3; stroke-width: 3; }
.bough { fill: #d8c79a; stroke: #d8c79a; stroke-width: 6; }
