@import "stet/look";

@palette { color: #e8b84a; gray: warm }

:root {
  --font-heading: "Iowan Old Style", "Palatino Linotype", Palatino, Georgia, serif;
  --radius: 10px;
  --sap: #ffd77a;
  --bud: #c4ec8a;
  --woken: #ffb938;
  --notch: #8fd8ff;
  --cut: #ff8f7a;
}

.page {
  display: grid;
  grid-template: "header header" auto "main side" minmax(0, 1fr) / minmax(0, 1fr) auto;
  height: 100dvh;
  min-height: 36rem;
  background: var(--background);
}

.page > header {
  grid-area: header;
  display: flex;
  flex-wrap: wrap;
  align-items: center;
  gap: 0.25rem 1.5rem;
  padding: 0.6rem 1.25rem;
  border-bottom: 1px solid var(--border);
}

h1 { margin: 0; font-size: 1.4rem; font-weight: 500; }
h1 em { color: var(--sap); }

.figures {
  display: flex;
  gap: 1rem;
  margin: 0;
  padding: 0;
  list-style: none;
  color: var(--muted-foreground);
  font-variant-numeric: tabular-nums;
}

.page > main {
  grid-area: main;
  display: grid;
  grid-template: minmax(0, 1fr) / minmax(0, 1fr);
}

.tools { display: flex; gap: 0.15rem; margin-inline-start: auto; }

.page > aside {
  grid-area: side;
  width: 20rem;
  overflow-y: auto;
  border-inline-start: 1px solid var(--border);
}

aside section {
  display: flex;
  flex-direction: column;
  gap: 0.7rem;
  padding: 1rem 1.25rem;
}

aside section + section { border-top: 1px solid var(--border); }
aside h2 { margin: 0; }
h2 { font: 500 1.2rem var(--font-heading); }
aside p { margin: 0; }

/* This is here so that it covers every layer of the picture. The sap is drawn frame by frame, and goes on. */
@media (prefers-reduced-motion: reduce) {
  .stage svg * { animation: none !important; transition: none !important; }
}

@media (max-width: 52rem) {
  .page { grid-template: "header" "main" "side" / minmax(0, 1fr); align-content: start; height: auto; }
  .page > header { gap: 0 0.5rem; padding: 0.6rem 0.75rem 0.3rem; }
  .page > main { grid-template-rows: auto; }
  .page > aside { width: auto; border: 0; }
  aside section { padding-inline: 0.75rem; border-top: 1px solid var(--border); }
}

@media (max-width: 36rem) {
  .page > header { padding-block: 0.1rem 0.2rem; }
  h1 { font-size: 1rem; }
  .figures { order: 1; width: 100%; font-size: 0.85rem; }
  .tools { gap: 0; }
  .tools > button { width: 2rem; padding: 0; }
  .tools .label { position: absolute; width: 1px; overflow: hidden; clip-path: inset(50%); }
}
