.trail { fill: none; stroke: var(--sap); stroke-width: 3.5; stroke-linecap: round; }
.pulse circle + circle { fill: #fffbe8; }
.lit path { fill: #ffe9a3; }
.lit circle { fill: none; stroke: var(--sap); stroke-opacity: 0.45; }
