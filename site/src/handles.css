svg { position: absolute; inset: 0; width: 100%; height: 100%; outline-offset: -3px; }

.shoot { cursor: pointer; }
.grip { fill: none; stroke: transparent; stroke-width: 46; stroke-linejoin: round; }

.outline { fill: transparent; stroke-width: 2.5; pointer-events: none; transition: d 0.35s; }
.shoot:hover .outline { stroke: #fff8; }
.shoot[aria-selected="true"] .outline { fill: #fff4; stroke: #fff; }
