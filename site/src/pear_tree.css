.wood { fill: #b39877; transition: d 0.35s, fill 1s; }
.wood.young { fill: #a9b46c; }

.leaf { transition: translate 0.35s, rotate 0.35s, scale 0.35s; }
.leaf path { transition: fill 0.8s; }
.vein { fill: none; stroke: #e6f5c0; stroke-opacity: 0.35; stroke-width: 1; }

.sprouting { animation: sprout 0.7s ease-out backwards; transition: opacity 0.2s; }
.doomed { opacity: 0.25; }

@keyframes sprout { from { scale: 0; } }

@media (prefers-reduced-motion: reduce) {
  .sprouting { animation: none; }
  .wood, .leaf { transition: none; }
}

.forecast .stem {
  fill: none;
  stroke: var(--bud);
  stroke-opacity: 0.7;
  stroke-width: 2.5;
  stroke-dasharray: 0.1 8;
  stroke-linecap: round;
}

.forecast .bud { fill: #c4ec8a40; stroke: var(--bud); stroke-width: 1.5; }
