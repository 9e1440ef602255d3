.wood { fill: #9a7b5c; transition: d 0.35s, fill 1s; }
.wood.young { fill: #98a55c; }

.sheen {
  fill: none;
  stroke: #ffe6bf;
  stroke-opacity: 0.28;
  translate: -1px -1px;
  transition: d 0.35s;
}

.twine { stroke: #eedfb8; stroke-width: 1.5; stroke-linecap: round; }

.blossom ellipse { fill: #fff6f2; stroke: #e9c4c8; stroke-width: 0.5; }
.blossom circle { fill: #c2506a; }
.pear .stalk { fill: none; stroke: #6d5136; stroke-width: 2.5; }
.blossom, .pear { animation: sprout 0.9s 0.3s ease-out backwards; }

.leaf, .twine, .blossom, .pear { transition: translate 0.35s, rotate 0.35s, scale 0.35s; }
.leaf path { transition: fill 0.8s; }
.vein { fill: none; stroke: #e6f5c0; stroke-opacity: 0.35; stroke-width: 1; }

.sprouting { animation: sprout 0.7s ease-out backwards; transition: opacity 0.2s; }
.doomed { opacity: 0.25; }

@keyframes sprout { from { scale: 0; } }

.forecast .stem {
  fill: none;
  stroke: var(--bud);
  stroke-opacity: 0.7;
  stroke-width: 2.5;
  stroke-dasharray: 0.1 8;
  stroke-linecap: round;
}

.forecast .bud { fill: #c4ec8a40; stroke: var(--bud); stroke-width: 1.5; }

/* A woken bud is solid and heavier too, for those who can't tell gold from green. */
.woken .stem { stroke: var(--woken); stroke-opacity: 1; stroke-width: 4.5; }
.woken .bud { fill: var(--woken); stroke: var(--woken); stroke-width: 5; stroke-linejoin: round; }

/* A notched bud has a shape of its own, and its stem has dashes. */
.notched .stem { stroke: var(--notch); stroke-opacity: 1; stroke-width: 4; stroke-dasharray: 7 10; }
.notched .bud { fill: var(--notch); stroke: var(--notch); stroke-width: 2; stroke-linejoin: round; }
