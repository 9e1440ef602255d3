.wire line { stroke: #d9c9b0; stroke-opacity: 0.5; stroke-width: 1.3; }
.wire .shadow { stroke: #000; stroke-opacity: 0.25; }
.wire circle { fill: #bfae95; }
.wire rect { fill: #241d1c; stroke: #8d7767; }
.wire text { fill: #eadcc4; font: 16px var(--font-heading); text-anchor: middle; }

.grass .far { fill: #26392b; }
.grass .near { fill: #18261e; }

@media (max-width: 36rem) {
  .wire rect { display: none; }
  .wire text { font-size: 30px; translate: 0 -16px; }
}
