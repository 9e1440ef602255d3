svg {
  position: absolute;
  inset: 0;
  width: 100%;
  height: 100%;
  outline-offset: -3px;
  touch-action: none;
  -webkit-tap-highlight-color: transparent;
}

svg:focus:not(:focus-visible) { outline: none; }

/* Chromium lets a finger just miss anything that has a :hover style, so this adds to its reach. */
.shoot:hover .grip { cursor: grab; }
#tree.dragging, #tree.dragging * { cursor: grabbing; }
.grip { fill: none; stroke: transparent; stroke-linejoin: round; }

[aria-readonly="true"] .shoot:hover .grip { cursor: default; }

.outline { fill: transparent; stroke-width: 2.5; pointer-events: none; transition: d 0.35s; }
svg:hover .pointed .outline { stroke: #fff8; }
svg[aria-readonly="true"] .pointed .outline { stroke: none; }
svg .shoot[aria-selected="true"] .outline { fill: #fff4; stroke: #fff; }

.ring { cursor: grab; }
.ring.pointed, .shears { cursor: pointer; }
.ring circle { fill: #ffd77a22; stroke: var(--sap); }
.ring.pointed:hover circle + circle { fill: var(--sap); }
.ring .reach { fill: transparent; stroke: none; }

.cross { stroke: var(--cut); stroke-width: 5; stroke-linecap: round; }
.cut-mark { stroke: var(--cut); stroke-width: 2; stroke-dasharray: 5 4; pointer-events: none; }

.shears circle { fill: #2a1a18; stroke: var(--cut); }
.shears path { fill: none; stroke: var(--cut); stroke-width: 2; stroke-linecap: round; }
.shears:hover circle { fill: var(--cut); }
.shears:hover path { stroke: #2a1a18; }

/* A phone has the wider zones that touch.stet gives. The shears would be too small, and easy to hit
   by mistake, so only the card's button prunes. */
@media (max-width: 36rem) {
  .grip { stroke-width: calc(2 * var(--phone-grip-reach)); }
  .ring .reach { r: var(--phone-ring-reach); }
  .shears, .cut-mark { display: none; }
}
