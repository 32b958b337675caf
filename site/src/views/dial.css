/* A dial is an object on a wall, so it keeps its colors in both light and dark. */
.dial { display: block; width: 100%; height: 100%; overflow: visible }

.casing {
  fill: #fbf7ea;
  stroke: #11191c;
  stroke-width: 6;
  filter: drop-shadow(0 -1.5px 0 #ffffff40) drop-shadow(0 4px 3px #00000070);
}

.band { fill: none; stroke: #7fd3a0; stroke-width: 12 }
.limit-mark { fill: #1b9fe0; stroke: #fbf7ea; stroke-width: 1 }
.tick { stroke: #1b2428; stroke-width: 1.7 }
.tick.long { stroke-width: 3 }

.numeral {
  fill: #1b2428;
  stroke: #fbf7ea;
  stroke-width: calc(1em / 6);
  paint-order: stroke;
  font-family: var(--font-dial);
  font-weight: 700;
  text-anchor: middle;
  dominant-baseline: central;
}

.needle { fill: #d5281b }
.wrong-needle { fill: #7c4dd633; stroke: #6a39c9; stroke-width: 1.3; stroke-dasharray: 4 2.5 }
.hub { fill: #1b2428; stroke: #77868c; stroke-width: 2 }
