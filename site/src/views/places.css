.map {
  display: grid;
  flex: 1;
  grid-template-columns: repeat(4, minmax(0, 1fr));
  align-content: space-evenly;
  gap: 0.8rem 0.2rem;
  margin: 0;
  padding: 1rem 0.5rem;
  border-radius: 12px;
  color: #eef6f6;
  background: var(--steel);
  list-style: none;
}

li { display: grid; align-content: start; justify-items: center; gap: 0.2rem; margin: 0; text-align: center }
svg { width: min(84%, 5.5rem); height: auto }
.gauge-name { overflow-wrap: anywhere; line-height: 1.2 }
small, .gauge-name { color: inherit; font-size: clamp(0.66rem, 2.6vw, 0.85rem) }
.tagged { padding-inline: 0.35em; border-radius: 0.3em; color: #11191c; background: #c9d3d6 }

.ring { fill: #12232a; stroke: #ffffff30; stroke-width: 3.5 }
.ring.tested { stroke: var(--caught) }
.share { fill: var(--missed); stroke: var(--missed); stroke-width: 4 }

text {
  fill: white;
  font-size: 9px;
  font-weight: 700;
  text-anchor: middle;
  dominant-baseline: central;
}

.zones { display: flex; justify-content: space-around; gap: 0.5rem; margin: 0; text-align: center }
dt { color: var(--foreground); font-weight: 600 }
dd { margin: 0; color: var(--muted-foreground); font-size: 0.9rem }
