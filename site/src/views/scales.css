.scales {
  display: grid;
  flex: 1;
  align-content: space-between;
  gap: 1rem;
  margin: 0;
  padding: 0;
  list-style: none;
}

li {
  display: grid;
  grid-template-columns: min(32%, 10rem) 1fr;
  align-items: center;
  gap: 1rem;
  margin: 0;
}

p { margin: 0; color: var(--muted-foreground); font-size: 0.9rem }

svg {
  width: 100%;
  height: auto;
  border: 2px solid #11191c;
  border-radius: 8px;
  background: #fbf7ea;
}

line { stroke: #1b2428; stroke-width: 1.3 }
text { fill: #6a39c9; font: 11px var(--font-dial); text-anchor: middle }
.numeral line { stroke-width: 2.4 }
.numeral text { fill: #1b2428; font-size: 14px; font-weight: 700 }

.bar {
  height: 10px;
  margin-block: 0.3rem;
  border-radius: 5px;
  background: var(--accent);
  overflow: hidden;
}

.bar.tested { background: var(--caught) }
.bar div { height: 100%; background: var(--misread) }
