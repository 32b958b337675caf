.chart {
  display: grid;
  grid-template-columns: auto minmax(0, 1fr);
  gap: 0.6rem;
  height: 9rem;
  margin-top: 0.5rem;
}

.axis {
  display: grid;
  grid-template-rows: 1fr 1fr;
  color: var(--muted-foreground);
  font-size: 0.8rem;
  text-align: right;
}

.axis span { translate: 0 -0.75em }

ol {
  display: flex;
  align-items: end;
  gap: 0.15%;
  margin: 0;
  padding: 0;
  border-bottom: 1px solid var(--input);
  background: linear-gradient(var(--border) 1px, transparent 1px) 0 0 / 100% 50%;
  list-style: none;
}

li { flex: 0 1 3rem; margin: 0; border-radius: 3px 3px 0 0; background: var(--fill) }
li.picked { box-shadow: inset 0 0 0 2px var(--foreground) }
.bar-details { margin: 0; font-size: 0.9rem }

[data-grade="sharp"], [data-grade="all_clear"] { --fill: var(--caught) }
[data-grade="noticed"] { --fill: var(--misread) }
[data-grade="faulty"] { --fill: var(--missed) }

.legend {
  display: flex;
  flex-wrap: wrap;
  gap: 0.2rem 1.2rem;
  margin: 0;
  color: var(--muted-foreground);
  font-size: 0.9rem;
}

.legend span::before {
  content: "";
  display: inline-block;
  width: 0.75em;
  height: 0.75em;
  margin-right: 0.4em;
  border-radius: 3px;
  background: var(--fill);
}
