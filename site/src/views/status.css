.status-strip {
  display: grid;
  gap: 0.45rem;
  padding-bottom: 0.85rem;
  border-bottom: 1px solid var(--border);
}

.caption { display: flex; align-items: center; justify-content: space-between; gap: 0.5rem }
.caption span { color: var(--muted-foreground); font-size: 0.9rem }

.lamps { display: flex; gap: 3px }
.rung { flex: 1; height: 8px; border-radius: 2px; background: var(--accent) }
.rung.lit { background: var(--primary) }
.rung.half-lit { background: linear-gradient(90deg, var(--primary) 50%, var(--accent) 50%) }

.pips { display: flex; gap: 5px }
.pip { width: 12px; height: 12px; border-radius: 50%; background: var(--accent) }
.pip[data-grade="sharp"], .pip[data-grade="all_clear"] { background: var(--caught) }
.pip[data-grade="noticed"] { background: var(--misread) }
.pip[data-grade="faulty"] { background: var(--missed) }

@media (width < 40rem), (height < 30rem) {
  .status-strip { gap: 0.15rem; padding-bottom: 0.4rem }
  .caption span { font-size: 0.8rem }
  .rung { height: 5px }
}

@media (width < 40rem) and (height < 30rem) {
  .caption { white-space: nowrap }
  .caption span { font-size: 0.7rem }
  .pips { gap: 3px }
  .pip { width: 8px; height: 8px }
}
