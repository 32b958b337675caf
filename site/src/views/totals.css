.totals { display: grid; grid-template-columns: repeat(4, 1fr); gap: 12px; margin: 0 }

.totals div {
  padding: 0.7rem 0.9rem;
  border-top: 4px solid var(--edge);
  border-radius: 10px;
  color: #eef6f6;
  background: #12232a;
}

dt { color: #b5c8cc; font-size: 0.9rem }
dd { margin: 0; font-size: 2rem; font-weight: 700; line-height: 1.2 }
small { color: #b5c8cc; font-size: 1rem; font-weight: 400 }

.caught { --edge: var(--caught) }
.missed { --edge: var(--missed) }
.misread { --edge: var(--misread) }
.false-alarm { --edge: var(--false-alarm) }

@media (width < 40rem) {
  .totals { grid-template-columns: 1fr 1fr; gap: 8px }
  dd { font-size: 1.5rem }
}
