.summary {
  display: grid;
  grid-template-rows: auto 1fr;
  gap: 12px;
  padding: clamp(8px, 1.6vw, 22px);
  border-radius: 16px;
  color: #eef6f6;
  background: var(--steel);
  overflow-y: auto;
}

ol {
  display: grid;
  grid-template-columns: repeat(4, 1fr);
  gap: 12px;
  margin: 0;
  padding: 0;
  list-style: none;
}

li {
  display: grid;
  grid-template-rows: auto 1fr 2.6em;
  align-items: center;
  gap: 0.5rem;
  margin: 0;
  padding: 0.7rem 0.9rem;
  border-radius: 10px;
  background: #12232a99;
}

small { color: #b5c8cc }
.verdict { align-self: start; font-size: 0.95rem; font-weight: 600; line-height: 1.3 }
.miniature { display: grid; grid-template-columns: repeat(4, 1fr); gap: 7px }
.miniature i { aspect-ratio: 1; border-radius: 50%; background: #ffffff1f }
.miniature [data-outcome="caught"] { background: var(--caught) }
.miniature [data-outcome="missed"] { background: var(--missed) }
.miniature [data-outcome="false_alarm"] { background: var(--false-alarm) }
.miniature .misread { box-shadow: 0 0 0 1px #12232a, 0 0 0 4px var(--misread) }

@media (width < 40rem), (height < 30rem) {
  ol { gap: 6px }
  li { grid-template-rows: auto auto 1fr; gap: 0.3rem; padding: 0.4rem }
  small, .verdict { font-size: 0.7rem }
  .miniature { gap: 4px }
}
