.level-news { color: var(--primary-text); font-weight: 600; line-height: 1.3 }

.findings { display: grid; gap: 0.4rem; margin: 0; padding: 0; list-style: none }
.findings:empty { display: none }

.findings li {
  margin: 0;
  padding-left: 0.7rem;
  border-left: 4px solid var(--edge);
  line-height: 1.35;
}

[data-outcome="caught"] { --edge: var(--caught) }
[data-outcome="missed"] { --edge: var(--missed) }
[data-outcome="false_alarm"] { --edge: var(--false-alarm) }

.lesson {
  display: grid;
  grid-template-columns: min(46%, 11rem) 1fr;
  align-items: center;
  gap: 0.8rem;
  padding: 0.7rem;
  border-radius: 12px;
  background: var(--secondary);
  line-height: 1.35;
}

.lesson.is-right { background: var(--success-soft) }
.lesson h3 { margin: 0 0 0.2rem; font-size: 1em }
.close-up { aspect-ratio: 1 }
