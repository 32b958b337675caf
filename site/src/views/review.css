.findings { display: grid; gap: 0.4rem; margin: 0; padding: 0; list-style: none }
.findings:empty { display: none }
.findings li { margin: 0; padding-left: 0.7rem; border-left: 4px solid var(--edge); line-height: 1.35 }
[data-outcome="caught"] { --edge: var(--caught) }
[data-outcome="missed"] { --edge: var(--missed) }
[data-outcome="false_alarm"] { --edge: var(--false-alarm) }

.lesson { display: grid; gap: 0.6rem; padding: 0.8rem; border-radius: 12px; background: var(--secondary) }
.lesson.is-right { background: var(--success-soft) }
.lesson h3 { margin: 0 0 0.15rem; font-size: 1rem }
.close-up { height: clamp(7rem, 25dvh, 14rem) }
.level-news { color: var(--primary-text); font-weight: 600; line-height: 1.3 }
