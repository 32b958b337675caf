.findings { display: grid; gap: 0.4rem; margin: 0; padding: 0; list-style: none }
.findings:empty { display: none }
.findings li { margin: 0; padding-left: 0.7rem; border-left: 4px solid var(--edge); line-height: 1.35 }
[data-outcome="caught"] { --edge: var(--caught) }
[data-outcome="missed"] { --edge: var(--missed) }
[data-outcome="false_alarm"] { --edge: var(--false-alarm) }
