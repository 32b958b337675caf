textarea { max-height: 7rem; white-space: pre }
button { border: 1px solid var(--input) }
.news { flex: 1 1 12rem }
