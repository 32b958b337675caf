.report {
  display: grid;
  grid-template-columns: minmax(0, 1fr);
  gap: 14px;
  max-width: 72rem;
  margin-inline: auto;
  padding-block: 0.5rem 2rem;
}

.pair {
  display: grid;
  grid-template-columns: repeat(auto-fit, minmax(min(24rem, 100%), 1fr));
  gap: 14px;
}

section {
  --background: var(--card);
  display: flex;
  flex-direction: column;
  gap: 0.8rem;
  padding: clamp(0.8rem, 2vw, 1.25rem);
  border: 1px solid var(--border);
  border-radius: 16px;
  background: var(--card);
}

h2 { margin: 0; font-size: 1.5rem }
h3 { margin: 0; font-size: 1.15rem }
.left-out, .whose { margin: 0 }
section > p { margin: -0.6rem 0 0; color: var(--muted-foreground) }

.nothing-yet { align-items: center; gap: 1.2rem; padding-block: 5rem; text-align: center }
footer { display: flex; align-items: center; justify-content: space-between; gap: 1rem }
footer button { flex: none; border: 1px solid var(--input) }
