.desk {
  --inset: 1.25rem;
  display: flex;
  flex-direction: column;
  gap: 0.75rem;
  min-height: 0;
  padding: var(--inset) var(--inset) 0;
  border: 1px solid var(--border);
  border-radius: 16px;
  background: var(--card);
  overflow-y: auto;
  overflow-wrap: anywhere;
}

.desk :global(h2) { margin: 0; font-size: 1.5rem; line-height: 1.15 }
.desk :global(p) { margin: 0 }

/* The buttons stay in reach, however long the text above them is. */
.desk :global(.dock) {
  position: sticky;
  bottom: 0;
  display: flex;
  gap: 0.5rem;
  margin-top: auto;
  padding-block: 0.6rem var(--inset);
  background: linear-gradient(transparent, var(--card) 0.5rem);
}

.desk :global(.dock button) { flex: 1; min-height: 3rem; font-size: 1.05rem }

.desk :global(.notices) { display: block; flex: none; margin: 0; padding: 0.3em 0.7em; line-height: 1.25 }
.desk :global(.notices > *) { display: flex; align-items: center; justify-content: space-between; gap: 0.5em }
.desk :global(.notices button) { flex: none; margin: 0 }

.try-it {
  min-height: 4.6rem;
  padding: 0.8rem;
  border-radius: 10px;
  background: var(--selected);
  flex: none;
}

.desk .countdown {
  display: grid;
  flex: 1;
  place-items: center;
  color: var(--muted-foreground);
  font: 700 clamp(2rem, 14vmin, 8rem) / 1 var(--font-dial);
}

.options { display: grid; gap: 0.6rem; margin-top: auto }
.choice { display: flex; flex-wrap: wrap; gap: 0.4rem 1.4rem }
.option { display: flex; align-items: center; gap: 0.7rem }
.option small { display: block; color: var(--muted-foreground); font-weight: 400 }
.desk .options + .dock { margin-top: 0 }

@media (width < 40rem), (height < 30rem) {
  .desk { --inset: 0.7rem; gap: 0.45rem }
  .desk :global(h2) { font-size: 1.15rem }
  .desk :global(.dock button) { min-height: 2.75rem; font-size: 1rem }
}

@media (width < 40rem) and (height < 30rem) {
  .desk :global(.dock button) { padding-inline: 0.3rem; font-size: 0.85rem }
}

/* Under the panel, the desk scrolls with the page. */
@media (orientation: portrait), (width < 30rem), (width < 40rem) and (height >= 30rem) {
  .desk { overflow: visible }
}
