.desk {
  display: flex;
  flex-direction: column;
  gap: 0.85rem;
  min-height: 0;
  padding: 1.25rem;
  border: 1px solid var(--border);
  border-radius: 16px;
  background: var(--card);
  overflow-y: auto;
}

.desk :global(h2) { margin: 0; font-size: 1.5rem; line-height: 1.15 }
.desk :global(p) { margin: 0 }
.proceed { flex: none; min-height: 3rem; margin-top: auto; font-size: 1.05rem }

.desk .try-it { min-height: 4.6rem; padding: 0.8rem; border-radius: 10px; background: var(--selected) }
.option { display: flex; align-items: center; gap: 0.7rem; margin-top: auto }
.option small { display: block; color: var(--muted-foreground); font-weight: 400 }
.option + .proceed { margin-top: 0 }
