fieldset {
  display: grid;
  grid-template-columns: repeat(6, minmax(0, 1fr));
  align-content: start;
  gap: 0.5rem;
  min-width: 0;
  margin: 0;
  padding: 0.7rem;
  border: 1px solid var(--border);
  border-radius: 12px;
  background: var(--card);
}

fieldset.is-bad { border-color: var(--destructive) }

/* A legend that floats is laid out like any other item in the grid. */
legend { float: left; grid-column: 1 / -1; margin: 0; padding: 0; font-weight: 700 }

label { grid-column: span 2; gap: 0.15rem; margin: 0; font-size: 0.85rem }
label[data-field="Name"] { grid-column: span 4 }
label[data-field="Out of service"] { grid-column: 1 / -1; justify-self: start; gap: 0.5rem }

/* The margin keeps a field that's tabbed to from hiding under the Save button. */
input, select { scroll-margin-bottom: 5rem }
input:not([type="checkbox"]), select { width: 100%; min-width: 0 }
.reason { grid-column: 1 / -1 }
