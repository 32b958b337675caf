.advice {
  display: grid;
  grid-template-columns: repeat(auto-fit, minmax(min(17rem, 100%), 1fr));
  gap: 0.6rem;
  margin: 0;
  padding: 0;
  list-style: none;
}

li {
  margin: 0;
  padding: 0.7rem 0.9rem;
  border-radius: 10px;
  background: var(--destructive-soft);
  line-height: 1.35;
  overflow-wrap: anywhere;
}

li.scale { background: color-mix(in srgb, var(--misread) 22%, var(--card)) }
li.clear { background: var(--selected) }
b { display: block }
