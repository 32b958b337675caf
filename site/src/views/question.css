form { display: flex; flex: 1; flex-direction: column; gap: 0.75rem }
.close-up { flex: none; height: clamp(8rem, 32dvh, 16rem) }
.entry { display: grid; gap: 0.3rem }
input { height: 3rem; font-size: 1.4rem; font-variant-numeric: tabular-nums }

@media (orientation: portrait), (height < 36rem) {
  form { display: grid; grid-template: auto 1fr / auto 1fr; align-items: center; row-gap: 0 }
  .close-up { width: 7.5rem; height: 7.5rem }
  .dock { grid-column: 1 / -1 }
}

@media (width < 40rem) and (height < 30rem) {
  form { column-gap: 0.4rem }
  .close-up { width: 5rem; height: 5rem }
  label, small { font-size: 0.7rem; line-height: 1.2 }
  input { height: 2.25rem; font-size: 1.1rem }
}
