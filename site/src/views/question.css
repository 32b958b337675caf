form { display: flex; flex: 1; flex-direction: column; gap: 0.75rem }
.close-up { flex: none; height: clamp(8rem, 32dvh, 16rem) }
.entry { display: grid; gap: 0.3rem }
input { height: 3rem; font-size: 1.4rem; font-variant-numeric: tabular-nums }

@media (orientation: portrait), (height < 30rem) {
  form { display: grid; grid-template: auto 1fr / auto 1fr; align-items: center; row-gap: 0 }
  .close-up { width: 7.5rem; height: 7.5rem }
  .dock { grid-column: 1 / -1 }
}
