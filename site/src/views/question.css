form { display: flex; flex: 1; flex-direction: column; gap: 0.85rem }
.close-up { flex: none; height: clamp(8rem, 32dvh, 16rem) }
.entry { display: grid; gap: 0.3rem }
input { height: 3rem; font-size: 1.4rem; font-variant-numeric: tabular-nums }
.choices { display: grid; grid-template-columns: 1fr 1fr; gap: 0.5rem; margin-top: auto }
.choices button { min-height: 3rem; font-size: 1.05rem }
