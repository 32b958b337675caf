@import "stet/look";

@palette { color: #0d7f8c; gray: cool }

:root {
  --font-size: 16px;
  --header: 3.5rem;
  --font-dial: "DIN Alternate", Bahnschrift, "Roboto Condensed", "Arial Narrow",
    "Liberation Sans Narrow", sans-serif;
  --steel: linear-gradient(160deg, #3b6670, #274a53 55%, #1f3d45);
  --caught: #55d695;
  --missed: #ff8070;
  --false-alarm: #ffc847;
  --misread: #b79bff;
}

body { background: light-dark(#eef2f2, #0d1417) }

.frame { max-width: 92rem; margin-inline: auto; padding: 0 clamp(6px, 1.6vw, 24px) 16px }

.frame > header {
  display: flex;
  align-items: center;
  justify-content: space-between;
  gap: 0.5rem;
  height: var(--header);
}

.frame h1 {
  display: flex;
  align-items: center;
  gap: 0.4em;
  margin: 0;
  font-size: clamp(0.85rem, 3.8vw, 1.2rem);
  white-space: nowrap;
}

.frame h1 img { width: 1.5em }
.frame [role="tablist"] { flex: none; margin: 0 }
.frame main, .frame [role="tabpanel"] { margin: 0; padding: 0 }

/* The panel's least heights are in pixels, so that it fits a window of 320 with any size of font. */
.station {
  display: grid;
  grid-template: minmax(0, 1fr) / minmax(0, 1fr) clamp(min(17rem, 40vw), 31vw, 26rem);
  gap: 16px;
  height: clamp(272px, 100dvh - var(--header) - 1rem, 56rem);
}

/* On a phone, the title takes two lines so that all three tabs fit beside it. */
@media (width < 34rem) {
  .frame h1 { font-size: 0.85rem; line-height: 1.05; white-space: normal }
  .frame [role="tablist"] { gap: 0.8rem }
}

/* A wide window with a mouse is likely to have a keyboard too. */
@media (hover: none), (width < 48rem) {
  .keyboard-only { display: none }
}

/* On a tall or narrow screen the instructions go under the panel. A phone that's on its side hasn't
   the height for that. views/desk.css has the same condition. */
@media (orientation: portrait), (width < 30rem), (width < 40rem) and (height >= 30rem) {
  .station {
    grid-template: minmax(min(104vw, max(62dvh, 320px)), auto) 1fr / minmax(0, 1fr);
    gap: 8px;
    height: auto;
    min-height: calc(100dvh - var(--header) - 1rem);
  }
}

@media (width < 40rem), (height < 30rem) {
  :root { --font-size: 14px; --header: 2.75rem }
}
