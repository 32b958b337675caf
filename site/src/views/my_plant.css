.my-plant {
  display: grid;
  grid-template: "about preview" auto "form preview" 1fr / minmax(0, 1fr) minmax(0, 1fr);
  align-items: start;
  gap: 14px;
}

.about {
  display: grid;
  grid-area: about;
  grid-template-columns: minmax(0, 1fr);
  gap: 0.7rem;
  padding: clamp(0.8rem, 2vw, 1.25rem);
  border: 1px solid var(--border);
  border-radius: 16px;
  background: var(--card);
}

h2 { margin: 0; font-size: 1.5rem }
p { margin: 0 }

/* The preview stays in sight beside whichever gauge is being typed. */
.preview { position: sticky; top: 8px; grid-area: preview; height: clamp(20rem, 100dvh - 5rem, 46vw) }

form {
  display: grid;
  grid-area: form;
  grid-template-columns: repeat(auto-fill, minmax(min(17rem, 100%), 1fr));
  align-items: stretch;
  gap: 10px;
}

footer {
  position: sticky;
  bottom: 0;
  display: flex;
  flex-wrap: nowrap;
  align-items: center;
  justify-content: start;
  gap: 0.8rem;
  padding: 0.6rem;
  border: 1px solid var(--border);
  border-radius: 12px;
  background: var(--card);
}

footer, .alert { grid-column: 1 / -1; margin: 0 }
footer button { flex: none; min-width: 7rem }
.alert { display: block }
ul { margin: 0.3rem 0 0 }

@media (width < 60rem) {
  .my-plant { grid-template: "about" "preview" "form" / minmax(0, 1fr) }
  .preview { position: static; height: clamp(20rem, 104vw, 38rem) }
}
