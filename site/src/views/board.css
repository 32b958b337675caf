/* There are four columns on every screen, so that a corner is always the same corner. */
.board {
  position: relative;
  container-type: inline-size;
  display: grid;
  grid-template: repeat(3, minmax(0, 1fr)) / repeat(4, minmax(0, 1fr));
  height: 100%;
  padding: clamp(4px, 1.2vw, 14px);
  border-radius: 16px;
  overflow: hidden;
  color: #eef6f6;
  background: var(--steel);
  box-shadow: inset 0 1px 0 #ffffff38, inset 0 0 0 3px #00000040, 0 14px 30px -14px #000000a0;
  user-select: none;
}

.mount {
  position: relative;
  display: grid;
  grid-template: minmax(0, 1fr) auto / minmax(0, 1fr);
  place-items: stretch center;
  gap: 0.6cqw;
  margin: 0.3cqw;
  padding: 0.8cqw 0.2cqw 1.3cqw;
  height: auto;
  border-radius: 10px;
  color: inherit;
  background: none;
  opacity: 1;
  touch-action: manipulation;
  transition: background 120ms, box-shadow 120ms;
}

.mount:disabled { cursor: default }
.mount:focus-visible { outline: 3px solid white; outline-offset: 0 }

.key { position: absolute; top: 0.6cqw; left: 0.8cqw }
.key :global(kbd kbd) { border-color: #ffffff55; color: #eef6f6; background: #0e181b }

@media (hover: hover) and (width >= 48rem) {
  .mount:enabled:hover:not([data-callout]) { background: #ffffff1c }
}

.mount[data-callout] {
  background: color-mix(in srgb, var(--callout) 20%, transparent);
  box-shadow: inset 0 0 0 3px var(--callout);
}

[data-callout="flagged"] { --callout: #8fdcff }
[data-callout="asked"], [data-callout="in_range"] { --callout: white }
[data-callout="caught"] { --callout: var(--caught) }
[data-callout="missed"] { --callout: var(--missed) }
[data-callout="false_alarm"] { --callout: var(--false-alarm) }

.callout {
  position: absolute;
  bottom: -0.5em;
  left: 50%;
  z-index: 1;
  translate: -50% 0;
  padding: 0 0.7em;
  white-space: nowrap;
  border-radius: 1em;
  color: #0e181b;
  background: var(--callout);
  font-size: clamp(10px, 1.55cqw, 15px);
  font-weight: 700;
  line-height: 1.4;
}

.fuse {
  position: absolute;
  inset: 0 0 auto;
  height: clamp(4px, 0.9cqw, 8px);
  background: #ffd257;
  animation: burn linear forwards;
}

@keyframes burn { to { scale: 0 1 } }

/* The shutter closes and opens at once, so that no gauge is seen early or late. */
.shutter {
  position: absolute;
  inset: 0;
  display: grid;
  place-items: center;
  background: repeating-linear-gradient(#47646b 0, #35505a 26px, #16262b 28px, #5c7a82 30px);
  translate: 0 -101%;
}

.shutter.closed { translate: 0 0 }

.shutter span {
  padding: 0.5em 1.1em;
  border-radius: 6px;
  color: #11191c;
  background: #ffd257;
  font: 700 clamp(16px, 3cqw, 28px) var(--font-dial);
  letter-spacing: 0.08em;
  text-transform: uppercase;
}

.gap { align-self: center; color: var(--missed); font-size: clamp(10px, 2cqw, 16px); text-align: center }

.window { position: relative; width: 100% }
.window :global(svg) { position: absolute; inset: 0 }

/* It takes two lines, so that it fits a phone's dial in print that can be read. */
.service-tag {
  position: absolute;
  top: 50%;
  left: 50%;
  translate: -50% -50%;
  width: min-content;
  padding: 0.15em 0.35em;
  border: 1px solid #11191c;
  border-radius: 0.3em;
  color: #11191c;
  background: #c9d3d6;
  font-size: clamp(11px, 1.9cqw, 18px);
  font-weight: 700;
  line-height: 1.05;
  text-align: center;
  white-space: normal;
}

.plate {
  --room: 21cqw;
  display: grid;
  min-width: 72%;
  max-width: 100%;
  padding: 0.25cqw 1cqw;
  border-radius: 5px;
  background: #0e181b;
  font-size: clamp(10px, 1.8cqw, 17px);
  line-height: 1.22;
  text-align: center;
  white-space: normal;
  overflow-wrap: anywhere;
}

.name { color: #b5c8cc; font-weight: 400 }

/* A name shrinks to fit one line. At its smallest, two lines take about the height of one. */
.name span {
  display: inline-block;
  font-size: clamp(0.62em, var(--room) / var(--ems), 1em);
  line-height: 1;
}

.limits b { font-size: min(1.12em, var(--room) / var(--ems)); font-variant-numeric: tabular-nums }
.unit { color: #b5c8cc; font-size: min(0.85em, 7cqw / var(--ems)); font-weight: 400 }

@container (width < 480px) {
  .plate { --room: 23.5cqw; width: 100%; padding-inline: 0 }
  .unit { display: none }
  .mount { padding-bottom: 9px }
}

/* On a phone that's on its side, a low plate leaves the dials room to be read. */
@media (orientation: landscape) and (height < 30rem) {
  .board { padding: 4px }
  .mount { gap: 2px; margin-block: 1px; padding-block: 1px 6px }
  .callout { line-height: 1.1 }
  .plate { font-size: 10px; line-height: 1 }
  .unit { display: none }

  @container (width >= 520px) {
    .plate {
      display: flex;
      flex-wrap: wrap;
      justify-content: center;
      align-items: baseline;
      column-gap: 0.4em;
      padding: 1px 0.3em;
    }
  }
}
