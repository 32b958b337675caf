/* There are four columns on every screen, so that a corner is always the same corner. */
.board {
  position: relative;
  container-type: inline-size;
  display: grid;
  grid-template: repeat(3, minmax(0, 1fr)) / repeat(4, minmax(0, 1fr));
  height: 100%;
  padding: clamp(4px, 1.2vw, 14px);
  border-radius: 16px;
  overflow: hidden;
  color: #eef6f6;
  background: var(--steel);
  box-shadow: inset 0 1px 0 #ffffff38, inset 0 0 0 3px #00000040, 0 14px 30px -14px #000000a0;
  user-select: none;
}

.mount {
  position: relative;
  display: grid;
  grid-template: minmax(0, 1fr) auto / minmax(0, 1fr);
  justify-items: center;
  gap: 0.6cqw;
  margin: 0.3cqw;
  padding: 0.6cqw 0.2cqw;
  border-radius: 10px;
}

.window { width: 100%; min-height: 0 }

.plate {
  display: grid;
  min-width: 72%;
  padding: 0.25cqw 1cqw;
  border-radius: 5px;
  background: #0e181b;
  font-size: clamp(10px, 1.8cqw, 17px);
  line-height: 1.22;
  text-align: center;
  white-space: nowrap;
}

.name { color: #b5c8cc; font-weight: 400 }
.limits b { font-size: 1.12em; font-variant-numeric: tabular-nums }
.unit { color: #b5c8cc; font-size: 0.85em; font-weight: 400 }

@container (width < 480px) {
  .plate { width: 100%; padding-inline: 0 }
  .unit { display: block }
}
