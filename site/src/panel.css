.panel {
  grid-area: panel;
  display: grid;
  gap: 1.25rem;
  align-content: start;
}

.note {
  font: 1.1rem/1.35 var(--font-heading);
}

.tally { position: relative }

.tally h2 {
  margin-bottom: 0.5rem;
  font-size: 1.1rem;
  font-weight: 400;
  color: var(--faded);
}

.tally strong {
  font-size: 2rem;
  line-height: 1;
  color: var(--cream);
}

.tally ol {
  display: grid;
  grid-template-columns: repeat(7, 1fr);
  grid-auto-rows: 2.6rem;
  gap: 0.25rem;
  margin-bottom: 0;
  padding: 0;
  list-style: none;
}

.tally li { margin: 0 }

.blank {
  border: 1px dashed rgb(248 241 222 / 0.4);
  border-radius: 4px;
}

.box {
  display: grid;
  gap: 0;
  place-content: center;
  place-items: center;
  width: 100%;
  height: 100%;
}

.box:enabled:hover { outline: 2px solid var(--yellow) }

.box small {
  font-size: 0.65rem;
  line-height: 1.2;
  color: inherit;
}

.drawn {
  border-radius: 4px;
  color: #26252a;
  background: var(--cream);

  /* A finger that's held here selects no text. */
  -webkit-user-select: none;
  user-select: none;
}

.drawn.hard {
  color: var(--cream);
  background: #121114;
  box-shadow: inset 0 0 0 1px var(--cream);
}

/* A drawn stroke is a solid square, and a kept one is a hollow, dashed oval. */
.kept {
  border: 1px dashed;
  border-radius: 1.1rem;
  font-style: italic;
  color: var(--yellow);
}

.kept.hard { border-width: 2px }

/* It has to be read even while it can't be redone. */
.kept:disabled { opacity: 0.75 }

/* It hangs in the gap under the boxes, so that nothing moves when it comes or goes. */
.more {
  position: absolute;
  inset: 100% 0 auto;
  font-size: 0.85rem;
  font-style: italic;
  line-height: 1.25rem;
  text-align: end;
  color: var(--yellow);
}

.box.hard :global(svg) { stroke-width: 4 }
.box.right :global(svg) { rotate: 90deg }
.box.down :global(svg) { rotate: 180deg }
.box.left :global(svg) { rotate: 270deg }

.pressures, .tools {
  display: flex;
  gap: 0.4rem;
}

.pressures button {
  flex: 1;
  display: grid;
  gap: 0;
  justify-content: center;
  justify-items: center;
  padding: 0.6rem 0.25rem;
  border: 1px solid var(--line);
  border-radius: 8px;
}

.pressures [aria-pressed="true"] {
  color: #26252a;
  background: var(--cream);
}

.pressures small { color: inherit }

.pressures svg {
  width: 5rem;
  height: 1rem;
  fill: none;
  stroke: currentColor;
  stroke-width: 2;
  stroke-linecap: round;
}

.pressures .hard svg { stroke-width: 6 }

.tools { flex-wrap: wrap }

/* Three to a row. */
.tools button {
  flex: 1 0 26%;
  gap: 0.3rem;
  padding-inline: 0.3rem;
}

.pressures [aria-pressed="false"]:hover {
  background: rgb(248 241 222 / 0.1);
}

.keys {
  display: grid;
  grid-template-columns: repeat(3, auto);
  gap: 0.4rem;
  justify-content: space-between;
  font-size: 0.8rem;
  color: var(--faded);
}

.keys kbd {
  border-color: var(--line);
  color: inherit;
  background: none;
}

@media (pointer: coarse) {
  .keys { display: none }
}

/* On a phone, style.css places each part, and the buttons share one row. */
@media (width < 56rem), (height < 30rem) {
  .panel { display: contents }

  .note { grid-area: note }

  .tally { grid-area: tally }

  .pressures { grid-area: pressures }

  .tools {
    grid-area: tools;
    flex-wrap: nowrap;
    container-type: inline-size;
  }

  .pressures, .tools { gap: 0.25rem }

  .keys {
    grid-area: keys;
    margin-top: 0.85rem;
  }

  .pressures button { padding: 0.25rem 0 }

  .pressures small {
    font-size: 0.7rem;
    line-height: 1.1;
    text-align: center;
  }

  .pressures svg { display: none }

  .tools button {
    flex: 1 1 2.5rem;
    flex-direction: column;
    gap: 0;
    height: auto;
    padding-inline: 0.1rem;
    font-size: min(0.8rem, 5.2cqw);
  }
}
