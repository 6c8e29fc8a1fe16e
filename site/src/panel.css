.panel {
  grid-area: panel;
  display: grid;
  gap: 1.25rem;
  align-content: start;
}

.note {
  font: 1.1rem/1.35 var(--font-heading);
}

.pressures, .tools {
  display: flex;
  gap: 0.4rem;
}

.pressures button {
  flex: 1;
  display: grid;
  gap: 0;
  justify-content: center;
  justify-items: center;
  padding: 0.6rem 0.25rem;
  border: 1px solid var(--line);
  border-radius: 8px;
}

.pressures [aria-pressed="true"] {
  color: #26252a;
  background: var(--cream);
}

.pressures small { color: inherit }

.pressures svg {
  width: 5rem;
  height: 1rem;
  fill: none;
  stroke: currentColor;
  stroke-width: 2;
  stroke-linecap: round;
}

.pressures .hard svg { stroke-width: 6 }

.tools { flex-wrap: wrap }

/* Three to a row. */
.tools button {
  flex: 1 0 26%;
  gap: 0.3rem;
  padding-inline: 0.3rem;
}

.pressures [aria-pressed="false"]:hover {
  background: rgb(248 241 222 / 0.1);
}

.keys {
  display: grid;
  grid-template-columns: repeat(3, auto);
  gap: 0.4rem;
  justify-content: space-between;
  font-size: 0.8rem;
  color: var(--faded);
}

.keys kbd {
  border-color: var(--line);
  color: inherit;
  background: none;
}

@media (pointer: coarse) {
  .keys { display: none }
}

/* On a phone, style.css places each part, and the buttons share one row. */
@media (width < 56rem), (height < 30rem) {
  .panel { display: contents }

  .note { grid-area: note }

  .pressures { grid-area: pressures }

  .tools {
    grid-area: tools;
    flex-wrap: nowrap;
    container-type: inline-size;
  }

  .pressures, .tools { gap: 0.25rem }

  .keys {
    grid-area: keys;
    margin-top: 0.85rem;
  }

  .pressures button { padding: 0.25rem 0 }

  .pressures small {
    font-size: 0.7rem;
    line-height: 1.1;
    text-align: center;
  }

  .pressures svg { display: none }

  .tools button {
    flex: 1 1 2.5rem;
    flex-direction: column;
    gap: 0;
    height: auto;
    padding-inline: 0.1rem;
    font-size: min(0.8rem, 5.2cqw);
  }
}
