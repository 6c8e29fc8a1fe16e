.sheets {
  grid-area: sheets;
  display: grid;
  grid-template-columns: minmax(0, max(8rem, (100dvh - 10rem) / 3));
  gap: 1rem 0.75rem;
  align-content: start;
  padding: 0.7rem 0 0;
  list-style: none;
}

.many { grid-template-columns: repeat(2, minmax(0, 1fr)) }

li { margin: 0 }

canvas {
  display: block;
  width: 100%;
  aspect-ratio: 1;
  border-radius: 2px;
  box-shadow: 0 3px 10px rgb(0 0 0 / 0.4);
  transition: opacity 0.4s, rotate 0.4s;
}

p {
  display: flex;
  flex-wrap: wrap;
  column-gap: 0.25rem;
  align-items: baseline;
  justify-content: space-between;
  margin-top: 0.35rem;
  line-height: 1.2;
}

strong { font: italic 1rem var(--font-heading) }

small {
  font-size: 0.7rem;
  color: var(--faded);
}

.sheet-torn canvas {
  opacity: 0.45;
  rotate: -2deg;
}

.sheet-top canvas {
  outline: 2px solid var(--cream);
  outline-offset: 2px;
}

.sheet-reached small { color: var(--yellow) }

/* On a phone there's only room for the sheets that are still to come. Their row has one height
   however many there are, even none, so that nothing moves when a sheet is torn off. */
@media (width < 56rem), (height < 30rem) {
  .sheets {
    --sheet-width: clamp(5.5rem, 12svh, 6.5rem);
    grid-template-columns: none;
    grid-auto-columns: minmax(0, var(--sheet-width));
    grid-auto-flow: column;
    gap: 0.5rem;
    justify-content: center;

    /* That's a sheet and the two lines of its caption. */
    height: calc(var(--sheet-width) + 2.0625rem);
    padding: 0;
  }

  .sheet-torn, .sheet-top { display: none }

  p {
    display: grid;
    margin-top: 0.2rem;
  }

  strong { font-size: 0.85rem }
}
