.tally { position: relative }

.tally h2 {
  margin-bottom: 0.5rem;
  font-size: 1.1rem;
  font-weight: 400;
  color: var(--faded);
}

.tally strong {
  font-size: 2rem;
  line-height: 1;
  color: var(--cream);
}

.tally ol {
  display: grid;
  grid-template-columns: repeat(7, 1fr);
  grid-auto-rows: 2.6rem;
  gap: 0.25rem;
  margin-bottom: 0;
  padding: 0;
  list-style: none;
}

.tally li { margin: 0 }

.blank {
  border: 1px dashed rgb(248 241 222 / 0.4);
  border-radius: 4px;
}

/* It hangs in the gap under the boxes, so that nothing moves when it comes or goes. */
.more {
  position: absolute;
  inset: 100% 0 auto;
  font-size: 0.85rem;
  font-style: italic;
  line-height: 1.25rem;
  text-align: end;
  color: var(--yellow);
}

/* On a phone, style.css places it. */
@media (width < 56rem), (height < 30rem) {
  .tally { grid-area: tally }
}
