.prompt {
  display: flex;
  gap: 0.75rem;
  align-items: center;
  justify-content: center;
  min-height: 3.25rem;
  padding: 0 1rem;
  font: 1.15rem/1.25 var(--font-heading);
}

/* With the focus here Enter does nothing, so there's nothing to point out. */
.prompt:focus { outline: none }

.prompt button {
  flex: none;
  font: 600 1rem var(--font-sans);
}

.stamp {
  position: absolute;
  top: 11.5cqw;
  right: 8cqw;
  padding: 1cqw 2.5cqw;
  border: 1cqw double;
  border-radius: 1.5cqw;
  font: 700 5cqw/1.1 var(--font-heading);
  letter-spacing: 0.08em;
  text-transform: uppercase;
  color: #cf2f25;
  background: rgb(248 241 222 / 0.85);
  rotate: -5deg;
  pointer-events: none;
  animation: stamp 250ms ease-in;
}

@keyframes stamp {
  from { scale: 2.5; opacity: 0 }
}

@media (prefers-reduced-motion: reduce) {
  .stamp { animation: none }
}

@media (width < 56rem), (height < 30rem) {
  .prompt {
    grid-area: prompt;

    /* A third line spills into the gaps, and doesn't push the buttons down. */
    height: 3.25rem;
    padding: 0;
    font-size: 1rem;
  }
}
