.box {
  display: grid;
  gap: 0;
  place-content: center;
  place-items: center;
  width: 100%;
  height: 100%;
}

.box:enabled:hover { outline: 2px solid var(--yellow) }

.box small {
  font-size: 0.65rem;
  line-height: 1.2;
  color: inherit;
}

.drawn {
  border-radius: 4px;
  color: #26252a;
  background: var(--cream);

  /* A finger that's held here selects no text. */
  -webkit-user-select: none;
  user-select: none;
}

.drawn.hard {
  color: var(--cream);
  background: #121114;
  box-shadow: inset 0 0 0 1px var(--cream);
}

/* A drawn stroke is a solid square, and a kept one is a hollow, dashed oval. */
.kept {
  border: 1px dashed;
  border-radius: 1.1rem;
  font-style: italic;
  color: var(--yellow);
}

.kept.hard { border-width: 2px }

/* It has to be read even while it can't be redone. */
.kept:disabled { opacity: 0.75 }

.box.hard :global(svg) { stroke-width: 4 }
.box.right :global(svg) { rotate: 90deg }
.box.down :global(svg) { rotate: 180deg }
.box.left :global(svg) { rotate: 270deg }
