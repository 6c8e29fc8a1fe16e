#board {
  display: block;
  width: 100%;
  aspect-ratio: 640 / 720;
  cursor: pointer;
  touch-action: none;
  user-select: none;
  -webkit-tap-highlight-color: transparent;
}

/* The sheet rips from the right, hangs by its last corner, and is tossed aside. */
.torn {
  position: absolute;
  top: 0;
  z-index: 1;
  width: 100%;
  aspect-ratio: 640 / 720;
  pointer-events: none;
  filter: drop-shadow(0 8px 12px rgb(0 0 0 / 0.4));
  transform-origin: 3% 10%;
  animation: tear 900ms ease-in forwards;
}

@keyframes tear {
  40% { transform: translate(0, 0) rotate(8deg); opacity: 1 }
  85% { opacity: 1 }
  100% { transform: translate(-115%, 12%) rotate(26deg); opacity: 0 }
}
