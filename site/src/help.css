.figures {
  display: grid;
  grid-template-columns: repeat(3, 1fr);
  gap: 0.75rem;
}

figure { margin: 0 }

figure svg {
  width: 100%;
  border-radius: 4px;
  background: repeating-linear-gradient(135deg, #9b9993 0 2px, #aba8a0 2px 5px);
  fill: none;
  stroke: var(--cream);
  stroke-linecap: round;
  stroke-linejoin: round;
}

figcaption {
  padding-right: 0.5rem;
  font: italic 1rem/1.25 var(--font-heading);
  color: #1b3480;
}

.shallow { stroke-width: 8 }

.deep { stroke-width: 14 }

.line {
  stroke: #26252a;
  stroke-width: 2.5;
  stroke-dasharray: 1 2;
}

@media (prefers-reduced-motion: no-preference) {
  .line { animation: slide 1.5s 0.3s ease-in-out backwards }
}

@keyframes slide {
  from { stroke-dashoffset: 1 }
}
