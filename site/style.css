@import "stet/look";

@palette { color: #f5b517; gray: warm }

:root {
  --font-heading: "Iowan Old Style", "Palatino Linotype", Palatino, Georgia, serif;
  --cream: #f8f1de;
  --faded: #b4c4b8;
  --yellow: #f5b517;
  --line: rgb(248 241 222 / 0.22);
  background: #14261f;
}

main {
  /* The pad is as large as the window's height allows, with room for the prompt under it. */
  --pad-width: clamp(22rem, (100dvh - 5.5rem) * 640 / 720, 50rem);
  display: grid;
  grid-template:
    "header desk sheets" auto
    "panel desk sheets" 1fr
    / clamp(15rem, 21vw, 20rem) minmax(0, var(--pad-width)) clamp(10rem, 23vw, 26rem);
  gap: 1.25rem 1rem;
  justify-content: center;
  min-height: 100dvh;
  overflow: clip;
  padding: 0.75rem 1.5rem 0;
  color: var(--cream);
  background: radial-gradient(ellipse at 50% 35%, #34564a, #1f3a31 55%, #14261f);
}

main > header {
  grid-area: header;
  display: grid;
  gap: 1.25rem;
  padding-top: 0.5rem;
}

p { margin: 0 }

h1 {
  font-size: 3.25rem;
  line-height: 1;
  text-shadow: 0 -2px 0 rgb(0 0 0 / 0.45);
}

h1 span {
  display: block;
  font-size: 1.35rem;
  font-style: italic;
  font-weight: 400;
  letter-spacing: 0;
  color: var(--faded);
  text-shadow: none;
}

button.primary {
  color: #2a1f00;
  background: var(--yellow);
}

.desk {
  grid-area: desk;
  position: relative;
  container-type: inline-size;
}

nav {
  display: flex;
  gap: 0.4rem;
}

nav button:first-child { flex: 1 }

/* A button that sits quietly on the desk. */
.quiet {
  border: 1px solid var(--line);
  color: inherit;
  background: none;
}

.quiet:enabled:hover { background: rgb(248 241 222 / 0.1) }

dialog {
  width: 44rem;
  max-width: calc(100vw - 1.5rem);
  color: #26252a;
  background: var(--cream);
}

/* This only gives the question a light theme, and takes no place in the grid. */
.question { display: contents }

dialog.confirm { width: 24rem }

dialog header {
  display: flex;
  align-items: start;
  justify-content: space-between;
}

dialog h2 { font: 700 1.75rem var(--font-heading) }

@media (width < 56rem) {
  main {
    grid-template: "header" "desk" "sheets" "panel" 1fr / minmax(0, min(36rem, var(--pad-width)));
    gap: 0.4rem;
    padding: 0.5rem 0.75rem 1.5rem;
  }

  main > header {
    grid-template-columns: 1fr auto;
    gap: 0.5rem;
    align-items: center;
    padding: 0;
  }

  h1 { font-size: 1.6rem }

  h1 span { font-size: 0.85rem }

  .desk { margin-inline: -0.6rem }
}
