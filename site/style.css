@import "stet/look";

@palette { color: #f5b517; gray: warm }

:root {
  --font-heading: "Iowan Old Style", "Palatino Linotype", Palatino, Georgia, serif;
  --cream: #f8f1de;
  --faded: #b4c4b8;
  --yellow: #f5b517;
  --line: rgb(248 241 222 / 0.22);
  background: #14261f;
}

main {
  /* The pad is as large as the window's height allows, with room for the prompt under it. */
  --pad-width: clamp(22rem, (100dvh - 5.5rem) * 640 / 720, 50rem);
  display: grid;
  grid-template:
    "header desk sheets" auto
    "panel desk sheets" 1fr
    / clamp(15rem, 21vw, 20rem) minmax(0, var(--pad-width)) clamp(10rem, 23vw, 26rem);
  gap: 1.25rem 1rem;
  justify-content: center;
  min-height: 100dvh;
  overflow: clip;
  padding: 0.75rem 1.5rem 0;
  color: var(--cream);
  background: radial-gradient(ellipse at 50% 35%, #34564a, #1f3a31 55%, #14261f);
}

main > header {
  grid-area: header;
  display: grid;
  gap: 1.25rem;
  padding-top: 0.5rem;
}

p { margin: 0 }

h1 {
  font-size: 3.25rem;
  line-height: 1;
  text-shadow: 0 -2px 0 rgb(0 0 0 / 0.45);
}

h1 span {
  display: block;
  font-size: 1.35rem;
  font-style: italic;
  font-weight: 400;
  letter-spacing: 0;
  color: var(--faded);
  text-shadow: none;
}

button.primary {
  color: #2a1f00;
  background: var(--yellow);
}

.desk { grid-area: desk }

.pad {
  position: relative;
  container-type: inline-size;
}

nav {
  display: flex;
  gap: 0.4rem;
}

nav button:first-child { flex: 1 }

/* A button that sits quietly on the desk. */
.quiet {
  border: 1px solid var(--line);
  color: inherit;
  background: none;
}

.quiet:enabled:hover { background: rgb(248 241 222 / 0.1) }

/* A click goes through a tooltip, to whatever it covers. */
.tip { pointer-events: none }

dialog {
  width: 44rem;
  max-width: calc(100vw - 1.5rem);
  color: #26252a;
  background: var(--cream);
}

/* This only gives the question a light theme, and takes no place in the grid. */
.question { display: contents }

dialog.confirm { width: 24rem }

dialog header {
  display: flex;
  align-items: start;
  justify-content: space-between;
}

dialog h2 { font: 700 1.75rem var(--font-heading) }

/* A phone. The pad takes the height that's left by all that has to be in view with it. */
@media (width < 56rem), (height < 30rem) {
  main {
    --pad-width: clamp(18.5rem, (100svh - 20.5rem) * 640 / 720, 36rem);
    grid-template:
      "header header"
      "pad pad"
      "prompt prompt"
      "pressures tools"
      "sheets sheets"
      "note note"
      "tally tally"
      "keys keys" 1fr
      / minmax(0, min(34%, 14rem)) minmax(0, 22rem);
    gap: 0.4rem;
    padding: 0.5rem 0.75rem 1.5rem;
  }

  main > header {
    grid-template-columns: 1fr auto;
    gap: 0.5rem;
    align-items: center;
    padding: 0;
  }

  h1 { font-size: 1.6rem }

  h1 span { font-size: 0.85rem }

  nav button:first-child { padding-inline: 0.5rem }

  .desk { display: contents }

  .pad {
    grid-area: pad;
    place-self: start center;
    width: min(var(--pad-width), 100% + 1.2rem);
  }

  /* On its side, it has the pad on the left and everything else on the right. */
  @media (orientation: landscape) {
    main {
      --pad-width: min((100svh - 0.5rem) * 640 / 720, 45vw);
      grid-template:
        "pad header header"
        "pad prompt prompt"
        "pad pressures tools"
        "pad sheets sheets"
        "pad note note"
        "pad tally tally"
        "pad keys keys" 1fr
        / var(--pad-width) minmax(0, min(18%, 12rem)) minmax(0, 18rem);
    }
  }
}
