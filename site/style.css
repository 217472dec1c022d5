@import "stet/look";

@palette { color: #d95c00; gray: warm }

:root {
  color-scheme: light;
  --radius: 12px;
  --font-size: 16px;
  --font-sans: ui-rounded, "Trebuchet MS", "Liberation Sans", sans-serif;
  --font-heading: Georgia, "DejaVu Serif", serif;
  --ink: #33231c;
  --paper: #fffaf0;
  --peel: #ff9d33;
  --good: #17602c;
  --good-tint: #cdeccf;
  --bad: #c92a2a;
  --bad-tint: #fde0da;
  --bad-ink: #a11d1d;
}

main {
  --background: var(--paper);
  --card: var(--paper);
  --popover: var(--paper);
  position: fixed;
  inset: 0;
  overflow: hidden;
  outline: none;
}

#stage {
  position: absolute;
  inset: 0;
  width: 100%;
  height: 100%;
  touch-action: none;
  user-select: none;
  -webkit-user-select: none;
  -webkit-tap-highlight-color: transparent;
}

.paper {
  border-radius: 14px;
  background: var(--paper);
  color: var(--ink);
  box-shadow: 0 3px 0 rgb(40 20 30 / 0.25);
}

/* A finger that lingers would select the words, and that interrupts its tap. */
button, label { user-select: none; -webkit-user-select: none }

.round { flex: none; width: 3rem; height: 3rem; padding: 0; border: none }
.round svg { width: 1.3rem; height: 1.3rem }

dialog { background: var(--paper) }

/* Tables sit straight on the paper, in close rows. */
main :is(th, td) { height: auto; padding: 0.35rem 0.4rem }

.section { display: block; flex: none; height: auto; aspect-ratio: 1 }

.swatch {
  display: inline-block;
  width: 0.9em;
  height: 0.9em;
  margin-right: 0.3em;
  border: 1.5px solid;
  border-radius: 50%;
  vertical-align: -0.08em;
}

.mark {
  display: inline-block;
  width: 0.7rem;
  height: 0.5rem;
  background: var(--ink);
  clip-path: polygon(50% 0, 100% 100%, 0 100%);
}

.too-bruised { margin: 0; font-weight: 700; color: var(--bad) }

.rosette {
  display: inline-grid;
  place-content: center;
  width: 1.9em;
  height: 1.9em;
  border: 2px dashed #b9ab98;
  border-radius: 50%;
  color: #a59682;
}

.rosette svg { width: 1.05em; height: 1.05em }
.rosette.won { border: 2px solid var(--ink); background: #ffd23f; color: var(--ink) }
.rosette-easy_peeler.won { background: var(--peel) }
.rosette-chilled.won { background: #a9dcf7 }

@media (prefers-reduced-motion: no-preference) {
  @keyframes arrive {
    from { opacity: 0; translate: 0 -0.6rem }
  }
}
