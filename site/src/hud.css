/* A press anywhere but on a button goes through to the canvas. */
.hud {
  position: absolute;
  inset: 0;
  display: grid;
  grid-template: auto 1fr auto / minmax(0, 1fr);
  gap: 0.75rem;
  padding: clamp(0.5rem, 2vw, 1.1rem);
  pointer-events: none;
  user-select: none;
  -webkit-user-select: none;
  font-variant-numeric: tabular-nums;
}

/* A finger that strays on a button isn't a swipe, during which the canvas would hear no press. */
.hud :global(button) { pointer-events: auto; touch-action: none }
p, h2 { margin: 0 }

header { display: flex; gap: 0.5rem; height: 3rem }

.freshness { flex: none; align-content: center; width: 7.6rem; text-align: center }
.freshness strong { font-size: 1.3rem; color: var(--primary-text) }

.map { flex: 1; min-width: 0; padding: 1.6rem 1rem 0 }

.grounds {
  position: relative;
  display: flex;
  height: 0.75rem;
  outline: 1.5px solid var(--ink);
  border-radius: 2px;
}

.grounds span { position: relative; flex-basis: 0 }
.grounds :global(svg) { position: absolute; left: -0.2rem; bottom: 1rem; width: 1rem; height: 1rem }

/* A mark hangs under the trail, so that it shows while the orange is on it. */
.mark { position: absolute; top: calc(100% + 0.1rem); translate: -50% }

.you {
  position: absolute;
  top: 50%;
  width: 1.15rem;
  height: 1.15rem;
  border: 2px solid var(--ink);
  border-radius: 50%;
  background: var(--peel);
  translate: -50% -50%;
}

.hints { display: grid; justify-content: center }

.hint {
  padding: 0.6rem 1.2rem;
  font-size: clamp(1rem, 2vw, 1.3rem);
  font-weight: 700;
  text-align: center;
  text-wrap: balance;
  animation: arrive 0.3s ease-out;
}

footer { display: flex; align-items: end; gap: 0.6rem }

.gauge { display: flex; align-items: center; gap: 0.9rem; padding: 0.6rem 1rem 0.6rem 0.6rem }
.gauge :global(canvas) { width: clamp(7rem, 25vh, 13rem) }

.forecast { display: grid; gap: 0.15rem; width: 11.5rem }
.forecast small { font-weight: 700; color: var(--muted-foreground) }
.forecast h2 { display: flex; align-items: center; gap: 0.35rem; font-size: 1.2rem }
.coat { white-space: nowrap }

.forecast .readiness {
  margin-top: 0.35rem;
  padding: 0.25rem 0.5rem;
  border-radius: 0.5rem;
  background: var(--bad);
  color: white;
  font-weight: 700;
  text-align: center;
}

.forecast .ready { background: var(--good-tint); color: var(--good) }

.control { display: grid; width: 17rem; padding: 0.6rem; text-align: center; transition: 0.08s }
.control strong { font-size: 1.2rem }
.control.held { background: var(--peel); translate: 0 3px; box-shadow: none }
.control small { color: inherit }

/* A narrow window stacks the parts, unless it's a phone on its side, with no height to spare. */
@media (max-width: 700px) and (min-height: 501px), (max-width: 500px) {
  header { flex-wrap: wrap; height: auto }
  .freshness { margin-right: auto }
  .map { order: 1; flex-basis: 100%; height: 3rem }
  footer { flex-direction: column; align-items: stretch }
  .gauge { justify-content: space-evenly; gap: 0.5rem; padding: 0.5rem }
  .gauge :global(canvas) { width: min(36vw, 22vh) }
  .control { width: auto; padding: 0.35rem }
}

/* On a phone that's on its side, the gauge moves under the orange and gets out of its way. */
@media (max-height: 500px) {
  .hud { gap: 0.3rem; padding: 0.4rem }
  .hint { padding: 0.25rem 0.8rem; font-size: 0.95rem }
  .gauge { padding: 0.25rem 0.5rem; font-size: 0.8rem; line-height: 1.2 }
  .control { width: auto; margin-left: auto; padding: 0.25rem 0.7rem; line-height: 1.15 }
  .control strong { font-size: 0.95rem }
  .forecast { gap: 0; width: 9rem }
  .forecast h2 { font-size: 0.95rem }
  .forecast .readiness { margin-top: 0.15rem; padding: 0.15rem }
}
