.backdrop {
  position: absolute;
  inset: 0;
  display: grid;
  grid-template-columns: minmax(0, 56rem);
  place-content: safe center;
  padding: 0.75rem;
  overflow-y: auto;
}

.finish {
  display: grid;
  grid-template-columns: minmax(0, 1fr);
  gap: 1rem;
  padding: clamp(0.9rem, 3vw, 1.6rem);
  outline: none;
  animation: arrive 0.5s ease-out;
}

ul, ol { margin: 0; padding: 0; list-style: none }
li, p { margin: 0 }

header { display: flex; flex-wrap: wrap; align-items: center; justify-content: space-between; gap: 1rem }
h1 { margin: 0.1rem 0; font-size: clamp(1.5rem, 3vw, 2.1rem) }
.totals { font-size: 1.1rem; font-weight: 700; color: var(--primary-text) }

.ribbons { display: grid; flex: 0 1 22rem; grid-template-columns: repeat(3, 1fr); gap: 0.3rem }
.ribbons li { position: relative; display: grid; place-content: start center; justify-items: center; text-align: center; line-height: 1.2 }
.ribbons li:not(.won) { color: var(--muted-foreground) }
.ribbons :global(.rosette) { margin-bottom: 0.3rem; font-size: 1.5rem }

.new, .would-win {
  position: absolute;
  top: -0.3rem;
  left: calc(50% + 0.6rem);
  padding: 0.1rem 0.4rem;
  border-radius: 1rem;
  background: var(--good);
  color: white;
  font-size: 0.75rem;
  font-weight: 700;
}

.would-win {
  left: 50%;
  top: -0.6rem;
  translate: -50%;
  background: var(--paper);
  color: var(--ink);
  outline: 1.5px dashed;
  white-space: nowrap;
}

.cutaway { display: grid; grid-template-columns: 2fr minmax(0, 3fr); align-items: center; gap: 1.2rem }
.cutaway :global(canvas) { width: 100%; max-width: 21rem; justify-self: center }

.layers { display: flex; flex-wrap: wrap; gap: 0 0.8rem }
.layers li { white-space: nowrap }
.hurt { color: var(--bad) }

.report { display: grid; grid-template-columns: minmax(0, 1fr); gap: 0.4rem }
.report > button { justify-self: end }

/* A hazard's blows open across the row below it, and the hazards beside it stay where they are. */
.encounters { display: grid; grid: auto-flow dense / repeat(auto-fill, minmax(14rem, 1fr)); gap: 0.4rem }
.encounters > li { display: contents }

.encounter { display: flex; border-radius: 0.6rem; background: var(--good-tint); color: var(--good) }
.encounter.bruising { background: var(--bad-tint); color: var(--bad-ink) }

.opener { display: grid; flex: 1; place-content: start; gap: 0; padding: 0.4rem 0.1rem 0.4rem 0.5rem; border-radius: inherit; text-align: start }
.opener strong { display: flex; align-items: center; gap: 0.3rem; font-size: 0.9rem; white-space: nowrap }
.opener small { color: inherit; font-size: 0.8rem; line-height: 1.25 }

.retry {
  flex: 0 0 2.7rem;
  justify-content: center;
  margin: 0.25rem 0.25rem 0.25rem 0;
  border-radius: 0.45rem;
  background: var(--paper);
  color: var(--ink);
  font-size: 0.8rem;
  font-weight: 700;
  line-height: 1.15;
  text-align: center;
}

.retry:hover { background: var(--peel) }

.blows { grid-column: 1 / -1; min-width: 0; padding-block: 0.3rem 0.5rem }
.blows > :is(h2, p) { margin: 0 0 0.2rem; font-size: 0.9rem }
.blows :global(table) { font-size: 0.875rem; line-height: 1.25 }

footer { display: flex; flex-wrap: wrap; align-items: center; gap: 0.6rem }
.new-best, .unsaved { margin-left: auto; font-weight: 700 }
.new-best { color: var(--good) }

/* Whatever the layout, the buttons are pinned in view wherever the panel is likely to scroll: up to
   640 wide, up to 700 high, or in a large window whose font is above 16. What's scrolled to then
   stops short of them.

   No media query asks for the font, but in one, 1em is the browser's default font and 100vw is the
   width itself. So the last condition comes to 1em > 16.5px, which is true from a font of 17. */
@media (max-width: 640px), (max-height: 700px),
  (min-width: 1280px) and (min-height: 800px) and (width < calc(100vw + 1em - 16.5px)) {
  .backdrop { scroll-padding-bottom: 6rem }
  footer { position: sticky; bottom: -0.75rem; margin-block: -0.6rem; padding-block: 0.6rem; background: var(--paper) }
}

/* A window gets at most one of these three layouts, and any other has just the rules above.

     a phone on its side   wider than it's high, and up to 600 high
     an upright phone      any other window up to 640 wide
     a large window        1280 by 800 or more */

/* A phone on its side. The picture has a column to itself, and stays put while the rest scrolls. */
@media (orientation: landscape) and (max-height: 600px) {
  .finish { grid-template-columns: auto minmax(0, 1fr); gap: 0.6rem 1rem; padding: 0.9rem }
  header { gap: 0.6rem }
  .ribbons { flex-grow: 1 }
  .cutaway { display: contents }

  .cutaway :global(canvas) {
    position: sticky;
    top: 0.9rem;
    grid-area: 1 / 1 / span 3;
    align-self: start;
    width: min(100dvh - 6rem, 34vw);

    /* This only tells with a small font. */
    @media (max-width: 640px) { max-width: 16rem }
  }

  /* The blows' five columns close up, and so never scroll sideways. */
  .blows :global(:is(th, td)) { padding-inline: 0.25rem; font-size: 0.75rem; white-space: normal }
  .blows .layers li { white-space: normal }

  footer { grid-column: 1 / -1; margin-top: 0 }
}

/* An upright phone. The picture goes above its table, and the blows close up here too. */
@media (max-width: 640px) and (orientation: portrait), (max-width: 640px) and (height > 600px) {
  .ribbons { flex-grow: 1 }
  .cutaway { grid-template-columns: minmax(0, 1fr) }
  .cutaway :global(canvas) { max-width: 16rem }
  .blows :global(:is(th, td)) { padding-inline: 0.25rem; font-size: 0.75rem; white-space: normal }
  .blows .layers li { white-space: normal }
}

/* A large window. The panel is set closer, so that it still fits when every side's layers take two
   lines. */
@media (min-width: 1280px) and (min-height: 800px) {
  /* The left 40% is kept for the picnic, where stage.stet points the camera, unless the panel would
     have under 48rem. At a font of 16, that's the 768 pixels that are left of a window of 1280. So
     only a larger font takes any of the picnic's share. */
  .backdrop { padding-left: calc(min(40%, 100% - 48rem) + 0.75rem) }

  .finish { gap: 0.7rem; padding: 1.2rem }
  header { flex-wrap: nowrap }
  h1 { font-size: 1.6rem }
  .ribbons { flex: 0 0 20rem; font-size: 0.95rem }
  .cutaway { grid-template-columns: minmax(200px, 1fr) minmax(0, max(30rem, 60%)); gap: 0.7rem }
  .cutaway :global(table) { font-size: 0.875rem; line-height: 1.25 }
  .cutaway :global(td) { padding-block: 0.3rem }
}
