.title {
  position: absolute;
  top: 50%;
  right: max(1rem, 9vw);
  display: grid;
  gap: 1.1rem;
  width: min(29rem, 56vw);
  max-height: calc(100% - 1rem);
  padding: 1.7rem;
  overflow-y: auto;
  translate: 0 -50%;
}

h1 { margin: 0 0 0.4rem; font-size: clamp(1.6rem, 4.2vw, 3.3rem); line-height: 1.02; color: #d95c00 }
p, dl, dd { margin: 0 }

dl { display: grid; gap: 0.5rem }
dl div { display: grid; grid-template-columns: 4.6rem 1fr; align-items: center; gap: 0.7rem; line-height: 1.25 }

dt {
  padding: 0.35rem 0;
  border: 2px solid var(--ink);
  border-bottom-width: 5px;
  border-radius: 0.6rem;
  color: var(--ink);
  font-weight: 700;
  text-align: center;
}

dl div:first-child dt { border-bottom-width: 2px; background: var(--peel) }

.trails { display: grid; gap: 0.4rem }

.trail {
  display: flex;
  align-items: center;
  gap: 0.7rem;
  padding: 0.45rem 0.8rem;
  border: 2px solid #eadfcc;
  border-radius: 0.75rem;
  cursor: pointer;
}

.trail:has(:checked) { border-color: var(--primary); background: #ffefd6 }
.trail input { flex: none; margin: 0 }
.name { display: grid; flex: 1; line-height: 1.25 }
.best { font-size: 0.9rem; font-weight: 700 }
.rosettes { display: flex; gap: 0.15rem; font-size: 0.85rem }

footer { display: flex; flex-wrap: wrap; gap: 0.5rem }
footer button { height: 3rem; font-size: 1rem }
footer .primary { flex: 1; font-weight: 700 }

/* Upright, the card goes under the balloon and not beside it. */
@media (max-aspect-ratio: 1) {
  .title {
    inset: auto 0.5rem 0.5rem;
    width: auto;
    max-width: 32rem;
    margin-inline: auto;
    translate: none;
  }
}

@media (max-width: 700px), (max-height: 640px) {
  .title { gap: 0.6rem; padding: 0.9rem; font-size: 0.9rem }
  h1 { margin: 0; font-size: 1.7rem }
  dl, .trails { gap: 0.25rem }
  dt { padding: 0.1rem 0 }
  .trail { padding: 0.2rem 0.6rem }
  footer button { height: 2.6rem; font-size: 0.9rem }
}
