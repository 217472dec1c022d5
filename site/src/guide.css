.guide { width: min(34rem, 100vw - 1rem); padding-bottom: 0 }
h2 { outline: none }
p, ul, li { margin: 0 }
ul { padding-left: 1.2rem }

/* The guide is taller than most windows, so its way out stays in view. */
footer { position: sticky; bottom: 0; padding-block: 0.7rem; border-top: 1px solid var(--border); background: var(--paper) }
footer.row { flex-wrap: nowrap }
footer button { flex: none }
footer span { white-space: nowrap }

.ribbons { padding-left: 0 }
.ribbons li { display: flex; align-items: center; gap: 0.5rem }

.map-key { display: grid; grid-template-columns: repeat(auto-fill, minmax(7em, 1fr)); gap: 0.2rem; padding-left: 0 }
.map-key li { display: flex; align-items: center; gap: 0.4em }
.patch { width: 1.3em; height: 0.85em; border: 1.5px solid var(--ink); border-radius: 2px }

.figure { padding: 0.1rem 0.5rem; border-radius: 1rem }

.best {
  background: var(--good-tint);
  color: var(--good);
  font-weight: 700;
}

@media (max-width: 480px) {
  .guide { padding: 0.9rem 0.9rem 0; font-size: 0.875rem }
  .guide :global(table) { font-size: inherit }
}
