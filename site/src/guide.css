.guide { width: min(34rem, 100vw - 1rem) }
h2 { outline: none }
p, ul, li { margin: 0 }
ul { padding-left: 1.2rem }

.ribbons { padding-left: 0 }
.ribbons li { display: flex; align-items: center; gap: 0.5rem }

.figure { padding: 0.1rem 0.5rem; border-radius: 1rem }

.best {
  background: var(--good-tint);
  color: var(--good);
  font-weight: 700;
}

@media (max-width: 480px) {
  .guide { padding: 0.9rem; font-size: 0.875rem }
  .guide :global(table) { font-size: inherit }
}
